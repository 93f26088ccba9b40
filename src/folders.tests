// Kits of named files, through the protocol.
import tasks
import server/scenarios
import ./clients {
  acme, add_file, ask, change, digest, evening, folder_digest, frame, logo, news, noon, pass,
  receive, send, sign_in_editor, sign_in_office, ten_oclock, with_folder, with_folder_draft,
}

with scenarios

fn outline() -> Text { ask("ann", "OUTLINE kit").lines()[1..].join(", ") }

const hole: Str = "HOLE 2027-03-01T10:00:00.000Z"

test "an outline gives the files in byte order of their paths" {
  with_folder_draft(() => {
    change(["img0", "img.txt", "Z", "img-2/a"].map(path => "ADD kit/{path} #"))
    expect outline()
      == "FILE Z, FILE img-2/a, FILE img.txt, FILE img/logo.svg, OPEN 4, FILE img0, "
        + "FILE news.txt, OPEN 7, {hole}, OPEN 4"
  })
}

test "a path has up to 200 plain characters, in parts that don't start with a dot" {
  with_folder_draft(() => {
    bad: List<Text> = [
      "/../x",
      "//x",
      "/.x",
      "/a/.b",
      "/a/",
      "/",
      "",
      "/é",
      `/a\b`,
      "/" + "x".repeat(201),
    ]
    for i, rest in bad {
      sign_in_editor("bo {i}")
      expect ask("bo {i}", "ADD kit{rest} 5") == "ERR syntax"
    }

    change(["ADD kit/{"x".repeat(200)} #", "ADD kit/-/_A.9.. #"])
    expect ask("ann", "EDIT kit/ 7 0 0 0") == "ERR syntax"
  })
}

test "a name can't be in the draft twice, or be both a file and a folder" {
  with_folder_draft(() => {
    for path in ["news.txt", "img", "news.txt/a"] {
      expect ask("ann", "ADD kit/{path} 5") == "ERR exists"
    }

    change(["REMOVE kit/img/logo.svg #", "ADD kit/img #"])
    expect ask("ann", "ADD kit/img/logo.svg 7") == "ERR exists"
    expect ask("ann", "CREATE kit") == "ERR exists"
  })
}

test "an unknown file, or a request for the other kind of kit, is missing" {
  with_folder_draft(() => {
    change(["REMOVE kit/news.txt #"])
    expect ask("ann", "CREATE p") == "OK 0"
    requests: List<Text> = [
      "EDIT kit 6 0 0 0",
      "MARK kit 6 0 1 {noon}",
      "UNMARK kit 6 0 0",
      "REMOVE kit/none 6",
      "REMOVE kit/img 6",
      "EDIT kit/news.txt 6 0 0 0",
      "ADD p/a 0",
      "REMOVE p/a 0",
      "EDIT p/a 0 0 0 0",
      "ADD none/a 0",
    ]
    for request in requests { expect ask("ann", request) == "ERR missing" }
    expect send("ann", "EDIT kit/none 6 0 0 9\nCREATE q\n") == "ERR missing\n"
    expect ask("ann", "REMOVE kit/news.txt 5") == "ERR stale"
  })
}

test "of two editors who add clashing paths at once, one is told that it's stale" {
  with_folder_draft(() => {
    sign_in_editor("bo")
    replies = simulate(
      only: [],
      () => tasks.all(() => ask("ann", "ADD kit/a 5"), () => ask("bo", "ADD kit/a/b 5")),
    )
    expect replies is ("OK 6", "ERR stale") | ("ERR stale", "OK 6")
  })
}

test "a marking doesn't spread to a neighboring file" {
  with_folder_draft(() => {
    change(["MARK kit/news.txt # 0 15 {noon}"])
    if each(false, true) { change(["REMOVE kit/news.txt #"]) }
    change(["EDIT kit/img/logo.svg # 4 4 1\n!"])
    add_file("notes.txt", "Hi")
    expect outline().starts_with("FILE img/logo.svg, OPEN 5, FILE n")
    expect outline().ends_with("FILE notes.txt, OPEN 2")
  })
}

test "an approval needs the checksum of what sha256sum prints for the folder" {
  with_folder_draft(() => {
    change(["ADD kit/empty #", "ADD kit/gone #", "REMOVE kit/gone #"])
    for wrong in [digest("LOGOWe buy Acme now"), folder_digest([logo, news])] {
      expect ask("ann", "APPROVE kit 8 {wrong}") == "ERR mismatch"
    }

    expect ask("ann", "APPROVE kit 8 {folder_digest([("empty", ""), logo, news])}") == "OK 9 1"
  })
}

fn logo_lines() -> Text { "FILE img/logo.svg\nCOPY 0 4\nWHOLE {digest("LOGO")}" }

const news_lines: Str = "FILE news.txt\nCOPY 4 7\nHOLE\nCOPY 11 4"

fn first_plan() -> Text { "PLAN 1 7\n{logo_lines()}\n{news_lines}" }

fn first_news() -> Text { frame(0, "LOGOWe buy  now") + first_plan() }

fn lines_after_ten() -> Text {
  "{logo_lines()}\nFILE news.txt\nCOPY 4 7\nCOPY 15 4\nCOPY 11 4\nWHOLE {digest(news.1)}"
}

test "a plan has each approved file, and its checksum once it has no holes" {
  with_folder_draft(() => {
    checksum = folder_digest([logo, news])
    change(["APPROVE kit # {checksum}", "REMOVE kit/img/logo.svg #", "ADD kit/later #"])
    sign_in_office("oslo")
    expect ask("oslo", "SYNC kit 0 0") == first_news()

    pass(1h)
    expect ask("oslo", "SYNC kit 15 1")
      == frame(15, "Acme") + "PLAN 2 9\n{lines_after_ten()}\nSHA256 {checksum}"
    expect ask("oslo", "DONE kit 2 {checksum}") == "OK"
  })
}

test "a limit counts the bytes of all the files" {
  with_folder([], () => {
    expect ask("oslo", "SYNC kit 0 0 14") == first_plan()
    expect ask("oslo", "SYNC kit 0 0 15") == first_news()
    expect ask("oslo", "FETCH kit - 0 16") == "ERR ahead"
  })
}

// ## Hidden files

const hidden_acme: Str = "HIDDEN 2027-03-01T12:00:00.000Z acme.txt"

fn plan_after_ten() -> Text { "PLAN 2 8\n{lines_after_ten()}" }

// What an office that has had the release at ten is sent just after noon.
fn news_at_noon() -> Text {
  pass(1h)
  pass(2h)
  ask("oslo", "SYNC kit 19 0")
}

test "an outline shows only a hidden file's time, path and holes" {
  with_folder([acme], () => {
    expect ask("ann", "OUTLINE kit").starts_with("OK 9 7\n")
    expect outline()
      == "{hidden_acme}, FILE img/logo.svg, OPEN 4, FILE news.txt, OPEN 7, {hole}, OPEN 4"

    change(["0 1", "6 8"].map(span => "MARK kit/acme.txt # {span} {ten_oclock}"))
    expect outline().starts_with("{hidden_acme}, {hole}, {hole}, FILE img")
    change(["UNHIDE kit/acme.txt #"])
    expect outline().starts_with("FILE acme.txt, {hole}, UNMARKED, {hole}, UNMARKED, FILE img")
  })
}

test "an office gets the same replies whichever files are hidden" {
  three: List<(Text, Text)> = [("b", ""), ("img/x.png", "x".repeat(100)), ("z/z", "z".repeat(100))]
  with_folder(each([acme], three, copy three[..1]), () => {
    expect ask("oslo", "SYNC kit 0 0") == first_news()
    expect ask("oslo", "HAVE kit 16") == "ERR ahead"
    pass(1h)
    expect ask("oslo", "SYNC kit 15 1") == frame(15, "Acme") + plan_after_ten()
    expect ask("oslo", "DONE kit 2 {folder_digest([acme, logo, news])}") == "ERR withheld"
    expect ask("oslo", "SYNC kit 19 2") == ""
    pass(2h)
    expect receive("oslo").contains("PLAN 3 ")
  })
}

test "a hidden file goes out at its time, even if the draft has removed it" {
  with_folder([acme], () => {
    if each(false, true) { change(["REMOVE kit/acme.txt #"]) }
    expect news_at_noon() == frame(19, "Price $5m") + """
      PLAN 3 12
      FILE acme.txt
      COPY 19 9
      WHOLE {digest("Price $5m")}
      {lines_after_ten()}
      SHA256 d7a91a80ea8886029d0f4f658446c1d482f25d8d53491c3e35fddbb9e2f56a60
      """
  })
}

test "the later time governs between a file and its spans" {
  with_folder([acme], () => {
    change(["MARK kit/acme.txt # 6 9 {evening}", "MARK kit/acme.txt # 0 2 {ten_oclock}"])
    expect news_at_noon()
      == frame(19, "Price ") + "PLAN 3 11\nFILE acme.txt\nCOPY 19 6\nHOLE\n{lines_after_ten()}"
  })
}

test "a marking that runs out inside a hidden file isn't a release" {
  with_folder([acme], () => {
    change([
      "MARK kit/acme.txt # 6 9 2027-03-01T09:30:00Z",
      "APPROVE kit # {folder_digest([acme, logo, news])}",
    ])
    pass(45m)
    expect ask("oslo", "SYNC kit 15 2") == ""
  })
}

test "hiding delays a file at once, and unhiding waits for approval" {
  with_folder([acme], () => {
    change(["HIDE kit/acme.txt # {evening}", "HIDE kit/acme.txt # {noon}"])
    expect outline().starts_with("HIDDEN 2027-03-01T18:00:00.000Z acme.txt, ")
    change(["UNHIDE kit/acme.txt #"])
    expect news_at_noon() == plan_after_ten()
    change(["APPROVE kit # {folder_digest([acme, logo, news])}"])
    expect ask("oslo", "SYNC kit 19 2").starts_with(frame(19, "Price $5m") + "PLAN 3 12\n")
  })
}

test "a file can't be hidden until a past time, or once offices can get its name" {
  with_folder([acme], () => {
    expect ask("ann", "HIDE kit/acme.txt 9 2026-03-01T12:00:00Z") == "ERR past"
    expect ask("ann", "HIDE kit/news.txt 9 {evening}") == "ERR public"
    change(["REMOVE kit/news.txt #", "ADD kit/news.txt #"])
    expect ask("ann", "HIDE kit/news.txt 11 {evening}") == "ERR public"
    expect news_at_noon().contains("PLAN 3 12\n")
    expect ask("ann", "HIDE kit/acme.txt 11 {evening}") == "ERR public"
  })
}

test "a removed hidden file waits for the latest marking, whichever came first, even across a crash" {
  with_folder([acme], () => {
    add_file("deal.txt", "Price $5m")
    requests: List<Text> = [
      "REMOVE kit/acme.txt #",
      each("HIDE kit/deal.txt # {evening}", "MARK kit/deal.txt # 0 9 {evening}"),
    ]
    change(each(requests, requests.reversed(), [requests[0], "ADD kit/acme.txt #", requests[1]]))
    scenarios.close("oslo")
    scenarios.power_loss()
    scenarios.start([])
    sign_in_office("oslo")
    expect news_at_noon() == plan_after_ten()
    pass(6h)
    expect ask("oslo", "SYNC kit 19 2").contains("PLAN 3 12\nFILE acme.txt\n")
  })
}

test "a file that's removed and added again stays hidden, and its text gets the old markings" {
  with_folder([acme], () => {
    change(["REMOVE kit/news.txt #", "REMOVE kit/acme.txt #"])
    add_file("news.txt", "We buy Bolt now")
    add_file("acme.txt", "Price $6m")
    add_file("notes.txt", "Hi")
    expect outline()
      == "{hidden_acme}, FILE img/logo.svg, OPEN 4, FILE news.txt, {hole}, FILE notes.txt, OPEN 2"
  })
}

test "a file that's unhidden after an approval still has its own markings" {
  with_folder([], () => {
    approval = "APPROVE kit # {folder_digest([logo, news, ("z", "Price $5m")])}"
    add_file("z", "Price $5m")
    change(["MARK kit/z # 6 9 {ten_oclock}", "HIDE kit/z # {ten_oclock}", approval])
    change(["UNHIDE kit/z #", approval])
    expect ask("oslo", "SYNC kit 15 0")
      == frame(15, "Price ") + "PLAN 3 10\n{logo_lines()}\n{news_lines}\nFILE z\nCOPY 15 6\nHOLE"
  })
}

test "a public file can be hidden once its removal is approved and it's added again" {
  with_folder([], () => {
    change(["REMOVE kit/img/logo.svg #", "APPROVE kit # {folder_digest([news])}"])
    add_file("img/logo.svg", "NEW")
    expect ask("ann", "HIDE kit/img/logo.svg 10 {ten_oclock}") == "OK 11"
    change(["APPROVE kit # {folder_digest([("img/logo.svg", "NEW"), news])}"])
    expect ask("oslo", "SYNC kit 0 0") == frame(4, "We buy  now") + "PLAN 3 4\n{news_lines}"
  })
}
