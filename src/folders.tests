// Kits of named files, through the protocol.
import tasks
import server/scenarios { move_clock, wait }
import ./clients {
  add_file, ask, change, digest, frame, sign_in_office, folder_digest, logo, news, noon, send,
  sign_in_editor, with_folder_draft,
}

with scenarios

fn outline() -> Text { ask("ann", "OUTLINE kit").lines()[1..].join(", ") }

const hole: Str = "HOLE 2027-03-01T10:00:00.000Z"

test "an outline gives the files in byte order of their paths" {
  with_folder_draft(() => {
    change(["img0", "img.txt", "Z", "img-2/a"].map(path => "ADD kit/{path} #"))
    expect outline()
      == "FILE Z, FILE img-2/a, FILE img.txt, FILE img/logo.svg, OPEN 4, FILE img0, "
        + "FILE news.txt, OPEN 7, {hole}, OPEN 4"
  })
}

test "a path has up to 200 plain characters, in parts that don't start with a dot" {
  with_folder_draft(() => {
    bad: List<Text> = [
      "/../x",
      "//x",
      "/.x",
      "/a/.b",
      "/a/",
      "/",
      "",
      "/é",
      `/a\b`,
      "/" + "x".repeat(201),
    ]
    for i, rest in bad {
      sign_in_editor("bo {i}")
      expect ask("bo {i}", "ADD kit{rest} 5") == "ERR syntax"
    }

    change(["ADD kit/{"x".repeat(200)} #", "ADD kit/-/_A.9.. #"])
    expect ask("ann", "EDIT kit/ 7 0 0 0") == "ERR syntax"
  })
}

test "a name can't be in the draft twice, or be both a file and a folder" {
  with_folder_draft(() => {
    for path in ["news.txt", "img", "news.txt/a"] {
      expect ask("ann", "ADD kit/{path} 5") == "ERR exists"
    }

    change(["REMOVE kit/img/logo.svg #", "ADD kit/img #"])
    expect ask("ann", "ADD kit/img/logo.svg 7") == "ERR exists"
    expect ask("ann", "CREATE kit") == "ERR exists"
  })
}

test "an unknown file, or a request for the other kind of kit, is missing" {
  with_folder_draft(() => {
    change(["REMOVE kit/news.txt #"])
    expect ask("ann", "CREATE p") == "OK 0"
    requests: List<Text> = [
      "EDIT kit 6 0 0 0",
      "MARK kit 6 0 1 {noon}",
      "UNMARK kit 6 0 0",
      "REMOVE kit/none 6",
      "REMOVE kit/img 6",
      "EDIT kit/news.txt 6 0 0 0",
      "ADD p/a 0",
      "REMOVE p/a 0",
      "EDIT p/a 0 0 0 0",
      "ADD none/a 0",
    ]
    for request in requests { expect ask("ann", request) == "ERR missing" }
    expect send("ann", "EDIT kit/none 6 0 0 9\nCREATE q\n") == "ERR missing\n"
    expect ask("ann", "REMOVE kit/news.txt 5") == "ERR stale"
  })
}

test "of two editors who add clashing paths at once, one is told that it's stale" {
  with_folder_draft(() => {
    sign_in_editor("bo")
    replies = simulate(
      only: [],
      () => tasks.all(() => ask("ann", "ADD kit/a 5"), () => ask("bo", "ADD kit/a/b 5")),
    )
    expect replies is ("OK 6", "ERR stale") | ("ERR stale", "OK 6")
  })
}

test "a marking doesn't spread to a neighboring file" {
  with_folder_draft(() => {
    change(["MARK kit/news.txt # 0 15 {noon}"])
    if each(false, true) { change(["REMOVE kit/news.txt #"]) }
    change(["EDIT kit/img/logo.svg # 4 4 1\n!"])
    add_file("notes.txt", "Hi")
    expect outline().starts_with("FILE img/logo.svg, OPEN 5, FILE n")
    expect outline().ends_with("FILE notes.txt, OPEN 2")
  })
}

test "an approval needs the checksum of the folder's listing" {
  with_folder_draft(() => {
    change(["ADD kit/empty #", "ADD kit/gone #", "REMOVE kit/gone #"])
    for wrong in [digest("LOGOWe buy Acme now"), folder_digest([logo, news])] {
      expect ask("ann", "APPROVE kit 8 {wrong}") == "ERR mismatch"
    }

    expect ask("ann", "APPROVE kit 8 {folder_digest([("empty", ""), logo, news])}") == "OK 9 1"
  })
}

fn pass(time: Duration) {
  move_clock(time)
  wait(2s)
}

fn logo_lines() -> Text { "FILE img/logo.svg\nCOPY 0 4\nWHOLE {digest("LOGO")}" }

fn first_news() -> Text {
  frame(0, "LOGOWe buy  now") + "PLAN 1 7\n{logo_lines()}\nFILE news.txt\nCOPY 4 7\nHOLE\nCOPY 11 4"
}

fn lines_after_ten() -> Text {
  "{logo_lines()}\nFILE news.txt\nCOPY 4 7\nCOPY 15 4\nCOPY 11 4\nWHOLE {digest(news.1)}"
}

test "a plan has each approved file, and its checksum once it has no holes" {
  with_folder_draft(() => {
    checksum = folder_digest([logo, news])
    change(["APPROVE kit # {checksum}", "REMOVE kit/img/logo.svg #", "ADD kit/later #"])
    sign_in_office("oslo")
    expect ask("oslo", "SYNC kit 0 0") == first_news()

    pass(1h)
    expect ask("oslo", "SYNC kit 15 1")
      == frame(15, "Acme") + "PLAN 2 9\n{lines_after_ten()}\nSHA256 {checksum}"
    expect ask("oslo", "DONE kit 2 {checksum}") == "OK"
  })
}
