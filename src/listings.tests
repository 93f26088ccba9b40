// LIST, through the protocol.
import server/scenarios { kill, set_disk_fault, start }
import ./clients {
  acme, add_file, ask, change, digest, folder_digest, frame, logo, news, noon, pass, receive, send,
  sign_in_editor, sign_in_office, ten_oclock, with_folder, with_folder_draft, with_kit, with_server,
}

with scenarios

const empty_sum: Str = "e3b0c44298fc1c149afbf4c8996fb92427ae41e4649b934ca495991b7852b855"

const logo_line: Str =
  "4 a2232ab473881122e36e921157a87647d84b214e8b5d2d33008b020c36e965f8 img/logo.svg"

const press_line: Str =
  "11 21dbdc89ee46f4c84892cf199bc52bc2198e12aea76717cad58987b6ac59f714 news.txt"

const world_line: Str =
  "11 64ec88ca00b268e5ba1a35678a1b5316d212f4f366b2477232534a8aeca37f3c news.txt"

const kit_sum: Str = "6df55ece5ed00326818eebf3c7851a001d1c140af14e3a2205b71aec5479baba"

fn three_lines() -> Text { "0 {empty_sum} Z\n{logo_line}\n{press_line}" }

// Runs a scene in which "kit" is an unapproved folder kit at version 5, with no secrets.
fn with_three_files(scene: fn()) {
  with_server(() => {
    sign_in_editor("ann")
    expect ask("ann", "FOLDER kit") == "OK 0"
    add_file("news.txt", "Hello press")
    add_file("img/logo.svg", "LOGO")
    change(["ADD kit/Z #"])
    scene()
  })
}

test "a listing has each file's size and checksum in byte order, also after a restart" {
  with_three_files(() => {
    expect ask("ann", "LIST kit") == "OK 5 3\n{three_lines()}"
    kill()
    start([])
    sign_in_editor("bo")
    expect ask("bo", "LIST kit") == "OK 5 3\n{three_lines()}"
  })
}

test "a listing shows the draft, while offices get the edition" {
  with_three_files(() => {
    expect ask("ann", "LIST kit").starts_with("OK 5 3\n")
    expect ask("ann", "APPROVE kit 5 {kit_sum}") == "OK 6 1"
    expect ask("ann", "LIST kit") == "OK 6 3\n{three_lines()}"

    change(["EDIT kit/news.txt 6 6 11 5\nworld", "REMOVE kit/Z 7"])
    sign_in_office("oslo")
    expect ask("oslo", "SYNC kit 0 0").starts_with(frame(0, "LOGOHello press") + "PLAN 1 ")
    expect ask("ann", "LIST kit") == "OK 8 2\n{logo_line}\n{world_line}"
  })
}

test "a plain kit has one line with no path, and an empty folder kit has none" {
  with_three_files(() => {
    expect ask("ann", "CREATE p") == "OK 0"
    expect ask("ann", "LIST p") == "OK 0 1\n0 {empty_sum}"
    expect send("ann", "EDIT p 0 0 0 2\nHi") == "OK 1\n"
    expect ask("ann", "LIST p")
      == "OK 1 1\n2 3639efcd08abb273b1619e82e78c29a7df02c1051b1820e99fc395dcaa3326b8"
    expect ask("ann", "FOLDER e") == "OK 0"
    expect send("ann", "LIST e\n") == "OK 0 0\n"
  })
}

test "only an editor may list, and only a whole kit that exists" {
  with_three_files(() => {
    expect ask("ann", "LIST none") == "ERR missing"
    expect ask("ann", each("LIST", "LIST kit/news.txt", "LIST kit 5")) == "ERR syntax"
    sign_in_office("oslo")
    expect ask("oslo", "LIST kit") == "ERR syntax"
  })
}

test "a listing writes nothing, and doesn't wake an office" {
  with_folder([acme], () => {
    expect ask("oslo", "SYNC kit 15 1") == ""
    set_disk_fault(:full, optional: true)
    expect ask("ann", "LIST kit").starts_with("OK 9 3\n")
    expect receive("oslo") == ""
  })
}

// ## Secrets

fn lines() -> List<Text> { ask("ann", "LIST kit").lines()[1..].map(line => copy line) }

fn line_of(file: (Text, Text)) -> Text { "{file.1.size} {digest(file.1)} {file.0}" }

test "a file with a hole, or a hidden one, has no size or checksum until its release" {
  hidden: (Text, Text) = ("acme.txt", each("Price $5m", ""))
  with_folder([hidden], () => {
    expect lines() == ["- - acme.txt", logo_line, "- - news.txt"]
    pass(1h)
    expect lines() == ["- - acme.txt", logo_line, line_of(news)]
    pass(2h)
    expect lines() == [line_of(hidden), logo_line, line_of(news)]
  })
}

test "a plain kit has no size or checksum until its last release" {
  with_kit(() => {
    pass(1h)
    expect ask("ann", "LIST kit") == "OK 4 1\n- -"
    pass(2h)
    expect ask("ann", "LIST kit") == "OK 4 1\n21 {digest("We buy Acme for $5bn.")}"
  })
}

test "an unapproved marking or hiding counts until it's taken off, or its time comes" {
  with_folder_draft(() => {
    change(["HIDE kit/img/logo.svg # {ten_oclock}"])
    expect lines() == ["- - img/logo.svg", "- - news.txt"]
    if each(false, true) {
      pass(1h)
    } else {
      change(["UNHIDE kit/img/logo.svg #", "UNMARK kit/news.txt # 0 15"])
    }

    expect lines() == [logo_line, line_of(news)]
  })
}

test "what's unmarked or unhidden is still a secret until that's approved" {
  with_folder([acme, ("empty", "")], () => {
    change(["UNHIDE kit/acme.txt #", "UNHIDE kit/empty #", "UNMARK kit/news.txt # 0 15"])
    expect lines() == ["- - acme.txt", "- - empty", logo_line, "- - news.txt"]
    contents = [acme, ("empty", ""), logo, news]
    change(["APPROVE kit # {folder_digest(contents)}"])
    expect lines() == contents.map(line_of)
  })
}

test "a file whose secret was deleted is listed, until something is typed in its place" {
  with_folder([], () => {
    change(["EDIT kit/news.txt # 7 11 0"])
    expect lines() == [logo_line, line_of(("news.txt", "We buy  now"))]
    change(["EDIT kit/news.txt # 7 7 4\nBolt"])
    expect lines() == [logo_line, "- - news.txt"]
  })
}
