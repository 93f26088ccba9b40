// Helpers for the scenes, which run the real main on a simulated network, disk and clock.
import codec
import sha256
import server/scenarios { host, HostProcess, move_clock, wait, write_bytes }
import ./main
import ./office/main as office

const settings: List<Str> = [
  "EDITORS=ann:ann-0123456789abcdef",
  "OFFICES=oslo:oslo-0123456789abcdef,lima:lima-0123456789abcdef",
  "--listen",
  "0.0.0.0:8090",
  "--data",
  "data",
]

// `run_program` is given the name of each program that the scene starts beside the server.
pub fn with_programs(run_program: concurrent fn(Str) -> u8, scene: fn()) {
  scenarios.run(main.main, settings: settings, other_programs: run_program, scene)
}

pub fn with_server(scene: fn()) { with_programs(_ => office.main(), scene) }

// Sends text on the named connection, which stays open, and returns what arrives within a second.
pub fn send(connection: Str, text: Str) -> Text {
  write_bytes(connection, text, 1s).bytes().utf8_lossy()
}

pub fn receive(connection: Str) -> Text { send(connection, "") }

// Sends one line, and returns the reply without its last newline.
pub fn ask(connection: Str, line: Str) -> Text { send(connection, "{line}\n").trim_suffix("\n") }

pub fn sign_in_editor(connection: Str) {
  expect ask(connection, "EDITOR ann-0123456789abcdef") == "OK"
}

// The connection has the office's name, which may be followed by a space and anything else.
pub fn sign_in_office(connection: Str) {
  expect ask(connection, "OFFICE {connection.cut(' ').0}-0123456789abcdef") == "OK"
}

pub fn digest(text: Str) -> Text { codec.hex(sha256.sha256(text)) }

pub fn frame(address: Int, text: Str) -> Text {
  "DATA {address} {text.size} {digest(text)}\n{text}"
}

pub fn approve(version: Int, text: Str) {
  expect ask("ann", "APPROVE kit {version} {digest(text)}").starts_with("OK {version + 1} ")
}

// Signs in an editor on the connection "ann", who uploads version 1 of the plain kit "kit".
pub fn make_draft(text: Str) {
  sign_in_editor("ann")
  expect ask("ann", "CREATE kit") == "OK 0"
  expect send("ann", "EDIT kit 0 0 0 {text.size}\n{text}") == "OK 1\n"
}

pub fn with_draft(text: Str, scene: fn()) {
  with_server(() => {
    make_draft(text)
    scene()
  })
}

pub fn pass(time: Duration) {
  move_clock(time)
  wait(2s)
}

// A scene begins just after 09:00 on this day.
pub const ten_oclock: Str = "2027-03-01T10:00:00Z"
pub const noon: Str = "2027-03-01T12:00:00Z"
pub const evening: Str = "2027-03-01T18:00:00Z"

// Each marking has its span and its time.
pub data MarkedText { text: Text, markings: List<(Int, Int, Text)> }

// Leaves "kit" approved. Its version is two more than the number of markings.
pub fn make_kit(kit: MarkedText) {
  make_draft(kit.text)
  for i, (from, to, release) in kit.markings {
    expect ask("ann", "MARK kit {i + 1} {from} {to} {release}") == "OK {i + 2}"
  }

  approve(kit.markings.size + 1, kit.text)
}

const takeover: MarkedText = MarkedText {
  text: "We buy Acme for $5bn.",
  markings: [(7, 11, ten_oclock), (16, 20, noon)],
}

// Runs a scene in which "kit" is approved, and the office "oslo" has signed in. The usual kit is at
// version 4, with "Acme" withheld until ten o'clock, and "$5bn" until noon.
pub fn with_kit(kit: MarkedText = takeover, scene: fn()) {
  with_server(() => {
    make_kit(kit)
    sign_in_office("oslo")
    scene()
  })
}

// Runs the office's program on a machine that has the office's name.
pub fn start_office(
  name: Str,
  token: Str = "0123456789abcdef",
  out: Str = "kit.bin",
  cache: Str = "cache",
  server: Str = "server",
  kit: Str = "kit",
) -> HostProcess {
  arguments = "TOKEN={name}-{token} --server {server}:8090 --kit {kit} --cache {cache} --out {out}"
  host(name).start_command(arguments, program: "office")
}

// Every file in the office's folder, with its text.
pub fn delivered(out: Str = "out") -> List<(Text, Text)> {
  paths = host("oslo").edit_disk(disk => disk.files.keys()).sorted()
  paths.filter_map(path => (copy try path.strip_prefix("{out}/"), try host("oslo").read_file(path)))
}

pub fn standing() -> Text { ask("ann", "STATUS kit").lines()[2].cut(' ').0 }

pub fn run_office() -> HostProcess {
  office = start_office("oslo", out: "out")
  wait(2s)
  office
}

// A folder kit's checksum, from each file's path and text.
pub fn folder_digest(contents: [(Text, Text)]) -> Text {
  digest(contents.sorted().map(((path, text)) => "{digest(text)}  {path}\n").join(""))
}

// Sends each request on the connection "ann", with the current version of "kit" in place of its #.
pub fn change(requests: [Text]) {
  for request in requests {
    version = ask("ann", "OUTLINE kit").words().get(1)?.to_int() else panic("the kit exists")
    line = request.replace("#", "{version}")
    reply = if line.has('\n') { send("ann", line) } else { ask("ann", line) }
    expect reply.starts_with("OK {version + 1}")
  }
}

pub fn add_file(path: Str, text: Str) {
  change(["ADD kit/{path} #", "EDIT kit/{path} # 0 0 {text.size}\n{text}"])
}

// Leaves "kit" as an unapproved folder kit at version 5, with "Acme" marked until ten.
fn make_folder_draft() {
  sign_in_editor("ann")
  expect ask("ann", "FOLDER kit") == "OK 0"
  add_file("news.txt", "We buy Acme now")
  change(["MARK kit/news.txt # 7 11 {ten_oclock}"])
  add_file("img/logo.svg", "LOGO")
}

pub fn with_folder_draft(scene: fn()) {
  with_server(() => {
    make_folder_draft()
    scene()
  })
}

pub const logo: (Text, Text) = ("img/logo.svg", "LOGO")
pub const news: (Text, Text) = ("news.txt", "We buy Acme now")
pub const acme: (Text, Text) = ("acme.txt", "Price $5m")

// The same kit, approved with these files too, which are hidden until noon.
pub fn make_folder(hidden: [(Text, Text)]) {
  make_folder_draft()
  for (path, text) in hidden {
    add_file(path, text)
    change(["HIDE kit/{path} # {noon}"])
  }

  change(["APPROVE kit # {folder_digest(copy hidden + [logo, news])}"])
}

// Runs a scene with that kit, in which the office "oslo" has signed in.
pub fn with_folder(hidden: [(Text, Text)], scene: fn()) {
  with_server(() => {
    make_folder(hidden)
    sign_in_office("oslo")
    scene()
  })
}

// What all the programs send while `steps` runs, with one text for each write.
pub fn traffic_during(steps: fn()) -> List<Text> {
  earlier = Net.write.calls.size
  steps()
  Net.write.calls[earlier..].map(call => call.args.bytes.utf8_lossy())
}

// The bytes of the kit that are sent while `steps` runs.
pub fn downloaded_during(steps: fn()) -> Text {
  frames = traffic_during(steps).join("").split_text("DATA ").list()[1..].map(frame => {
    (heading, rest) = frame.cut('\n')
    copy (rest else "")[..number_at(heading, 1)]
  })

  frames.join("")
}

pub fn number_at(line: Str, word: Int) -> Int {
  line.words().get(word)?.to_int() else panic("it's a number")
}
