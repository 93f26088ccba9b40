// The office's side of the protocol. This words the requests about one kit, and parses the replies.
import codec
import error
import net
import settings
import sha256
import server/listener { Connection }
import ../digests { Digest, parse_digest }
import ../paths { FilePath }
import ./addresses { Run }
import ./cache { Damaged }
import ./plans { Assembly, Plan, PlannedFile }

const max_line_size = 512
const max_frame_size = 1 << 20

// The server sends something every 30 seconds.
const silence_timeout = 90s

// The server sends this much unasked, which saves a round trip at a release.
const sync_limit = 256 << 10

// A reason to connect again.
pub table Setback | message: LogLine {
  unapproved      | "the kit has no approved edition yet"
  unavailable     | "the server can't take the request now"
  garbled         | "the server's reply was garbled"
  unreachable     | "the server can't be reached"
  moved           | "a file or folder was moved or deleted"
}

// An approval or a release has raised the revision since the plan was sent. The connection is still
// good.
pub data StalePlan {}

pub type Client { connection: Connection, kit: Text }

pub fn Client.sign_in(socket: net.ConnId, token: settings.Secret, kit: Str) -> Client {
  var client = Client { connection: listener.wrap_outgoing(socket, silence_timeout), kit }
  client.connection.send("OFFICE {token.expose()}\n")
  check_ok(client.read_reply())
  client
}

// ## News

pub data Frame { address: Size, bytes: List<u8> }

// A part of the reply to SYNC, which ends with the plan.
pub type News = waiting | frame(Frame) | plan(Plan)

pub fn Client.request_news(edit self, address: Size, revision: Size) {
  @connection.send("SYNC {@kit} {address} {revision} {sync_limit}\n")
}

// If the kit is known to be a folder, that may save a request.
pub fn Client.next_news(edit self, is_known_folder: Bool) -> News {
  match @read_reply().words().list() {
    ["WAITING"] => :waiting
    ["DATA", address, size, digest] => :frame(@read_frame(address, size, digest))
    ["PLAN", revision, line_count] =>
      :plan(@read_plan(number(revision), number(line_count), is_known_folder))
    else => fail Setback.garbled
  }
}

fn Client.read_frame(edit self, address: Str, size: Str, digest: Str) -> Frame {
  bytes = @connection.read_exact(frame_size(size))
  if codec.hex(sha256.sha256(bytes)) != digest { fail Setback.garbled }
  Frame { address: number(address), bytes }
}

fn Client.read_plan(edit self, revision: Size, line_count: Size, is_known_folder: Bool) -> Plan {
  var lines = PlanLines {}
  for _ in 0..line_count { lines.add(@read_reply()) }
  if not @is_folder_kit(lines, is_known_folder) {
    return Plan { revision, contents: :plain(lines.unnamed), digest: lines.digest }
  }

  is_sound = not lines.unnamed.has_steps() and plans.is_sound_folder(lines.files, lines.digest)
  if not is_sound { fail Setback.garbled }
  Plan { revision, contents: :folder(lines.files), digest: lines.digest }
}

// A plan that may be for either kind of kit. `unnamed` has the steps before any FILE line.
type PlanLines {
  unnamed: Assembly = Assembly {},
  files: List<PlannedFile> = [],
  digest: Digest? = none,
}

fn PlanLines.add(edit self, line: Str) {
  last = @files.size - 1
  edit assembly = if @files.is_empty() { @unnamed } else { @files[last].assembly }
  match line.words().list() {
    ["FILE", path] => @files.push(PlannedFile { path: FilePath.of(path) else fail Setback.garbled })
    ["COPY", address, size] => {
      run = Run { address: number(address), size: number(size) }
      if run.end() > Size.largest() { fail Setback.garbled }
      assembly.runs.push(run)
    }
    ["HOLE"] => assembly.hole_count += 1
    ["WHOLE", digest] if not @files.is_empty() => @files[last].digest = checksum(digest)
    ["WHOLE" | "SHA256", digest] => @digest = checksum(digest)
    else => fail Setback.garbled
  }
}

fn Client.is_folder_kit(edit self, lines: PlanLines, is_known_folder: Bool) -> Bool {
  if not lines.files.is_empty() { return true }
  if lines.unnamed.has_steps() { return false }

  // A plan with no lines at all is for a folder whose files are all hidden.
  if lines.digest is none or is_known_folder { return true }

  // An empty folder has the same plan as an empty file.
  @connection.send("KIND {@kit}\n")
  match @read_reply() {
    "OK FOLDER" => true
    "OK PLAIN" => false
    else => fail Setback.garbled
  }
}

// ## Fetching and checking

// With no revision, the server goes by whichever is current.
pub fn Client.request_bytes(edit self, revision: Size?, ranges: [Run]) {
  if ranges.is_empty() { return }
  word = revision.map(it => "{it}") else "-"
  requests = ranges.map(range => "FETCH {@kit} {word} {range.address} {range.end()}\n")
  @connection.send(requests.join(""))
  @connection.flush()
}

// Returns none at the end of each range.
pub fn Client.next_frame(edit self) -> Frame? {
  match @read_reply_unless_stale().words().list() {
    ["DATA", address, size, digest] => @read_frame(address, size, digest)
    ["OK"] => none
    else => fail Setback.garbled
  }
}

pub fn Client.request_checksums(edit self, revision: Size, range: Run) {
  @connection.send("CHECK {@kit} {revision} {range.address} {range.end()}\n")
}

// Returns none at the end of the range.
pub fn Client.next_checksum(edit self) -> (Run, Digest)? {
  match @read_reply_unless_stale().words().list() {
    ["SUM", address, size, digest] =>
      (Run { address: number(address), size: frame_size(size) }, checksum(digest))
    ["OK"] => none
    else => fail Setback.garbled
  }
}

// ## Reports

pub fn Client.report_address(edit self, address: Size) {
  @connection.send("HAVE {@kit} {address}\n")
  check_ok(@read_reply())
}

pub fn Client.report_assembled(edit self, revision: Size, digest: Digest) {
  @connection.send("DONE {@kit} {revision} {codec.hex(digest)}\n")
  check_ok(@read_reply_unless_stale())
}

// ## Lines and words

fn Client.read_reply(edit self) -> Text { unless_error(@read_line()) }

// For a request that only holds for one revision.
fn Client.read_reply_unless_stale(edit self) -> Text {
  line = @read_line()
  if line == "ERR stale" { fail StalePlan {} }
  unless_error(line)
}

fn Client.read_line(edit self) -> Text { @connection.read_line(max_line_size).utf8_lossy() }

fn unless_error(take line: Text) -> Text {
  match line.strip_prefix("ERR ") else return line {
    "missing" => fail Setback.unapproved
    "busy" | "down" => fail Setback.unavailable
    "stale" => fail Setback.garbled
    "ahead" => fail Damaged {}
    else => fail error.other("the server refused: {line}")
  }
}

fn check_ok(reply: Str) {
  if reply != "OK" { fail Setback.garbled }
}

fn number(word: Str) -> Size { cache.parse_size(word) else fail Setback.garbled }

fn frame_size(word: Str) -> Size {
  size = number(word)
  if size > max_frame_size { fail Setback.garbled }
  size
}

fn checksum(word: Str) -> Digest { parse_digest(word) else fail Setback.garbled }
