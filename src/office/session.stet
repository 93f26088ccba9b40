// The office's side of one connection.
import codec
import error
import io
import settings
import sha256
import server/listener { Connection }
import ../digests { Digest, parse_digest }
import ../paths { FilePath }
import ./addresses { Run }
import ./cache { Cache, Damaged }
import ./output { Output }
import ./plans { Plan, PlannedFile }
import ./schedule { Schedule }

const max_line_size = 512
const max_frame_size = 1 << 20

// The office may have this much of its cache left to read before it hears of a release.
const check_size = 16 << 20

// The server sends this much unasked, which saves a round trip at a release.
const sync_limit = 256 << 10

// Nothing is downloaded while a file is written, so larger ones give the others a head start.
const small_file_size = 16 << 20
const head_start = 1s

// A reason to connect again.
pub table Setback | message: LogLine {
  unapproved      | "the kit has no approved edition yet"
  unavailable     | "the server can't take the request now"
  changed         | "another edition has been approved"
  garbled         | "the server's reply was garbled"
  unreachable     | "the server can't be reached"
  moved           | "a file or folder was moved or deleted"
}

pub fn sign_in(edit connection: Connection, token: settings.Secret) {
  ask(edit connection, "OFFICE {token.expose()}")
}

// Returns once the approved edition is in `out`, and the server knows that.
pub fn follow(edit connection: Connection, kit: Str, edit preloaded: Cache, edit out: Output) {
  // Since the last connection, the server may have been wiped or restored.
  preloaded.distrust()

  var revision = 0
  loop {
    connection.send("SYNC {kit} {preloaded.address} {revision} {sync_limit}\n")
    plan = receive_news(edit connection, edit preloaded)
    preloaded.save()
    revision = plan.revision
    {
      deliver(edit connection, kit, edit preloaded, plan, edit out)
      if not out.has_in_place(plan) { fail Setback.moved }
      if plan.kit.digest is some(digest) {
        ask(edit connection, "DONE {kit} {revision} {codec.hex(digest)}")
        return Console.print("revision {revision} is complete")
      }

      report_progress(edit connection, kit, preloaded)
      Console.print(
        "revision {revision} is preloaded, with {plan.hole_count().with_noun("hole", "holes")}"
      )
    } catch Setback.changed {}  // The news comes first, and then the check carries on.
  }
}

// Puts all that's whole in `out`. A complete kit's checksums cover every byte, so then a sound
// cache needs no other check.
fn deliver(
  edit connection: Connection,
  kit: Str,
  edit preloaded: Cache,
  plan: Plan,
  edit out: Output,
) {
  is_folder = is_folder_kit(edit connection, kit, plan, out)
  if is_folder and not plan.is_sound_folder() { fail Setback.garbled }
  out.prepare(plan, is_folder, preloaded)
  download(edit connection, kit, edit preloaded, plan, edit out) catch Damaged(_) {
    preloaded.distrust()
    check_cache(edit connection, kit, plan.revision, edit preloaded)
    download(edit connection, kit, edit preloaded, plan, edit out)
  }

  if plan.kit.digest is none and not preloaded.unchecked.is_empty() {
    check_cache(edit connection, kit, plan.revision, edit preloaded)
    download(edit connection, kit, edit preloaded, plan, edit out)
  }
}

// Fetches what the cache lacks, and puts each file in place as soon as it's whole.
fn download(
  edit connection: Connection,
  kit: Str,
  edit preloaded: Cache,
  plan: Plan,
  edit out: Output,
) {
  edition = plan.addresses()
  preloaded.follow_edition(edition)
  assemblies = plan.files.map(file => copy file.assembly) + [plan.kit]
  lacking = assemblies.map(assembly => preloaded.lacking_of(assembly.runs))

  // In a plain kit, there's nothing that could overtake a download.
  var schedule = Schedule(edition, lacking, is_paced: out.is_folder(), Clock.monotonic())
  run_schedule(edit connection, kit, edit preloaded, plan, edit out, edit schedule) catch e {
    if e is not Damaged(_) | Setback(:changed) | io.Error(_) { fail e }

    // The connection is still good, so it keeps the bytes that are on their way.
    while schedule.open_requests > 0 {
      receive_fetched(edit connection, edit preloaded, edit schedule) catch Setback.changed {}
    }

    fail e
  }

  preloaded.save()
  out.place_all(plan, preloaded)
}

fn run_schedule(
  edit connection: Connection,
  kit: Str,
  edit preloaded: Cache,
  plan: Plan,
  edit out: Output,
  edit schedule: Schedule,
) {
  // The first requests are for any revision, so that a busy editor can't stop all progress. An
  // empty one then finds out if the plan is stale.
  first = schedule.next_requests()
  if first.is_empty() { return }
  send_fetches(edit connection, kit, "-", first)
  send_fetches(edit connection, kit, "{plan.revision}", [schedule.empty_request()])

  start = Clock.monotonic()
  var waiting = plan.files.sorted_by(file => file.assembly.size())
  while schedule.open_requests > 0 {
    max_size = if Clock.monotonic() - start < head_start {
      small_file_size
    } else {
      Int.max_value()
    }

    while waiting.find_where(
      file => preloaded.has_all(file.assembly.runs) and file.assembly.size() <= max_size
    ) is some(at) {
      out.place(plan, waiting.remove(at), preloaded)
    }

    receive_fetched(edit connection, edit preloaded, edit schedule)
    send_fetches(edit connection, kit, "{plan.revision}", schedule.next_requests())
  }
}

fn send_fetches(edit connection: Connection, kit: Str, revision: Str, ranges: [Run]) {
  if ranges.is_empty() { return }
  connection.send(ranges.map(it => "FETCH {kit} {revision} {it.address} {it.end()}\n").join(""))
  connection.flush()
}

// Reads one frame of a reply to FETCH, or its end.
fn receive_fetched(edit connection: Connection, edit preloaded: Cache, edit schedule: Schedule) {
  line = read_reply(edit connection) catch Setback.changed {
    schedule.end_request()
    fail Setback.changed
  }

  match line.words().list() {
    ["DATA", address, size, digest] => {
      bytes = read_frame(edit connection, size, digest)
      schedule.count_frame(bytes.size, Clock.monotonic())
      preloaded.add(number(address), bytes)
    }
    ["OK"] => schedule.end_request()
    else => fail Setback.garbled
  }
}

fn is_folder_kit(edit connection: Connection, kit: Str, plan: Plan, out: Output) -> Bool {
  if not plan.files.is_empty() { return true }
  if plan.kit.has_steps() { return false }

  // A plan with no lines at all is for a folder whose files are all hidden.
  if plan.kit.digest is none or out.is_folder() { return true }

  // An empty folder has the same plan as an empty file.
  connection.send("KIND {kit}\n")
  match read_reply(edit connection) {
    "OK FOLDER" => true
    "OK PLAIN" => false
    else => fail Setback.garbled
  }
}

fn report_progress(edit connection: Connection, kit: Str, preloaded: Cache) {
  ask(edit connection, "HAVE {kit} {preloaded.checked_address()}")
}

// Compares the unchecked bytes with the server's, and forgets those that are wrong.
fn check_cache(edit connection: Connection, kit: Str, revision: Size, edit preloaded: Cache) {
  var has_reported = false
  while preloaded.unchecked.runs.first() is some(unchecked) {
    range = Run { ..unchecked, size: min(unchecked.size, check_size) }
    connection.send("CHECK {kit} {revision} {range.address} {range.end()}\n")
    if find_wrong_bytes(edit connection, preloaded) is some(wrong) {
      Log.line("fetching {wrong.size} bytes again, since the cache doesn't match the kit")
      preloaded.forget(wrong)

      // An earlier run may have reported these bytes.
      if not has_reported { report_progress(edit connection, kit, preloaded) }
      has_reported = true
    }

    preloaded.set_checked(range)
  }
}

// Reads the reply to CHECK, and returns one run that covers all the checksums that don't match.
fn find_wrong_bytes(edit connection: Connection, preloaded: Cache) -> Run? {
  var wrong: Run? = none
  loop {
    match read_reply(edit connection).words().list() {
      ["SUM", address, size, digest] => {
        run = Run { address: number(address), size: frame_size(size) }
        if preloaded.matches(run, checksum(digest)) { continue }
        start = wrong?.address else run.address
        wrong = Run { address: start, size: run.end() - start }
      }
      ["OK"] => return wrong
      else => fail Setback.garbled
    }
  }
}

fn receive_news(edit connection: Connection, edit preloaded: Cache) -> Plan {
  loop {
    line = read_reply(edit connection)
    if line == "WAITING" and preloaded.has_moved() { fail Setback.moved }
    preloaded.reopen_if_moved()
    match line.words().list() {
      ["WAITING"] => {}
      ["DATA", address, size, digest] =>
        preloaded.add(number(address), read_frame(edit connection, size, digest))
      ["PLAN", revision, line_count] =>
        return read_plan(edit connection, number(revision), number(line_count))
      else => fail Setback.garbled
    }
  }
}

fn read_frame(edit connection: Connection, size: Str, digest: Str) -> List<u8> {
  bytes = connection.read_exact(frame_size(size))
  if codec.hex(sha256.sha256(bytes)) != digest { fail Setback.garbled }
  bytes
}

fn read_plan(edit connection: Connection, revision: Size, line_count: Size) -> Plan {
  var plan = Plan { revision }
  for _ in 0..line_count {
    line = read_reply(edit connection)
    edit assembly = if plan.files.is_empty() {
      plan.kit
    } else {
      plan.files[plan.files.size - 1].assembly
    }

    match line.words().list() {
      ["FILE", path] =>
        plan.files.push(PlannedFile { path: FilePath.of(path) else fail Setback.garbled })
      ["COPY", address, size] => {
        run = Run { address: number(address), size: number(size) }
        if run.end() > Size.largest() { fail Setback.garbled }
        assembly.runs.push(run)
      }
      ["HOLE"] => assembly.hole_count += 1
      ["WHOLE", digest] => assembly.digest = checksum(digest)
      ["SHA256", digest] => plan.kit.digest = checksum(digest)
      else => fail Setback.garbled
    }
  }

  plan
}

fn ask(edit connection: Connection, request: Str) {
  connection.send("{request}\n")
  if read_reply(edit connection) != "OK" { fail Setback.garbled }
}

fn read_reply(edit connection: Connection) -> Text {
  line = connection.read_line(max_line_size).utf8_lossy()
  match line.strip_prefix("ERR ") else return line {
    "missing" => fail Setback.unapproved
    "busy" | "down" => fail Setback.unavailable
    "stale" => fail Setback.changed
    "ahead" => fail Damaged {}
    else => fail error.other("the server refused: {line}")
  }
}

fn number(word: Str) -> Size { cache.parse_size(word) else fail Setback.garbled }

fn frame_size(word: Str) -> Size {
  size = number(word)
  if size > max_frame_size { fail Setback.garbled }
  size
}

fn checksum(word: Str) -> Digest { parse_digest(word) else fail Setback.garbled }
