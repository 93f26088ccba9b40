// The office's side of one connection.
import codec
import error
import settings
import sha256
import server/listener { Connection }
import ./cache { Cache, Damaged, Run }

const max_line_size = 512
const max_frame_size = 1 << 20

// A reason to connect again.
pub table Setback | message: LogLine {
  unapproved      | "the kit has no approved edition yet"
  unavailable     | "the server can't take the request now"
  changed         | "another edition has been approved"
  garbled         | "the server's reply was garbled"
  unreachable     | "the server can't be reached"
}

// `digest` is none while the edition has holes.
data Plan { revision: Size, runs: List<Run> = [], hole_count: Int = 0, digest: List<u8>? = none }

pub fn sign_in(edit connection: Connection, token: settings.Secret) {
  ask(edit connection, "OFFICE {token.expose()}")
}

// Returns once the approved edition is in `out`, and the server knows that.
pub fn follow(edit connection: Connection, kit: Str, edit preloaded: Cache, out: Path) {
  var revision = 0
  loop {
    connection.send("SYNC {kit} {preloaded.address} {revision}\n")
    plan = receive_news(edit connection, edit preloaded)
    preloaded.save()
    revision = plan.revision
    if plan.digest is some(digest) {
      preloaded.assemble(plan.runs, digest, out)
      ask(edit connection, "DONE {kit} {revision} {codec.hex(digest)}")
      return Console.print("revision {revision} is complete")
    }

    ask(edit connection, "HAVE {kit} {preloaded.address}")
    Console.print(
      "revision {revision} is preloaded, with {plan.hole_count.with_noun("hole", "holes")}"
    )
  }
}

fn receive_news(edit connection: Connection, edit preloaded: Cache) -> Plan {
  loop {
    match read_reply(edit connection).words().list() {
      ["WAITING"] => {}
      ["DATA", address, size, digest] => {
        if number(size) > max_frame_size { fail Setback.garbled }
        bytes = connection.read_exact(number(size))
        if codec.hex(sha256.sha256(bytes)) != digest { fail Setback.garbled }
        preloaded.add(number(address), bytes)
      }
      ["PLAN", revision, line_count] =>
        return read_plan(edit connection, number(revision), number(line_count))
      else => fail Setback.garbled
    }
  }
}

fn read_plan(edit connection: Connection, revision: Size, line_count: Size) -> Plan {
  var plan = Plan { revision }
  for _ in 0..line_count {
    match read_reply(edit connection).words().list() {
      ["COPY", address, size] =>
        plan.runs.push(Run { address: number(address), size: number(size) })
      ["HOLE"] => plan.hole_count += 1
      ["SHA256", digest] => plan.digest = codec.from_hex(digest) else fail Setback.garbled
      else => fail Setback.garbled
    }
  }

  plan
}

fn ask(edit connection: Connection, request: Str) {
  connection.send("{request}\n")
  if read_reply(edit connection) != "OK" { fail Setback.garbled }
}

fn read_reply(edit connection: Connection) -> Text {
  line = connection.read_line(max_line_size).utf8_lossy()
  match line.strip_prefix("ERR ") else return line {
    "missing" => fail Setback.unapproved
    "busy" | "down" => fail Setback.unavailable
    "stale" => fail Setback.changed
    "ahead" => fail Damaged {}
    else => fail error.other("the server refused: {line}")
  }
}

fn number(word: Str) -> Size { cache.parse_size(word) else fail Setback.garbled }
