import time
import server/scenarios { checkpoint, kill, move_clock, start, wait }
import ./clients {
  approve, ask, frame, noon, receive, send, sign_in_editor, sign_in_office, ten_oclock, with_kit,
}

with scenarios

// Moves the date to `offset` from a time.
fn go_to(release: Str, offset: Duration) {
  move_clock(
    (time.parse(release) else panic("not a time")) + offset - Moment.from_ms(checkpoint().at)
  )
  wait(1s)
}

const with_one_hole: Str = "PLAN 2 5\nCOPY 0 7\nCOPY 13 4\nCOPY 7 5\nHOLE\nCOPY 12 1\n"

test "at each release time and no sooner, every waiting office is sent just that span" {
  with_kit(() => {
    sign_in_office("lima")
    for office in ["oslo", "lima"] { expect send(office, "SYNC kit 13 1\n") == "" }
    go_to(ten_oclock, -5s)
    wait(3990ms)
    for office in ["oslo", "lima"] { expect arrived(office) == "" }
    wait(20ms)
    for office in ["oslo", "lima"] { expect arrived(office) == frame(13, "Acme") + with_one_hole }

    expect send("oslo", "SYNC kit 17 2\n") == ""
    go_to(noon, 0s)
    expect receive("oslo") == frame(17, "$5bn") + """
      PLAN 3 6
      COPY 0 7
      COPY 13 4
      COPY 7 5
      COPY 17 4
      COPY 12 1
      SHA256 {clients.digest("We buy Acme for $5bn.")}

      """
  })
}

fn arrived(connection: Str) -> Text {
  scenarios.write_bytes(connection, "", 1ms).bytes().utf8_lossy()
}

test "a postponement applies without an approval" {
  with_kit(() => {
    expect ask("ann", "MARK kit 4 7 11 {noon}") == "OK 5"
    expect send("oslo", "SYNC kit 13 1\n") == ""
    go_to(noon, -10s)
    expect receive("oslo") == ""
    wait(10s)
    expect receive("oslo").starts_with(frame(13, "Acme$5bn"))
  })
}

test "unmarking releases nothing until it's approved" {
  with_kit(() => {
    expect ask("ann", "UNMARK kit 4 7 11") == "OK 5"
    expect send("oslo", "SYNC kit 13 1\n") == ""
    approve(5, "We buy Acme for $5bn.")
    expect receive("oslo") == frame(13, "Acme") + with_one_hole
  })
}

test "a release whose time came while the server was down is made when it starts" {
  with_kit(() => {
    kill()
    go_to(ten_oclock, 5m)
    start([])
    sign_in_office("lima")
    expect send("lima", "SYNC kit 13 1\n") == frame(13, "Acme") + with_one_hole
  })
}

test "setting the clock back doesn't let a released span be marked again" {
  with_kit(() => {
    go_to(ten_oclock, 0s)
    go_to(ten_oclock, -30m)
    sign_in_editor("bo")
    expect ask("bo", "MARK kit 4 7 11 {noon}") == "ERR public"
  })
}

test "a postponement that races with the release is either refused or honored" {
  with_kit(() => {
    expect send("oslo", "SYNC kit 13 1\n") == ""
    go_to(ten_oclock, -3s)
    scenarios.set_disk_fault(:slow(100ms))
    wait(2s + each(-200ms, -50ms, 0ms, 50ms))
    reply = simulate(only: [], () => ask("ann", "MARK kit 4 7 11 {noon}"))
    wait(2s)
    expect (reply, receive("oslo").contains("Acme")) is ("OK 5", false) | ("ERR public", true)
  })
}

test "a release time may fall between two milliseconds" {
  with_kit(() => {
    expect ask("ann", "MARK kit 4 7 11 2027-03-01T10:00:00.000500Z") == "OK 5"
    expect send("oslo", "SYNC kit 13 1\n") == ""
    go_to(ten_oclock, -3s)
    wait(3s)
    expect receive("oslo") == frame(13, "Acme") + with_one_hole
  })
}

test "each kit is released at its own time, whichever was approved first" {
  with_kit(() => {
    kits: [(Str, Str)] = [("tied", ten_oclock), ("sooner", "2027-03-01T09:30:00Z")]
    for (name, release) in kits {
      expect ask("ann", "CREATE {name}") == "OK 0"
      expect send("ann", "EDIT {name} 0 0 0 4\nnews") == "OK 1\n"
      expect ask("ann", "MARK {name} 1 0 4 {release}") == "OK 2"
      expect ask("ann", "APPROVE {name} 2 {clients.digest("news")}") == "OK 3 1"
    }

    go_to(ten_oclock, -30m)
    expect ask("oslo", "SYNC sooner 0 0").starts_with(frame(0, "news"))
    expect ask("oslo", "SYNC tied 0 0") == "PLAN 1 1\nHOLE"
    expect ask("oslo", "SYNC kit 13 0").starts_with("PLAN 1 5\n")

    go_to(ten_oclock, 0s)
    expect ask("oslo", "SYNC tied 0 0").starts_with(frame(0, "news"))
    expect ask("oslo", "SYNC kit 13 0").starts_with(frame(13, "Acme"))
  })
}
