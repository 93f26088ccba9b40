// The office's program, when its cache may not hold the kit's bytes.
import server/scenarios { host, HostProcess, kill, main_host, move_clock, start, wait }
import ./clients {
  approve, ask, downloaded_during, make_kit, MarkedText, number_at, send, start_office, ten_oclock,
  traffic_during, with_kit,
}
import ./uploads

with scenarios

const rehearsal: Str = "Test 1 XXXX test"
const launch: Str = "We buy Acme today."

// Its kit is at version 3.
fn marked(text: Str) -> MarkedText { MarkedText { text, markings: [(7, 11, ten_oclock)] } }

fn preload() -> HostProcess {
  office = start_office("oslo")
  expect_ready_soon()
  office
}

fn expect_ready_soon() {
  wait(10s)
  expect ask("ann", "STATUS kit").ends_with("READY 0 oslo")
}

fn wipe_server() {
  scenarios.close("ann")
  kill()
  for path in main_host().edit_disk(disk => disk.files.keys()) { scenarios.remove_file(path) }
  start([])
}

fn expect_release_sends_only_the_secret(office: HostProcess, edition: Str) {
  downloaded = downloaded_during(() => {
    move_clock(1h)
    expect office.wait_for_exit(10s) == 0
  })

  expect downloaded == "Acme"
  expect host("oslo").read_file("kit.bin") == edition
}

test "an office replaces a rehearsal's bytes before the release, even if it kept running" {
  with_kit(marked(rehearsal), () => {
    var office = preload()
    is_stopped = each(true, false)
    if is_stopped { office.signal(:kill) }
    wipe_server()
    make_kit(marked(launch))
    if is_stopped { office = start_office("oslo") }

    expect_ready_soon()
    expect_release_sends_only_the_secret(office, launch)
  })
}

test "an office mends a changed byte before the release" {
  with_kit(marked(launch), () => {
    preload().signal(:kill)
    host("oslo").write_file("cache/kit/bytes", "We bux  today.")

    office = preload()
    expect host("oslo").read_file("cache/kit/bytes") == "We buy  today."
    expect_release_sends_only_the_secret(office, launch)
  })
}

test "a sound cache isn't downloaded again" {
  with_kit(marked(launch), () => {
    expect downloaded_during(() => preload().signal(:kill)) == "We buy  today."
    expect downloaded_during(() => preload().signal(:kill)) == ""
    expect_release_sends_only_the_secret(preload(), launch)
  })
}

// An office that has reported an address must never turn out to need a byte below it.
fn expect_reports_were_true(traffic: [Text]) {
  var reported = 0
  for text in traffic {
    if text.starts_with("HAVE ") { reported = max(reported, number_at(text, 2)) }
    if text.starts_with("DATA ") { expect number_at(text, 1) >= reported }
  }
}

type Address = Int where 0 <= it <= 20

type Damage = change(at: Address, to: u8) | cut(size: Address) | shift | claim_address(Address)
type Damages = List<Damage> where it.size <= 3

fn damage_cache(damage: Damage) {
  var bytes = host("oslo").read_file_bytes("cache/kit/bytes") else panic("it was preloaded")
  match damage {
    :change(at, to) => if at < bytes.size { bytes[at] = to }
    :cut(size) => bytes.truncate(size)
    :shift => bytes.insert(0, 'x')
    :claim_address(address) => host("oslo").write_file("cache/kit/address", "{address}")
  }

  host("oslo").write_file("cache/kit/bytes", bytes)
}

test "whatever an office's cache holds, it only reports right bytes, and has them by the release" (
  damages: Damages,
  is_edited: Bool,
) {
  with_kit(marked(launch), () => {
    preload().signal(:kill)
    for damage in damages { damage_cache(damage) }

    // This leaves a gap in the addresses, and adds some that the office hasn't reached.
    edition: Str = if is_edited { "We sell Acme today." } else { launch }
    if is_edited {
      expect send("ann", "EDIT kit 3 3 6 4\nsell") == "OK 4\n"
      approve(4, edition)
    }

    expect_reports_were_true(
      traffic_during(() => expect_release_sends_only_the_secret(preload(), edition))
    )
  })
}

test "an office takes back its earlier report before it fetches the right bytes" {
  with_kit(marked(launch), () => {
    preload().signal(:kill)
    damage_cache(:shift)
    requests = traffic_during(() => _ = preload()).filter(text => text.contains(" kit "))
    expect requests.join("") == """
      SYNC kit 14 0 262144
      CHECK kit 1 0 14
      HAVE kit 0
      FETCH kit - 0 14
      FETCH kit 1 0 0
      HAVE kit 14
      SYNC kit 14 1 262144

      """
  })
}

test "an office only fetches the part of a large cache that's wrong" {
  filler = "x".repeat(uploads.chunk_size)
  with_kit(marked("{launch}{filler}"), () => {
    preload().signal(:kill)
    host("oslo").write_file("cache/kit/bytes", "We buy  today.{filler[1..]}?")
    expect downloaded_during(() => preload().signal(:kill)) == "x".repeat(14)
    expect_release_sends_only_the_secret(preload(), "{launch}{filler}")
  })
}

test "damage while the office's program runs is mended at the release" {
  with_kit(marked(launch), () => {
    office = preload()
    damage_cache(:shift)
    move_clock(1h)
    expect office.wait_for_exit(5s) == 0
    expect host("oslo").read_file("kit.bin") == launch
  })
}

// The office's disk is slow, so that `steps` runs after it has got a plan, and before its check.
fn interrupt_check(steps: fn()) -> HostProcess {
  host("oslo").write_file("cache/kit/address", "13")
  host("oslo").set_disk_fault(:slow(5s))
  earlier = Net.write.calls.size
  office = start_office("oslo")
  expect scenarios.becomes_true(
    1m,
    () => Net.write.calls[earlier..].any(call => call.args.bytes.starts_with("PLAN")),
  )
  steps()
  host("oslo").set_disk_fault(:ok)
  office
}

test "a release doesn't wait for the check" {
  with_kit(marked(launch), () => {
    preload().signal(:kill)
    traffic = traffic_during(() => {
      expect interrupt_check(() => move_clock(1h)).wait_for_exit(10s) == 0
    })

    expect traffic.has("ERR stale\n") and not traffic.any(text => text.starts_with("SUM"))
    expect host("oslo").read_file("kit.bin") == launch
  })
}

test "a check that an approval interrupts is still finished" {
  with_kit(marked(launch), () => {
    preload().signal(:kill)
    damage_cache(:change(5, 'x'))
    traffic = traffic_during(() => {
      office = interrupt_check(() => approve(3, launch))
      expect_ready_soon()
      expect_release_sends_only_the_secret(office, launch)
    })

    expect traffic.has("ERR stale\n")
    expect_reports_were_true(traffic)
  })
}
