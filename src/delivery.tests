// The office's program against the real server, each on its own simulated machine.
import server/scenarios { host, kill, move_clock, start, wait }
import ./clients { approve, ask, send, sign_in_editor, start_office, with_draft, with_kit }

with scenarios

const edition: Str = "We buy Acme for $5bn."

test "offices preload, follow a late edit and a restart, and are complete at release" {
  with_kit(() => {
    offices = ["oslo", "lima"].map(name => start_office(name))
    wait(1s)
    expect ask("ann", "STATUS kit") == "OK 1 2\nREADY 0 lima\nREADY 0 oslo"

    expect send("ann", "EDIT kit 4 17 18 2\n12") == "OK 5\n"
    expect send("ann", "EDIT kit 5 0 2 1\nI") == "OK 6\n"
    approve(6, "I buy Acme for $12bn.")
    kill()
    start([])
    move_clock(1h)
    wait(10s)
    for name in ["oslo", "lima"] {
      expect host(name).read_file("cache/kit/bytes") == "We buy  for .IAcme"
      expect host(name).read_file("kit.bin") is none
    }

    move_clock(2h)
    for office in offices { expect office.wait_for_exit(2s) == 0 }
    for name in ["oslo", "lima"] {
      expect host(name).read_file("kit.bin") == "I buy Acme for $12bn."
    }

    sign_in_editor("bo")
    expect ask("bo", "STATUS kit") == "OK 4 2\nCOMPLETE 0 lima\nCOMPLETE 0 oslo"
  })
}

test "an office waits for a first edition, which may be empty" {
  with_draft("", () => {
    office = start_office("oslo")
    wait(10s)
    approve(1, "")
    expect office.wait_for_exit(5s) == 0
    expect host("oslo").read_file("kit.bin") == ""
  })
}

test "an office whose cache is damaged or from elsewhere downloads the kit again" {
  with_kit(() => {
    host("oslo").write_file("cache/kit/address", each("13", "999"))
    host("oslo").write_file("cache/kit/bytes", each("", "They sell it."))
    move_clock(4h)
    expect start_office("oslo").wait_for_exit(10s) == 0
    expect host("oslo").read_file("kit.bin") == edition
  })
}

test "an office with the wrong token gives up" {
  with_kit(() => { expect start_office("oslo", "guess").wait_for_exit(5s) == 1 })
}

// An office preloads the kit and is stopped, and it's run again once `damage` has been done.
fn expect_preload_is_repaired(damage: fn()) {
  with_kit(() => {
    first_run = start_office("oslo")
    wait(1s)
    first_run.signal(:kill)
    damage()

    _ = start_office("oslo")
    wait(5s)
    expect ask("ann", "STATUS kit").ends_with("READY 0 oslo")
    expect host("oslo").read_file("cache/kit/bytes") == "We buy  for ."
  })
}

test "an office whose bytes were deleted preloads them again before the release" {
  expect_preload_is_repaired(() => {
    host("oslo").edit_disk(disk => _ = disk.files.swap_remove("cache/kit/bytes"))
  })
}

test "wherever an office's bytes are cut short, it has them all when it reports ready" {
  expect_preload_is_repaired(() => {
    host("oslo").write_file("cache/kit/bytes", "We buy  for ."[..each(0..=13)])
  })
}

fn expect_office_gives_up_early(out: Str) {
  expect start_office("oslo", out: out).wait_for_exit(5s) == 1
  expect ask("ann", "STATUS kit").ends_with("BEHIND 13 oslo")
}

test "an office whose output has no folder says so before the release" {
  with_kit(() => expect_office_gives_up_early("typo/kit.bin"))
}

test "an office only reports ready if it can write its output, which it leaves alone until then" {
  with_kit(() => {
    for path in ["folder/file", "locked/file"] { host("oslo").write_file(path, "earlier kit") }
    host("oslo").edit_disk(disk => disk.denied.push("locked"))
    expect_office_gives_up_early(each("folder", "folder/file/kit.bin", "locked/kit.bin"))

    office = start_office("oslo", out: "folder/file")
    wait(1s)
    expect ask("ann", "STATUS kit").ends_with("READY 0 oslo")
    expect host("oslo").read_file("folder/file") == "earlier kit"
    move_clock(4h)
    expect office.wait_for_exit(5s) == 0
    expect host("oslo").read_file("folder/file") == edition
  })
}

test "an office whose output has no folder says so even if nothing has been approved" {
  with_draft("text", () => {
    expect start_office("oslo", out: "typo/kit.bin").wait_for_exit(1s) == 1
  })
}
