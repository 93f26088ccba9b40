// Inside `simulate`, the server is killed, loses power or has its disk fail at each step in turn.
import server/scenarios { host, set_disk_fault, wait }
import ./clients {
  ask, digest, frame, noon, pass, receive, send, sign_in_editor, sign_in_office, start_office,
  with_kit,
}

with scenarios

test "whatever fails, a confirmed edit and its approval are kept, with their bytes" {
  with_kit(() => {
    edited = "I buy Acme for $5bn."
    (edit_reply, approve_reply) = simulate(() => {
      (send("ann", "EDIT kit 4 0 2 1\nI"), ask("ann", "APPROVE kit 5 {digest(edited)}"))
    })

    // Finish whatever wasn't confirmed. It's stale if it was saved after all.
    sign_in_editor("bo")
    if edit_reply != "OK 5\n" {
      expect send("bo", "EDIT kit 4 0 2 1\nI") is "OK 5\n" | "ERR stale\n"
    }

    if approve_reply != "OK 6 2" {
      expect ask("bo", "APPROVE kit 5 {digest(edited)}") is "OK 6 2" | "ERR stale"
    }

    sign_in_office("lima")
    expect send("lima", "SYNC kit 0 0\n").starts_with(frame(2, " buy  for .I") + "PLAN 2 6\n")
  })
}

test "whatever fails, a confirmed postponement is honored" {
  with_kit(() => {
    reply = simulate(() => ask("ann", "MARK kit 4 7 11 {noon}"))
    pass(2h)
    sign_in_office("lima")
    if reply == "OK 5" {
      expect send("lima", "SYNC kit 13 0\n").starts_with("PLAN 1 5\n")
    }
  })
}

test "whatever fails during a release, the office ends up with the edition" {
  with_kit(() => {
    office = start_office("oslo")
    wait(1s)
    simulate(() => pass(4h))

    // The office's own machine may have failed, and then someone runs it again.
    office.signal(:kill)
    expect start_office("oslo").wait_for_exit(1m) == 0
    expect host("oslo").read_file("kit.bin") == "We buy Acme for $5bn."
    sign_in_editor("bo")
    expect ask("bo", "STATUS kit").ends_with("COMPLETE 0 oslo")
  })
}

// If it were sent first, a crash could give the same addresses to other bytes.
test "a release that can't be saved waits until it can" {
  with_kit(() => {
    expect send("oslo", "SYNC kit 13 1\n") == ""
    set_disk_fault(:full)
    pass(4h)
    expect receive("oslo") == ""

    set_disk_fault(:ok)
    wait(2s)
    expect receive("oslo").starts_with(frame(13, "Acme$5bn"))
    expect ask("oslo", "DONE kit 2 {digest("We buy Acme for $5bn.")}") == "OK"
  })
}

const store_files: List<Text> = ["data/state.0", "data/state.1", "data/state.repeats"]

// The server is started too soon, as in the middle of a restore, and may or may not agree to run.
fn expect_kit_survives_start_without(paths: [Text]) {
  with_kit(() => {
    scenarios.send_sigterm()
    backup = store_files.map(path => scenarios.read_file_bytes(path) else panic("it was saved"))
    for path in paths { scenarios.remove_file(path) }
    server = scenarios.start_command("--listen 0.0.0.0:8090 --data data")
    wait(5s)
    server.signal(:kill)
    wait(1s)

    for i, path in store_files { scenarios.write_file(path, backup[i]) }
    scenarios.start([])
    sign_in_office("lima")
    expect ask("lima", "SYNC kit 0 0").starts_with(frame(0, "We buy  for ."))
  })
}

test "a start without the store keeps the uploads" {
  expect_kit_survives_start_without(store_files)
}

test "whichever of the store's files are missing at a start, a kit is whole once they're back" {
  var missing = List<Text>()
  for path in store_files {
    if each(false, true) { missing.push(path) }
  }

  expect_kit_survives_start_without(missing)
}
