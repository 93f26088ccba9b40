import server/scenarios { checkpoint, send_sigterm, wait, write_bytes }
import ./clients { approve, ask, frame, receive, send, sign_in_office, with_draft, with_kit }

with scenarios

test "an office preloads everything but the marked spans" {
  with_kit(() => {
    expect send("oslo", "SYNC kit 0 0\n") == frame(0, "We buy  for .") + """
      PLAN 1 5
      COPY 0 7
      HOLE
      COPY 7 5
      HOLE
      COPY 12 1

      """
  })
}

test "an office resumes from any address that it can have reached" {
  with_kit(() => {
    expect send("oslo", "SYNC kit 8 1\n").starts_with(frame(8, "for .") + "PLAN 1 5\n")
    expect send("oslo", "SYNC kit 13 0\n").starts_with("PLAN 1 5\n")
    expect ask("oslo", "SYNC kit 14 0") == "ERR ahead"
  })
}

test "to an office, a kit that was never approved doesn't exist" {
  with_draft("text", () => {
    sign_in_office("oslo")
    expect ask("oslo", "SYNC kit 0 0") == "ERR missing"
    expect ask("oslo", "SYNC other 0 0") == "ERR missing"
    expect ask("oslo", "KIND kit") == "ERR missing"
    expect ask("oslo", "HAVE kit 0") == "ERR missing"
    expect ask("oslo", "CHECK kit 0 0 4") == "ERR missing"
    expect ask("oslo", "FETCH kit 0 0 4") == "ERR missing"
    expect ask("oslo", "DONE kit 0 {clients.digest("text")}") == "ERR missing"
  })
}

test "a waiting office is sent only the new bytes of a late edit, once it's approved" {
  with_kit(() => {
    expect send("oslo", "SYNC kit 13 1\n") == ""
    expect send("ann", "EDIT kit 4 0 2 6\nInitel") == "OK 5\n"
    wait(30s)
    expect receive("oslo") == "WAITING\n"

    approve(5, "Initel buy Acme for $5bn.")
    expect receive("oslo") == frame(13, "Initel") + """
      PLAN 2 6
      COPY 13 6
      COPY 2 5
      HOLE
      COPY 7 5
      HOLE
      COPY 12 1

      """
  })
}

test "bytes that an approved edit removed are no longer sent, even in a download that has begun" {
  filler = "x".repeat(2 * uploads.chunk_size)
  with_draft("{filler}oops!", () => {
    approve(1, "{filler}oops!")
    sign_in_office("oslo")
    expect write_bytes("oslo", "SYNC kit 0 0\n", 0s).bytes().is_empty()
    wait(1s)

    expect ask("ann", "EDIT kit 2 {filler.size} {filler.size + 4} 0") == "OK 3"
    approve(3, "{filler}!")
    end = filler.size + 4
    expect receive("oslo").ends_with(
      "x" + frame(end, "!") + """
        PLAN 2 3
        COPY 0 {filler.size}
        COPY {end} 1
        SHA256 {clients.digest("{filler}!")}

        """
    )
  })
}

test "a shutdown doesn't wait for an office that's waiting" {
  with_kit(() => {
    expect send("oslo", "SYNC kit 13 1\n") == ""
    since = checkpoint()
    send_sigterm()
    expect since.exit_codes() == [0]
    expect checkpoint().at - since.at < 1000
  })
}

test "another request ends a SYNC's wait, and both are answered in order" {
  with_kit(() => {
    expect send("oslo", "SYNC kit 13 1\n") == ""
    expect ask("oslo", "HAVE kit 13") == "PLAN 1 5\nCOPY 0 7\nHOLE\nCOPY 7 5\nHOLE\nCOPY 12 1\nOK"
  })
}

fn expect_range(range: Str, runs: [(Int, Str)]) {
  sums = runs.map(((address, text)) => "SUM {address} {text.size} {clients.digest(text)}\n")
  frames = runs.map(((address, text)) => frame(address, text))
  expect ask("oslo", "CHECK kit {range}") == sums.join("") + "OK"
  expect ask("oslo", "FETCH kit {range}") == frames.join("") + "OK"
}

test "an office can check or fetch just the edition's bytes in a range of addresses" {
  with_kit(() => {
    expect_range("1 0 13", [(0, "We buy  for .")])
    expect_range("1 3 6", [(3, "buy")])
    for empty in ["1 3 3", "1 6 3", "1 99 13"] { expect_range(empty, []) }

    expect send("ann", "EDIT kit 4 3 6 4\nsell") == "OK 5\n"
    approve(5, "We sell Acme for $5bn.")
    expect_range("2 0 17", [(0, "We "), (6, "  for .sell")])
    expect_range("- 0 17", [(0, "We "), (6, "  for .sell")])
    expect_range("2 4 9", [(6, "  f")])
    expect_range("2 3 6", [])
    for request in ["CHECK", "FETCH"] {
      expect ask("oslo", "{request} kit 1 0 13") == "ERR stale"
      expect ask("oslo", "{request} kit 2 0 18") == "ERR ahead"
    }
  })
}

test "an office that lacks more than its limit gets just the plan" {
  with_kit(() => {
    expect ask("oslo", "SYNC kit 8 1 5") == ask("oslo", "SYNC kit 8 1")
    expect ask("oslo", "SYNC kit 8 1 4") == ask("oslo", "SYNC kit 13 0")
    expect send("oslo", "SYNC kit 13 1 3\n") == ""
    clients.pass(1h)
    expect receive("oslo").starts_with("PLAN 2 5\nCOPY 0 7\nCOPY 13 4\n")
  })
}
