import tasks
import server/scenarios { close, count_files_containing, kill, set_disk_fault, start, wait }
import ./clients { ask, digest, send, sign_in_editor, with_draft, with_server }

with scenarios

test "a rejected upload isn't kept, and its bytes aren't taken for commands" {
  with_draft("kept text", () => {
    expect send("ann", "EDIT kit 0 0 0 13\nCREATE other\n") == "ERR stale\n"
    expect send("ann", "EDIT kit 1 0 10 13\nCREATE other\n") == "ERR range\n"
    expect send("ann", "EDIT other 0 0 0 13\nCREATE other\n") == "ERR missing\n"
    expect count_files_containing("kept text") == 1
    expect count_files_containing("CREATE other") == 0
  })
}

test "an upload that's cut off by the client or by a crash leaves nothing behind" {
  with_draft("kept text", () => {
    start_of_upload = "EDIT kit 1 0 0 999999\npartial{" ".repeat(uploads.chunk_size)}"
    expect send("ann", start_of_upload) == ""
    expect count_files_containing("partial") == 1
    close("ann")
    wait(1s)
    expect count_files_containing("partial") == 0

    sign_in_editor("bo")
    expect send("bo", start_of_upload) == ""
    kill()
    start([])
    expect count_files_containing("partial") == 0
    expect count_files_containing("kept text") == 1
  })
}

test "an upload that can't be saved ends the connection, and leaves the draft alone" {
  with_draft("text", () => {
    set_disk_fault(:full)
    expect send("ann", "EDIT kit 1 0 0 13\nCREATE other\n") == "ERR down\n"
    set_disk_fault(:ok)

    sign_in_editor("bo")
    expect send("bo", "EDIT kit 1 0 0 1\nx") == "OK 2\n"
    expect ask("bo", "CREATE other") == "OK 0"
  })
}

test "of two editors who change the same version at once, one is told that it's stale" {
  with_draft("text", () => {
    sign_in_editor("bo")
    replies = simulate(
      only: [],
      () => tasks.map(["ann", "bo"], editor => send(editor, "EDIT kit 1 0 0 1\nx")),
    )
    expect replies.sorted() == ["ERR stale\n", "OK 2\n"]
  })
}

test "an outline shows where the markings are, and not how long" {
  with_draft("We buy Acme for $5bn.", () => {
    expect ask("ann", "MARK kit 1 7 11 2027-03-01T12:00:00+01:00") == "OK 2"
    expect ask("ann", "MARK kit 2 15 20 2027-03-02T09:00:00Z") == "OK 3"
    expect ask("ann", "UNMARK kit 3 15 16") == "OK 4"
    expect ask("ann", "MARK kit 4 0 2 2026-03-02T09:00:00Z") == "ERR past"
    expect ask("ann", "OUTLINE kit") == """
      OK 4 5
      OPEN 7
      HOLE 2027-03-01T11:00:00.000Z
      OPEN 5
      HOLE 2027-03-02T09:00:00.000Z
      OPEN 1
      """
  })
}

test "an approval needs the current version and its checksum" {
  with_draft("We buy Acme.", () => {
    expect send("ann", "EDIT kit 1 7 11 6\nGlobex") == "OK 2\n"
    expect ask("ann", "APPROVE kit 1 {digest("We buy Acme.")}") == "ERR stale"
    expect ask("ann", "APPROVE kit 2 {digest("We buy Acme.")}") == "ERR mismatch"
    expect ask("ann", "APPROVE kit 2 {digest("We buy Globex.")}") == "OK 3 1"
  })
}

test "an approval removes the uploads that are no longer part of the kit" {
  with_draft("first try", () => {
    expect send("ann", "EDIT kit 1 0 9 10\nsecond try") == "OK 2\n"
    expect ask("ann", "APPROVE kit 2 {digest("second try")}") == "OK 3 1"
    expect count_files_containing("first try") == 0
    expect count_files_containing("second try") == 1
  })
}

test "an edit that races with an approval is never approved unseen" {
  with_draft("text", () => {
    sign_in_editor("bo")
    replies = simulate(
      only: [],
      () => tasks.all(
        () => ask("ann", "APPROVE kit 1 {digest("text")}"),
        () => send("bo", "EDIT kit 1 0 0 1\nx"),
      ),
    )
    expect replies is ("OK 2 1", "ERR stale\n") | ("ERR stale", "OK 2\n")
  })
}

test "a restart keeps an upload that only the approved edition still needs" {
  with_draft("first try", () => {
    clients.approve(1, "first try")
    expect send("ann", "EDIT kit 2 0 9 10\nsecond try") == "OK 3\n"
    kill()
    start([])
    clients.sign_in_office("oslo")
    expect ask("oslo", "SYNC kit 0 0").starts_with(clients.frame(0, "first try"))
  })
}

test "an outline doesn't measure a span that's unmarked but still withheld" {
  clients.with_kit(() => {
    expect ask("ann", "UNMARK kit 4 7 11") == "OK 5"
    expect ask("ann", "OUTLINE kit") == """
      OK 5 5
      OPEN 7
      UNMARKED
      OPEN 5
      HOLE 2027-03-01T12:00:00.000Z
      OPEN 1
      """

    clients.approve(5, "We buy Acme for $5bn.")
    expect ask("ann", "OUTLINE kit").starts_with("OK 6 3\nOPEN 16\n")
  })
}
