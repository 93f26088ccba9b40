// Signing in, and what ends a connection.
import server/scenarios { power_loss, start, write_bytes }
import ./clients { ask, sign_in_editor, with_kit, with_server }

with scenarios

fn expect_last_reply(connection: Str, text: Str, expected: Str) {
  reply = write_bytes(connection, text, 1s)
  expect reply.bytes().utf8_lossy() == expected
  expect reply.is_closed()
}

test "a client has to sign in first" {
  with_server(() => {
    expect_last_reply("stranger", "CREATE launch\n", "ERR syntax\n")
    expect_last_reply("guesser", "EDITOR guess\nCREATE launch\n", "ERR denied\n")

    sign_in_editor("ann")
    expect ask("ann", "CREATE launch") == "OK 0"
  })
}

test "a client that hasn't signed in is dropped after a minute of silence" {
  with_server(() => {
    expect not write_bytes("stranger", each("", "OFF"), 59s).is_closed()
    expect write_bytes("stranger", "", 2s).is_closed()
  })
}

const bad_arguments: List<Text> = [
  "EDIT launch 0 0 0 -1",
  "EDIT launch 0 0 0 1099511627777",
  "EDIT launch 99999999999999999999 0 0 0",
  "MARK launch 0 0 1 tomorrow",
  "MARK launch 0 0 1 2027-03-01T10:00:00",
  "APPROVE launch 0 abcd",
]

test "a line that isn't understood ends the connection, and what follows it isn't run" {
  with_server(() => {
    for i, line in ["", "HELLO", "CREATE", "CREATE ../x", "CREATE a b", "x".repeat(600)]
        + bad_arguments {
      sign_in_editor("client-{i}")
      expect_last_reply("client-{i}", "{line}\nCREATE launch\n", "ERR syntax\n")
    }

    sign_in_editor("ann")
    expect ask("ann", "CREATE launch") == "OK 0"
  })
}

test "SYNC has to name a revision" {
  clients.with_folder([], () => expect_last_reply("oslo", "SYNC kit 0 -\n", "ERR syntax\n"))
}

test "a kit's name stays taken after a power failure" {
  with_server(() => {
    sign_in_editor("ann")
    expect ask("ann", "CREATE launch") == "OK 0"
    power_loss()
    start([])

    sign_in_editor("bo")
    expect ask("bo", "CREATE launch") == "ERR exists"
  })
}

test "an office can't act as an editor" {
  with_kit(() => {
    expect_last_reply("oslo", "UNMARK kit 4 0 21\n", "ERR syntax\n")
    expect_last_reply("spy", "EDITOR oslo-0123456789abcdef\n", "ERR denied\n")
  })
}

test "the server won't start if an office has an editor's token" {
  scenarios.run(main, autostart: false, () => {
    tokens = "EDITORS=ann:same-0123456789abcdef OFFICES=oslo:same-0123456789abcdef"
    ended = scenarios.run_command("{tokens} --listen 127.0.0.1:8090 --data data")
    expect ended.exit_code == 2 and ended.stderr.contains("both EDITORS and OFFICES")
  })
}
