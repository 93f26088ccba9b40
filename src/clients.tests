// Helpers for the scenes, which run the real main on a simulated network, disk and clock.
import codec
import sha256
import server/scenarios { write_bytes }
import ./main

const settings: List<Str> = [
  "EDITORS=ann:ann-0123456789abcdef",
  "--listen",
  "0.0.0.0:8090",
  "--data",
  "data",
]

pub fn with_server(scene: fn()) { scenarios.run(main.main, settings: settings, scene) }

// Sends text on the named connection, which stays open, and returns what arrives within a second.
pub fn send(connection: Str, text: Str) -> Text {
  write_bytes(connection, text, 1s).bytes().utf8_lossy()
}

// Sends one line, and returns the reply without its last newline.
pub fn ask(connection: Str, line: Str) -> Text { send(connection, "{line}\n").trim_suffix("\n") }

pub fn sign_in_editor(connection: Str) {
  expect ask(connection, "EDITOR ann-0123456789abcdef") == "OK"
}

pub fn digest(text: Str) -> Text { codec.hex(sha256.sha256(text)) }

// Runs a scene in which the editor on the connection "ann" has uploaded version 1 of "kit".
pub fn with_draft(text: Str, scene: fn()) {
  with_server(() => {
    sign_in_editor("ann")
    expect ask("ann", "CREATE kit") == "OK 0"
    expect send("ann", "EDIT kit 0 0 0 {text.size}\n{text}") == "OK 1\n"
    scene()
  })
}
