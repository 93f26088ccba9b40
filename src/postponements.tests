// What a marking does to approved secrets that the draft has deleted.
import server/scenarios { kill, power_loss, start }
import ./clients {
  approve, ask, frame, MarkedText, noon, pass, send, sign_in_editor, sign_in_office, ten_oclock,
  with_kit,
}

with scenarios

// Its kit is at version 3.
const one_secret: MarkedText = MarkedText {
  text: "We buy Acme now",
  markings: [(7, 11, ten_oclock)],
}

// Its kit is at version 4.
const two_secrets: MarkedText = MarkedText {
  text: "We buy Acme for $5m",
  markings: [(7, 11, ten_oclock), (16, 19, ten_oclock)],
}

// What a new office is sent between ten o'clock and noon.
fn news_at_eleven() -> Text {
  pass(2h)
  sign_in_office("lima")
  ask("lima", "SYNC kit 0 0")
}

fn expect_acme_waits_until_noon() {
  expect news_at_eleven() == frame(0, "We buy  now") + "PLAN 1 3\nCOPY 0 7\nHOLE\nCOPY 7 4"
  pass(1h)
  expect ask("lima", "SYNC kit 11 1").starts_with(frame(11, "Acme") + "PLAN 2 4\n")
}

fn expect_only_acme_goes_out(revision: Int) {
  expect news_at_eleven()
    == frame(0, "We buy  for Acme") + "PLAN {revision} 4\nCOPY 0 7\nCOPY 12 4\nCOPY 7 5\nHOLE"
}

test "a secret that's cut, typed elsewhere and postponed is held back" {
  with_kit(one_secret, () => {
    expect ask("ann", "EDIT kit 3 7 11 0") == "OK 4"
    expect send("ann", "EDIT kit 4 0 0 4\nAcme") == "OK 5\n"
    expect ask("ann", "MARK kit 5 0 4 {noon}") == "OK 6"
    expect_acme_waits_until_noon()
  })
}

test "a secret that's cut after its copy was postponed is held back, even across a crash" {
  with_kit(one_secret, () => {
    expect send("ann", "EDIT kit 3 0 0 4\nAcme") == "OK 4\n"
    expect ask("ann", "MARK kit 4 0 4 {noon}") == "OK 5"
    if each(false, true) {
      if each(false, true) { power_loss() } else { kill() }
      start([])
    }

    sign_in_editor("bo")
    expect ask("bo", "EDIT kit 5 11 15 0") == "OK 6"
    expect_acme_waits_until_noon()
  })
}

test "postponing every hole that's left holds back a deleted secret too" {
  with_kit(two_secrets, () => {
    expect ask("ann", "EDIT kit 4 7 11 0") == "OK 5"
    expect ask("ann", "MARK kit 5 12 15 {noon}") == "OK 6"
    expect news_at_eleven() == frame(0, "We buy  for ") + "PLAN 1 4\nCOPY 0 7\nHOLE\nCOPY 7 5\nHOLE"
  })
}

test "a secret that isn't deleted is only postponed by marking it" {
  with_kit(two_secrets, () => {
    expect ask("ann", "MARK kit 4 16 19 {noon}") == "OK 5"
    expect_only_acme_goes_out(2)
  })
}

test "a marking that's refused delays nothing" {
  with_kit(one_secret, () => {
    expect ask("ann", "EDIT kit 3 7 11 0") == "OK 4"
    expect ask("ann", "MARK kit 4 6 8 {noon}") == "ERR public"
    expect news_at_eleven() == frame(0, "We buy  nowAcme") + """
      PLAN 2 4
      COPY 0 7
      COPY 11 4
      COPY 7 4
      SHA256 {clients.digest("We buy Acme now")}
      """
  })
}

test "a marking from before the last approval doesn't hold back a deleted secret" {
  with_kit(two_secrets, () => {
    expect ask("ann", "MARK kit 4 16 19 {noon}") == "OK 5"
    approve(5, "We buy Acme for $5m")
    expect ask("ann", "EDIT kit 6 7 11 0") == "OK 7"
    expect_only_acme_goes_out(3)
  })
}
