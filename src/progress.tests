import tasks
import server/scenarios { power_loss, start }
import ./clients { approve, ask, digest, pass, send, sign_in_editor, sign_in_office, with_kit }

with scenarios

const edition: Str = "We buy Acme for $5bn."

test "the status follows each office through the preload, a late edit and the release" {
  with_kit(() => {
    expect ask("ann", "STATUS kit") == "OK 1 2\nBEHIND 13 lima\nBEHIND 13 oslo"
    expect ask("oslo", "HAVE kit 14") == "ERR ahead"
    expect ask("oslo", "HAVE kit 13") == "OK"
    expect ask("ann", "STATUS kit") == "OK 1 2\nBEHIND 13 lima\nREADY 0 oslo"

    expect send("ann", "EDIT kit 4 0 2 1\nI") == "OK 5\n"
    approve(5, "I buy Acme for $5bn.")
    expect ask("ann", "STATUS kit") == "OK 2 2\nBEHIND 12 lima\nBEHIND 1 oslo"

    pass(4h)
    expect ask("ann", "STATUS kit") == "OK 3 2\nBEHIND 20 lima\nBEHIND 9 oslo"
    expect ask("oslo", "DONE kit 3 {digest(edition)}") == "ERR mismatch"
    expect ask("oslo", "DONE kit 2 {digest("I buy Acme for $5bn.")}") == "ERR stale"
    expect ask("oslo", "DONE kit 3 {digest("I buy Acme for $5bn.")}") == "OK"
    expect ask("ann", "STATUS kit") == "OK 3 2\nBEHIND 20 lima\nCOMPLETE 0 oslo"
  })
}

test "an office can't test a guess at a secret" {
  with_kit(() => {
    for guess in [edition, "We buy Acme for $6bn."] {
      expect ask("oslo", "DONE kit 1 {digest(guess)}") == "ERR withheld"
    }
  })
}

test "an office is no longer complete after a correction, even one that only deletes" {
  with_kit(() => {
    pass(4h)
    expect ask("oslo", "DONE kit 2 {digest(edition)}") == "OK"
    expect ask("ann", "EDIT kit 4 11 20 0") == "OK 5"
    expect ask("ann", "STATUS kit").ends_with("COMPLETE 0 oslo")
    approve(5, "We buy Acme.")
    expect ask("ann", "STATUS kit").ends_with("READY 0 oslo")
  })
}

test "an office that starts over is no longer complete" {
  with_kit(() => {
    pass(4h)
    expect ask("oslo", "DONE kit 2 {digest(edition)}") == "OK"
    expect ask("oslo", "HAVE kit 21") == "OK"
    expect ask("ann", "STATUS kit").ends_with("COMPLETE 0 oslo")
    for address in [0, 21] { expect ask("oslo", "HAVE kit {address}") == "OK" }
    expect ask("ann", "STATUS kit").ends_with("READY 0 oslo")
  })
}

test "offices that finish at once are all recorded, and stay so after a power failure" {
  with_kit(() => {
    sign_in_office("lima")
    pass(4h)
    replies = simulate(
      only: [],
      () => tasks.map(["oslo", "lima"], office => ask(office, "DONE kit 2 {digest(edition)}")),
    )
    expect replies == ["OK", "OK"]

    power_loss()
    start([])
    sign_in_editor("bo")
    expect ask("bo", "STATUS kit") == "OK 2 2\nCOMPLETE 0 lima\nCOMPLETE 0 oslo"
  })
}
