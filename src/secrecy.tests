// Two kits that differ only in their secrets have to look the same, byte for byte.
import server/scenarios { checkpoint }
import ./clients {
  ask, digest, noon, pass, send, sign_in_editor, sign_in_office, ten_oclock, with_server,
}
import ./uploads { chunk_size }

with scenarios

// Makes a kit in which `secret` is withheld until noon, in `marking_count` overlapping markings.
// The word on each side of it is released at ten.
fn prepare(name: Str, secret: Str, marking_count: Int) {
  front = "a".repeat(chunk_size - 3)
  text = "{front}left{secret}right{"b".repeat(chunk_size)}{secret}"
  (from, to) = (front.size + 4, front.size + 4 + secret.size)
  var markings = List.filled_by(marking_count, i => "{from + i} {to} {noon}")
  markings.push("{from - 4} {to + 5} {ten_oclock}")
  markings.push("{text.size - secret.size} {text.size} {noon}")

  expect ask("ann", "CREATE {name}") == "OK 0"
  expect send("ann", "EDIT {name} 0 0 0 {text.size}\n{text}") == "OK 1\n"
  for i, marking in markings {
    expect ask("ann", "MARK {name} {i + 1} {marking}") == "OK {i + 2}"
  }

  expect ask("ann", "APPROVE {name} {markings.size + 1} {digest(text)}").starts_with("OK")
}

// All that can be found out about a kit, with addresses on both sides of each limit.
fn transcript(name: Str) -> List<Text> {
  var replies = [ask("ann", "OUTLINE {name}").cut('\n').1 else ""].map(line => copy line)
  for address in [0, chunk_size - 3, 2 * chunk_size - 3, 2 * chunk_size - 2, 2 * chunk_size + 7] {
    replies.push(ask("oslo", "SYNC {name} {address} 0"))
    for limit in [chunk_size - 1, chunk_size] {
      replies.push(ask("oslo", "SYNC {name} {address} 0 {limit}"))
    }

    replies.push(ask("oslo", "FETCH {name} - 1 {address}"))
    replies.push(ask("oslo", "HAVE {name} {address}"))
    replies.push(ask("ann", "STATUS {name}"))
    for revision in 1..=2 {
      replies.push(ask("oslo", "CHECK {name} {revision} 1 {address}"))
    }
  }

  for revision in 1..=2 {
    replies.push(ask("oslo", "DONE {name} {revision} {digest("")}"))
  }

  replies
}

test "until its release, nothing that's sent depends on a secret's bytes, length or markings" {
  with_server(() => {
    since = checkpoint()
    sign_in_editor("ann")
    sign_in_office("oslo")
    prepare("short", "?", 1)
    prepare("long", "Acme".repeat(chunk_size / 4 + 1), 3)
    expect transcript("short") == transcript("long")

    pass(1h)
    at_ten = transcript("short")
    expect at_ten.any(reply => reply.contains("leftright"))
    expect at_ten == transcript("long")

    pass(2h)
    expect transcript("long").any(reply => reply.contains("Acme"))
    expect since.places_reached("Acme").is_empty()
  })
}
