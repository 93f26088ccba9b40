// Takes two kits that differ only in their secrets through the same edits, on the real server.
import server/scenarios { host, move_clock, power_loss, start }
import ./clients {
  ask, digest, pass, send, sign_in_editor, sign_in_office, start_office, with_server,
}

with scenarios

// Edits go by whole words, so that they mean the same in both kits. Only secrets have capitals.
type Twin {
  name: Text,
  secret: Text,
  words: List<Text> = [],
  version: Int = 0,
  last_marking: Text = "",
}

fn is_secret_word(word: Str) -> Bool { word != word.lower_ascii() }

const tomorrow: Str = "2027-03-02T09:00:00Z"

fn Twin.offset(self, word: Int) -> Int { @words[..word].sum(it => it.size) }

fn Twin.confirm(edit self, reply: Str) {
  @version += 1
  expect reply.words().list().first_items(2).join(" ") == "OK {@version}"
}

fn Twin.write(edit self, editor: Str, from: Int, to: Int, words: [Text]) {
  text = words.join("")
  @confirm(
    send(editor, "EDIT {@name} {@version} {@offset(from)} {@offset(to)} {text.size}\n{text}")
  )
  @words = copy @words[..from] + words + @words[to..]
}

// The second marking cuts a long secret into more pieces than a one-byte one.
fn Twin.hide(edit self, editor: Str, word: Int) {
  (from, to) = (@offset(word), @offset(word + 1))
  for start_at in [from, (from + to) / 2] {
    @confirm(ask(editor, "MARK {@name} {@version} {start_at} {to} {tomorrow}"))
  }
}

type Few = Int where 0 <= it <= 3

type Edit =
  | write(at: u8, length: Few)
  | delete(at: u8, length: Few)
  | add_secret(at: u8)
  | reword_secret(which: u8, deletes_first: Bool)
  | mark(at: u8, length: Few, hours: Few)
  | unmark(at: u8, length: Few)
  | approve

fn Twin.span(self, at: u8, length: Few) -> (Int, Int) {
  from = Int(at) % (@words.size + 1)
  (from, min(from + length, @words.size))
}

fn Twin.apply(edit self, editor: Str, change: Edit) {
  match change {
    :write(at, length) | :delete(at, length) => {
      (from, to) = @span(at, length)
      words: List<Text> = if change is :write(_, _) { ["word{@version} "] } else { [] }
      @write(editor, from, to, words)
    }
    :add_secret(at) => {
      word = @span(at, 0).0
      @write(editor, word, word, [@secret])
      @hide(editor, word)
    }
    :reword_secret(which, deletes_first) => {
      secrets = List.filled_by(@words.size, i => i).filter(i => is_secret_word(@words[i]))
      if secrets.is_empty() { return }

      // The new wording is never marked by hand.
      word = secrets[Int(which) % secrets.size]
      if deletes_first { @write(editor, word, word + 1, []) }
      @write(editor, word, if deletes_first { word } else { word + 1 }, [@secret.repeat(2)])
    }
    :mark(at, length, hours) => {
      (from, to) = @span(at, length)
      reply = ask(
        editor,
        "MARK {@name} {@version} {@offset(from)} {@offset(to)} 2027-03-01T1{hours}:45:00Z",
      )
      if reply is not "ERR range" | "ERR past" | "ERR public" { @confirm(reply) }
      @last_marking = reply
    }
    :unmark(at, length) => {
      (from, to) = @span(at, length)
      @confirm(ask(editor, "UNMARK {@name} {@version} {@offset(from)} {@offset(to)}"))
      for word in from..to {
        if is_secret_word(@words[word]) { @hide(editor, word) }
      }
    }
    :approve => @confirm(ask(editor, "APPROVE {@name} {@version} {digest(@words.join(""))}"))
  }
}

// `guess` is the whole text of one of the two kits.
fn Twin.transcript(self, editor: Str, office: Str, guess: Str) -> List<Text> {
  var replies: List<Text> = [
    @last_marking,
    ask(editor, "OUTLINE {@name}"),
    ask(editor, "LIST {@name}"),
  ]
  for address in [0, 13, 25] {
    replies.push(ask(office, "SYNC {@name} {address} 0"))
    replies.push(ask(office, "HAVE {@name} {address}"))

    // Lima's line is left out, since it only follows one of the kits.
    status = ask(editor, "STATUS {@name}")
    [heading, _, oslo] = status.lines() else panic("there are two offices")
    replies.push("{heading} {oslo}")
    revision = heading.words().get(1) else panic("it has a revision")
    replies.push(ask(office, "DONE {@name} {revision} {digest(guess)}"))
    for request in ["CHECK", "FETCH"] {
      replies.push(ask(office, "{request} {@name} {revision} {address / 3} {address}"))
    }
  }

  replies
}

type Event = change(Edit) | change_and_approve(Edit) | pass_an_hour | lose_power
type Events = List<Event> where it.size <= 12

const opening: List<Event> = [
  :change_and_approve(:write(0, 0)),
  :change(:write(1, 0)),
  :change(:write(2, 0)),
  :change(:write(3, 0)),
  :change(:add_secret(2)),
  :change_and_approve(:mark(1, 2, 0)),
]

fn run_history(events: [Event]) {
  with_server(() => {
    var twins = [Twin { name: "kit", secret: "Zenith" }, Twin { name: "twin", secret: "Q" }]
    var editor = "ann", office = "oslo"
    sign_in_editor(editor)
    sign_in_office(office)
    for twin in twins { expect ask(editor, "CREATE {twin.name}") == "OK 0" }
    lima = start_office("lima")

    for step, event in opening + events {
      match event {
        :change(change) | :change_and_approve(change) => for edit twin in twins {
          twin.apply(editor, change)
          if event is :change_and_approve(_) { twin.apply(editor, :approve) }
        }
        :pass_an_hour => pass(1h)
        :lose_power => {
          power_loss()
          start([])
          (editor, office) = ("ann {step}", "oslo {step}")
          sign_in_editor(editor)
          sign_in_office(office)
        }
      }

      guess = twins[0].words.join("")
      expect twins[0].transcript(editor, office, guess)
        == twins[1].transcript(editor, office, guess)
    }

    // Lima has stopped if an edition had no holes, so it's run again on the same cache.
    twins[0].apply(editor, :approve)
    lima.signal(:kill)
    move_clock(24h)
    last_run = start_office("lima")
    expect last_run.wait_for_exit(10s) == 0
    expect host("lima").read_file("kit.bin") == twins[0].words.join("")
  })
}

test "no reply depends on a secret through any edits, and an office ends up with the edition" (
  events: Events,
) {
  set_time_limit(120s)
  run_history(events)
}

test "that holds through a late edit, an unmarking, a release and further approvals" {
  run_history([
    :change_and_approve(:reword_secret(0, each(true, false))),
    :change(:write(3, 0)),
    :lose_power,
    :change_and_approve(:unmark(2, 2)),
    :pass_an_hour,
    :pass_an_hour,
    :change_and_approve(:reword_secret(0, true)),  // By now, nothing beside it is marked.
    :change(:add_secret(0)),
    :change_and_approve(:delete(3, 2)),
  ])
}
