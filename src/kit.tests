import bytes
import sha256
import ./hours { hour }
import ./pieces { UploadId }

// In these tests, an upload's id is its position in `uploads`.
type Desk { kit: Kit = Kit(), uploads: List<Text> = [], now: Moment = Moment.epoch() }

fn Desk.span(self, from: Size, to: Size) -> Span { Span { version: @kit.version, from, to } }

fn Desk.write(edit self, from: Size, to: Size, text: Str) {
  added = Extent { upload: UploadId(@uploads.size), start: 0, size: text.size }
  @uploads.push(text)
  @kit.replace(@span(from, to), added)
}

fn Desk.mark(edit self, from: Size, to: Size, until: Int) {
  @kit.mark(@span(from, to), hour(until), @now)
}

fn Desk.unmark(edit self, from: Size, to: Size) { @kit.unmark(@span(from, to)) }

fn Desk.approve(edit self) { @kit.approve(@kit.version, sha256.sha256(@draft()), @now) }

fn Desk.go_to(edit self, number: Int) {
  @now = hour(number)
  @kit.release(@now)
}

// What a new office assembles, with _ for a hole.
fn Desk.at_office(self) -> Text {
  parts = @kit.instructions().map(step => match step {
    :bytes(address, size) => @read(@kit.next_parcels(address, size).map(parcel => parcel.extent))
    :hole => "_"
  })

  parts.join("")
}

// Shows an open part as its size, and a hole as its hour, as in "3 @5 2".
fn Desk.outline(self) -> Text {
  words = @kit.outline()[0].sections.map(section => match section {
    :open(size) => "{size}"
    :hole(release) => "@{release.seconds() / 3600}"
    :unmarked => "unmarked"
  })

  words.join(" ")
}

fn Desk.read(self, extents: [Extent]) -> Text {
  extents.map(it => copy @uploads[Int(it.upload)][it.start..it.start + it.size]).join("")
}

fn Desk.draft(self) -> Text { @read(@kit.documents[0].draft_extents()) }

fn desk_with(text: Str) -> Desk {
  var desk = Desk {}
  desk.write(0, 0, text)
  desk
}

test "an edit inserts, replaces or deletes" {
  var desk = desk_with("We buy Acme.")
  desk.write(3, 3, "will ")
  desk.write(12, 16, "Globex")
  expect desk.draft() == "We will buy Globex."
  desk.write(2, 11, "")
  expect desk.draft() == "We Globex."
  desk.write(0, 10, "")
  expect desk.draft() == ""
}

test "a span has to be inside the current version of the draft" {
  var desk = desk_with("abc")
  expect desk.write(0, 4, "x") fails :range
  expect desk.write(2, 1, "x") fails :range

  earlier = desk.span(0, 1)
  desk.write(0, 0, "x")
  expect desk.kit.replace(earlier, Extent { upload: UploadId(0), start: 0, size: 1 }) fails :stale
  expect desk.draft() == "xabc"
}

test "a kit has limits on its bytes and its pieces" {
  var kit = Kit()
  byte = Extent { upload: UploadId(0), start: 0, size: 1 }
  kit.replace(Span { version: 0, from: 0, to: 0 }, Extent { ..byte, size: max_kit_bytes })
  expect kit.replace(Span { version: 1, from: 0, to: 0 }, byte) fails :full

  kit = Kit { documents: [Document.plain(List.filled(max_pieces - 1, Piece { extent: byte }))] }
  kit.replace(Span { version: 0, from: 0, to: 0 }, byte)
  expect kit.replace(Span { version: 1, from: 0, to: 0 }, byte) fails :full
}

test "a folder kit has up to 1,000 files, which share its limits" {
  var kit = Kit(is_folder: true)
  for number in 0..1000 { kit.add(number, "{number}") }
  expect kit.add(1000, "more") fails :full
  kit.remove(1000, "7")
  kit.add(1001, "more")
  expect kit.add(1002, "7") fails :full

  half = Extent { upload: UploadId(0), start: 0, size: max_kit_bytes / 2 }
  for path in ["0", "1"] {
    kit.replace(Span { version: kit.version, path, from: 0, to: 0 }, half)
  }

  expect kit.replace(
    Span { version: 1004, path: "2", from: 0, to: 0 },
    Extent { ..half, size: 1 },
  ) fails :full
}

test "where markings overlap, the later time governs, whichever was made first" {
  var desk = desk_with("0123456789")
  markings: [(Size, Size, Int)] = [(1, 5, 7), (3, 8, 2)]
  for (from, to, until) in each(copy markings, markings.reversed()) { desk.mark(from, to, until) }
  expect desk.outline() == "1 @7 @2 2"

  desk.unmark(0, 4)
  expect desk.outline() == "4 @7 @2 2"
  desk.unmark(4, 5)
  expect desk.outline() == "5 @2 2"
}

test "a marking needs some bytes, and a time in the future" {
  var desk = desk_with("abc")
  expect desk.mark(1, 1, 5) fails :range
  expect desk.mark(1, 4, 5) fails :range
  expect desk.mark(0, 1, 0) fails :past
  expect desk.outline() == "3"
}

test "a marking moves with its bytes" {
  var desk = desk_with("We buy Acme now")
  desk.mark(7, 11, 5)
  desk.write(3, 3, "will ")
  expect desk.outline() == "12 @5 4"
  desk.write(0, 8, "")
  expect desk.outline() == "4 @5 4"
}

test "what's written in, over or beside a marked span is marked too" {
  var desk = desk_with("We buy Acme now")
  desk.mark(7, 11, 5)
  span: (Size, Size) = each((7, 7), (9, 9), (11, 11), (7, 11), (8, 10))
  desk.write(span.0, span.1, "Globex")
  expect desk.outline() == "7 @5 4"
}

test "a secret that's deleted and then retyped is still marked" {
  var desk = desk_with("We buy Acme now")
  desk.mark(7, 11, 5)
  desk.write(7, 11, "")
  desk.write(7, 7, "Globex")
  expect desk.outline() == "7 @5 4"
}

test "an approval publishes each unmarked byte once" {
  var desk = desk_with("We buy Acme now")
  desk.mark(7, 11, 5)
  expect desk.kit.published_size == 0
  desk.approve()
  expect desk.kit.published_size == 11

  desk.write(3, 3, "will ")
  desk.approve()
  expect desk.kit.published_size == 16
}

test "bytes that offices can already have can't be marked, though their replacement can" {
  var desk = desk_with("We buy Acme now")
  desk.mark(7, 9, 5)
  desk.approve()
  expect desk.mark(7, 11, 6) fails :public

  desk.write(7, 11, "Acme")
  desk.mark(7, 11, 6)
  expect desk.outline() == "7 @6 4"
}

test "overlapping markings are one hole, which shrinks at each release" {
  var desk = desk_with("0123456789")
  desk.mark(1, 9, 2)
  desk.mark(3, 5, 7)
  desk.mark(4, 7, 4)
  desk.approve()
  for (number, expected) in [(1, "0_9"), (2, "012_789"), (4, "012_56789"), (7, "0123456789")] {
    desk.go_to(number)
    expect desk.at_office() == expected
  }
}

test "postponing a rewritten secret also postpones the wording that was approved" {
  var desk = desk_with("We buy Acme now")
  desk.mark(7, 11, 2)
  desk.approve()
  desk.write(7, 11, "Acme Ltd")
  desk.mark(7, 15, 5)
  desk.go_to(4)
  expect desk.at_office() == "We buy _ now"
  desk.go_to(5)
  expect desk.at_office() == "We buy Acme now"
  desk.approve()
  expect desk.at_office() == "We buy Acme Ltd now"
}

test "a postponement reaches the approved wording from anywhere in the text that replaced it" {
  var desk = desk_with("We buy Acme now")
  desk.mark(7, 11, 2)
  desk.approve()
  if each(true, false) {
    desk.write(0, 15, "We buy the Acme Ltd now")
  } else {
    desk.write(7, 11, "Acme Ltd")
    desk.write(7, 7, "the ")
  }

  desk.mark(11, 19, 5)
  desk.go_to(4)
  expect desk.at_office() == "We buy _ now"
  desk.go_to(5)
  expect desk.at_office() == "We buy Acme now"
}

test "a postponement holds back the wording that another edit replaced" {
  var desk = desk_with("Acme$5bn")
  desk.mark(0, 8, 2)
  desk.approve()
  desk.write(0, 4, "Beta")
  is_rewritten = each(true, false)
  if is_rewritten { desk.write(4, 8, "$6bn") }
  desk.mark(if is_rewritten { each(4, 5) } else { 4 }, 8, 5)
  desk.go_to(4)
  expect desk.at_office() == "_"
  desk.go_to(5)
  expect desk.at_office() == "Acme$5bn"
}

test "a deleted secret waits for the latest marking, even one that's been taken off" {
  var desk = desk_with("We buy Acme for $5m")
  for (from, to) in [(7, 11), (16, 19)] { desk.mark(from, to, 2) }
  desk.approve()
  for until in [5, 3] { desk.mark(16, 19, until) }
  desk.unmark(16, 19)
  desk.write(7, 11, "")
  desk.go_to(4)
  expect desk.at_office() == "We buy _ for _"
  desk.go_to(5)
  expect desk.at_office() == "We buy Acme for $5m"
}

test "holding back a deleted secret doesn't delay what's typed in its place" {
  var desk = desk_with("We buy Acme for $5m")
  for (from, to) in [(7, 11), (16, 19)] { desk.mark(from, to, 2) }
  desk.approve()
  desk.write(7, 11, "")
  desk.mark(12, 15, 5)
  desk.write(7, 7, "Beta")
  desk.approve()
  desk.go_to(2)
  expect desk.at_office() == "We buy Beta for _"
}

test "a postponement reaches approved wording that was deleted after the new wording was typed" {
  var desk = desk_with("We buy Acme now")
  desk.mark(7, 11, 2)
  desk.approve()
  desk.write(7, 7, "Acme Ltd")
  desk.write(15, 19, "")
  desk.mark(7, 11, 5)
  desk.go_to(4)
  expect desk.at_office() == "We buy _ now"
  desk.go_to(5)
  expect desk.at_office() == "We buy Acme now"
}

data Pick { at: u8, length: u8 }

// Chooses a span of the draft that has only wanted bytes.
fn Desk.pick(self, pick: Pick, is_wanted: fn(u8) -> Bool) -> (Int, Int)? {
  draft = @draft()
  offsets = List.filled_by(draft.size, i => i).filter(i => is_wanted(draft[i]))
  if offsets.is_empty() { return none }

  from = offsets[Int(pick.at) % offsets.size]
  longest = draft.bytes[from..].find_where(byte => not is_wanted(byte)) else (draft.size - from)
  (from, from + 1 + Int(pick.length) % longest)
}

// The old wording is in capitals, and the new in digits.
test "however a secret is retyped, postponing any of the new wording holds back all of the old" (
  deleted_first: List<Pick>,
  typed_at: u8,
  postponed: Pick,
) {
  var desk = desk_with("we buy ACME for $")
  desk.mark(7, 11, 2)
  desk.mark(16, 17, 2)
  desk.approve()
  desk.write(16, 17, "#")  // This secret is rewritten too, so it's held back as well.

  for pick in deleted_first {
    (from, to) = desk.pick(pick, byte => byte is 'A'..='Z') else break
    desk.write(from, to, "")
  }

  at = 7 + Int(typed_at) % (desk.draft().bytes.count(byte => byte is 'A'..='Z') + 1)
  desk.write(at, at, "123")
  while desk.draft().bytes.find_where(byte => byte is 'A'..='Z') is some(from) {
    desk.write(from, from + 1, "")
  }

  (from, to) = desk.pick(postponed, byte => byte.is_digit()) else panic("it was typed")
  desk.mark(from, to, 5)
  desk.go_to(4)
  expect desk.at_office() == "we buy _ for _"
  desk.go_to(5)
  expect desk.at_office() == "we buy ACME for $"
}

test "a secret that's retyped is still marked after the text beside it was unmarked" {
  var desk = desk_with("We buy Acme now")
  desk.mark(7, 11, 5)
  desk.write(3, 7, "acquire ")  // This gets the marking, since it's beside the secret.
  desk.write(11, 15, "")
  desk.unmark(3, 11)
  desk.write(11, 11, "Globex")
  desk.approve()
  expect desk.at_office() == "We acquire _ now"
}

// Saves the kit as version 1 did, and reads it back.
fn Desk.upgrade(edit self) {
  @kit = Kit.upgrade(KitV2.upgrade(KitV1 {
    version: @kit.version,
    revision: @kit.revision,
    published_size: @kit.published_size,
    pieces: @kit.documents[0].pieces,
    digest: @kit.digest,
  }))
}

test "the markings of a kit from version 1 count as new if its draft has edits" {
  var desk = desk_with("We buy Acme for $5m")
  desk.mark(7, 11, 2)
  desk.mark(16, 19, 5)
  desk.approve()
  is_edited = each(false, true)
  if is_edited { desk.write(0, 2, "we") }
  desk.upgrade()

  desk.write(7, 11, "")
  desk.go_to(4)
  expect desk.at_office() == if is_edited { "We buy _ for _" } else { "We buy Acme for _" }
  desk.go_to(5)
  expect desk.at_office() == "We buy Acme for $5m"
}

test "a kit isn't full once its markings are taken off and that's approved" {
  set_time_limit(120s)
  var desk = desk_with("x".repeat(20_000))
  for v in 1..=4999 { desk.mark(2 * v, 2 * v + 1, 1) }
  desk.unmark(0, 20_000)
  desk.approve()
  desk.write(15_000, 15_001, "y")
  desk.approve()

  expect (desk.kit.version, desk.kit.revision) == (5004, 2)
  expect desk.read(desk.kit.next_parcels(20_000, 100).map(parcel => parcel.extent)) == "y"
  expect desk.kit.instructions() == [:bytes(0, 15_000), :bytes(20_000, 1), :bytes(15_001, 4999)]
}

fn saved_size(kit: Kit) -> Int {
  var row = List<u8>()
  bytes.write_row(kit, edit row)
  row.size
}

// The store takes more room for larger numbers, so these times, ids and sizes are large.
test "a postponed kit takes no more room than a released one and its padding" {
  (now, release, later) = (hour(0), hour(70_000_000), hour(70_000_001))
  (file_count, piece_count) = each((1, 1), (1, 300), (300, 1))
  var kit = Kit(is_folder: true)
  for number in 0..file_count {
    kit.add(kit.version, "{number}")
    kit.hide(kit.version, "{number}", release, now)
  }

  size = max_kit_bytes / piece_count
  added = Extent { upload: UploadId(Int.max_value()), start: max_kit_bytes, size }
  for _ in 0..piece_count {
    kit.replace(Span { version: kit.version, path: "0", from: 0, to: 0 }, added)
  }

  kit.approve(kit.version, [0; 32], now)
  var released = copy kit, postponed = copy kit
  released.release(release)
  if each(true, false) {
    span = Span { version: kit.version, path: "0", from: size / 3, to: max_kit_bytes - size / 3 }
    postponed.mark(span, later, now)
  } else {
    postponed.hide(kit.version, "0", later, now)
  }

  expect saved_size(postponed) <= saved_size(released) + kit.room_to_postpone()
}
