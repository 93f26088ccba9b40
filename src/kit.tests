import ./pieces { UploadId }

// In these tests, an upload's id is its position in `uploads`.
type Desk { kit: Kit = Kit(), uploads: List<Text> = [] }

fn Desk.span(self, from: Size, to: Size) -> Span { Span { version: @kit.version, from, to } }

fn Desk.write(edit self, from: Size, to: Size, text: Str) {
  added = Extent { upload: UploadId(@uploads.size), start: 0, size: text.size }
  @uploads.push(text)
  @kit.replace(@span(from, to), added)
}

fn Desk.read(self, extents: [Extent]) -> Text {
  extents.map(it => copy @uploads[Int(it.upload)][it.start..it.start + it.size]).join("")
}

fn Desk.draft(self) -> Text { @read(@kit.draft_extents()) }

fn desk_with(text: Str) -> Desk {
  var desk = Desk {}
  desk.write(0, 0, text)
  desk
}

test "an edit inserts, replaces or deletes" {
  var desk = desk_with("We buy Acme.")
  desk.write(3, 3, "will ")
  desk.write(12, 16, "Globex")
  expect desk.draft() == "We will buy Globex."
  desk.write(2, 11, "")
  expect desk.draft() == "We Globex."
  desk.write(0, 10, "")
  expect desk.draft() == ""
}

test "a span has to be inside the current version of the draft" {
  var desk = desk_with("abc")
  expect desk.write(0, 4, "x") fails :range
  expect desk.write(2, 1, "x") fails :range

  earlier = desk.span(0, 1)
  desk.write(0, 0, "x")
  expect desk.kit.replace(earlier, Extent { upload: UploadId(0), start: 0, size: 1 }) fails :stale
  expect desk.draft() == "xabc"
}

test "a kit has limits on its bytes and its pieces" {
  var kit = Kit()
  byte = Extent { upload: UploadId(0), start: 0, size: 1 }
  kit.replace(Span { version: 0, from: 0, to: 0 }, Extent { ..byte, size: max_kit_bytes })
  expect kit.replace(Span { version: 1, from: 0, to: 0 }, byte) fails :full

  kit = Kit { pieces: List.filled(max_pieces - 1, Piece { extent: byte }) }
  kit.replace(Span { version: 0, from: 0, to: 0 }, byte)
  expect kit.replace(Span { version: 1, from: 0, to: 0 }, byte) fails :full
}
