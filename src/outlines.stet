// How a draft looks to its editors: how long each open part is, and when each hole is released.
import ./pieces { draft_bytes, DraftByte, Piece }

pub type Section =
  | open(size: Int)
  | hole(release: Moment)
  | unmarked  // It's still withheld, and the next approval will release it.

pub fn outline(pieces: [Piece]) -> List<Section> {
  claim result.map(as_stretch) == stretches(draft_bytes(pieces))

  var sections = List<Section>()
  for index, piece in pieces {
    invariant sections.map(as_stretch) == stretches(draft_bytes(pieces[..index]))

    if piece.is_deleted { continue }
    proof run_added(draft_bytes(pieces[..index]), piece.draft_bytes())
    if placeholder(piece) is some(section) {
      if sections.last() != section { sections.push(section) }
    } else if sections.last() is some(:open(size)) {
      sections[sections.size - 1] = :open(size + piece.extent.size)
    } else {
      sections.push(:open(piece.extent.size))
    }
  }

  sections
}

// What's shown for a piece whose size is a secret.
fn placeholder(piece: Piece) -> Section? {
  if piece.marked_until is some(release) { return :hole(release) }
  if piece.status is :withheld(_) { :unmarked } else { none }
}

// A section whose size has no limit, for claims.
pub spec type Stretch = open(size: Int) | hole(release: Moment) | unmarked

pub spec fn as_stretch(section: Section) -> Stretch {
  match section {
    :open(size) => :open(size)
    :hole(release) => :hole(release)
    :unmarked => :unmarked
  }
}

pub spec fn stretches(draft: [DraftByte]) -> [Stretch] {
  last = draft.last() else return []
  extended(stretches(draft[..draft.size - 1]), last, 1)
}

pub spec fn holes(draft: [DraftByte]) -> [Stretch] {
  stretches(draft).filter(stretch => stretch is :hole(_))
}

// Adds `size` bytes that are like `byte`.
spec fn extended(front: [Stretch], byte: DraftByte, size: Int) -> [Stretch] {
  if byte.marked_until is some(release) {
    if front.last() == Stretch.hole(release) { front } else { front + [Stretch.hole(release)] }
  } else if byte.is_withheld {
    if front.last() == Stretch.unmarked { front } else { front + [Stretch.unmarked] }
  } else if front.last() is some(:open(earlier)) {
    front[..front.size - 1] + [Stretch.open(earlier + size)]
  } else {
    front + [Stretch.open(size)]
  }
}

spec fn are_alike(a: DraftByte, b: DraftByte) -> Bool {
  a.marked_until == b.marked_until
    and (a.marked_until is not none or a.is_withheld == b.is_withheld)
}

// A span that's marked in the draft, or withheld from the approved edition.
pub spec fn is_marked_or_withheld_span(bytes: [DraftByte], marking: Moment?) -> Bool {
  bytes.size > 0 and every byte in bytes {
    byte.marked_until == marking and (marking is not none or byte.is_withheld)
  }
}

pub spec fn same_markings(a: [DraftByte], b: [DraftByte]) -> Bool {
  a.size == b.size and every i in 0..a.size { are_alike(a[i], b[i]) }
}

// ## Lemmas

pub proof fn run_added(front: [DraftByte], run: [DraftByte]) {
  require run.size > 0, every byte in run { are_alike(byte, run[0]) }

  claim stretches(front + run) == extended(stretches(front), run[0], run.size)

  if run.size > 1 { run_added(front, run[..run.size - 1]) }
}

pub proof fn same_ending(a: [DraftByte], b: [DraftByte], a_end: [DraftByte], b_end: [DraftByte]) {
  require stretches(a) == stretches(b), same_markings(a_end, b_end)

  claim stretches(a + a_end) == stretches(b + b_end)

  if a_end.size > 0 {
    same_ending(a, b, a_end[..a_end.size - 1], b_end[..b_end.size - 1])
  }
}

pub proof fn holes_kept(sections: [Section]) {
  claim sections.filter(section => section is :hole(_)).map(as_stretch)
    == sections.map(as_stretch).filter(stretch => stretch is :hole(_))

  if sections.size > 0 { holes_kept(sections[..sections.size - 1]) }
}
