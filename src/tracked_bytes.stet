// The bytes of the draft and the edition together, as with tracked changes. This is only for claims
// about deleted text, and about how a span of the draft reaches the edition.
part of pieces

pub spec data TrackedByte { is_deleted: Bool, marked_until: Moment?, in_edition: EditionByte? }

pub spec fn Piece.tracked_bytes(self) -> [TrackedByte] {
  range_list(0, @extent.size).map(i => TrackedByte {
    is_deleted: @is_deleted,
    marked_until: @marked_until,
    in_edition: @edition_bytes().get(i),
  })
}

pub spec fn tracked_bytes(pieces: [Piece]) -> [TrackedByte] {
  last = pieces.last() else return []
  tracked_bytes(pieces[..pieces.size - 1]) + last.tracked_bytes()
}

pub spec fn TrackedByte.deleted(self) -> TrackedByte { TrackedByte { ..self, is_deleted: true } }

pub spec fn TrackedByte.unmarked(self) -> TrackedByte {
  if @is_deleted { self } else { TrackedByte { ..self, marked_until: none } }
}

pub spec fn TrackedByte.postponed(self, time: Moment?) -> TrackedByte {
  release = time else return self
  if @in_edition is some(byte) and byte.withheld_until is some(until) and until < release {
    TrackedByte { ..self, in_edition: EditionByte { ..byte, withheld_until: release } }
  } else {
    self
  }
}

pub spec fn TrackedByte.postponed_if_deleted(self, time: Moment?) -> TrackedByte {
  if @is_deleted { @postponed(time) } else { self }
}

pub spec fn TrackedByte.marked(self, release: Moment) -> TrackedByte {
  if @in_edition?.address is not none { return self }
  TrackedByte { ..@postponed(release), marked_until: max(@marked_until else release, release) }
}

spec fn draft_count(bytes: [TrackedByte]) -> Int { bytes.count(byte => not byte.is_deleted) }

// How many deleted bytes are marked until `time` or later.
pub spec fn deleted_secret_size(bytes: [TrackedByte], time: Moment) -> Int {
  bytes.count(byte => byte.is_deleted and outlasts(byte.marked_until, time))
}

// A span covers the deleted bytes that touch it. So it starts after the shortest prefix that has
// `from` of the draft's bytes, and ends after the longest that has `to` of them.
pub spec fn span_start(bytes: [TrackedByte], from: Int) -> Int {
  claim 0 <= result <= bytes.size

  if bytes.size == 0 or draft_count(bytes[..bytes.size - 1]) < from { return bytes.size }
  span_start(bytes[..bytes.size - 1], from)
}

pub spec fn span_end(bytes: [TrackedByte], to: Int) -> Int {
  claim 0 <= result <= bytes.size

  if bytes.size == 0 or draft_count(bytes) <= to { return bytes.size }
  span_end(bytes[..bytes.size - 1], to)
}

// ## Lemmas

pub proof fn tracks_draft_and_edition(pieces: [Piece]) {
  claim draft_count(tracked_bytes(pieces)) == draft_bytes(pieces).size
  claim tracked_bytes(pieces).filter_map(byte => byte.in_edition) == edition_bytes(pieces)

  if pieces.last() is some(last) {
    tracks_draft_and_edition(pieces[..pieces.size - 1])
    tracks_piece(last)
  }
}

proof fn tracks_piece(piece: Piece) {
  claim draft_count(piece.tracked_bytes()) == piece.draft_bytes().size
  claim piece.tracked_bytes().filter_map(byte => byte.in_edition) == piece.edition_bytes()
}

pub proof fn tracked_joined(a: [Piece], b: [Piece]) {
  claim tracked_bytes(a + b) == tracked_bytes(a) + tracked_bytes(b)

  if b.size > 0 { tracked_joined(a, b[..b.size - 1]) }
}

proof fn tracked_cut(pieces: [Piece], at: Int, head: Piece, tail: Piece) {
  require 0 <= at < pieces.size
  require head.tracked_bytes() + tail.tracked_bytes() == pieces[at].tracked_bytes()

  claim tracked_bytes(pieces[..at] + [head]) + tracked_bytes([tail] + pieces[at + 1..])
    == tracked_bytes(pieces)
}

proof fn span_starts_after(before: [TrackedByte], rest: [TrackedByte]) {
  require before.size == 0 or not before[before.size - 1].is_deleted

  claim span_start(before + rest, draft_count(before)) == before.size

  if rest.size > 0 { span_starts_after(before, rest[..rest.size - 1]) }
}

proof fn span_ends_before(front: [TrackedByte], after: [TrackedByte]) {
  require after.size == 0 or not after[0].is_deleted

  claim span_end(front + after, draft_count(front)) == front.size

  if after.size > 0 { span_ends_before(front, after[..after.size - 1]) }
}

proof fn first_tracked(pieces: [Piece]) {
  claim tracked_bytes(pieces).first() == pieces.first()?.tracked_bytes().first()

  if pieces.size > 0 { first_tracked(pieces[..pieces.size - 1]) }
}

pub proof fn tracked_deleted(before: [Piece], after: [Piece]) {
  require before.size == after.size, every i in 0..before.size { after[i] == before[i].delete() }

  claim tracked_bytes(after) == tracked_bytes(before).map(byte => byte.deleted())
  claim every time: Moment {
    deleted_secret_size(tracked_bytes(after), time)
      >= deleted_secret_size(tracked_bytes(before), time)
  }

  if before.size > 0 {
    tracked_deleted(before[..before.size - 1], after[..after.size - 1])
  }
}

pub proof fn tracked_unmarked(before: [Piece], after: [Piece]) {
  require before.size == after.size, every i in 0..before.size { after[i] == before[i].unmark() }

  claim tracked_bytes(after) == tracked_bytes(before).map(byte => byte.unmarked())

  if before.size > 0 {
    tracked_unmarked(before[..before.size - 1], after[..after.size - 1])
  }
}

pub proof fn tracked_marked(before: [Piece], after: [Piece], release: Moment) {
  require before.size == after.size
  require every i in 0..before.size { after[i] == before[i].mark(release) }

  claim tracked_bytes(after) == tracked_bytes(before).map(byte => byte.marked(release))

  if before.size > 0 {
    tracked_marked(before[..before.size - 1], after[..after.size - 1], release)
  }
}

proof fn tracked_held(before: [Piece], after: [Piece], time: Moment?) {
  require before.size == after.size
  require every i in 0..before.size { after[i] == before[i].postpone_if_deleted(time) }

  claim tracked_bytes(after) == tracked_bytes(before).map(byte => byte.postponed_if_deleted(time))

  if before.size > 0 {
    tracked_held(before[..before.size - 1], after[..after.size - 1], time)
  }
}

proof fn all_postponed(before: [Piece], after: [Piece], time: Moment?) {
  require before.size == after.size
  require every i in 0..before.size { after[i] == before[i].postpone(time) }

  claim edition_bytes(after) == edition_bytes(before).map(byte => byte.postponed(time))
  claim tracked_bytes(after) == tracked_bytes(before).map(byte => byte.postponed(time))

  if before.size > 0 {
    all_postponed(before[..before.size - 1], after[..after.size - 1], time)
  }
}

proof fn tracked_outlasted(marking: Moment?, pieces: [Piece]) {
  require every piece in pieces { outlasts(marking, piece.marked_until) }

  claim every byte in tracked_bytes(pieces) { outlasts(marking, byte.marked_until) }

  if pieces.size > 0 { tracked_outlasted(marking, pieces[..pieces.size - 1]) }
}

pub proof fn deleted_secrets_kept(before: [TrackedByte], after: [TrackedByte]) {
  require before.size == after.size
  require every i, byte in before {
    after[i].is_deleted == byte.is_deleted
      and (not byte.is_deleted or outlasts(after[i].marked_until, byte.marked_until))
  }

  claim every time: Moment {
    deleted_secret_size(after, time) >= deleted_secret_size(before, time)
  }

  if before.size > 0 {
    deleted_secrets_kept(before[..before.size - 1], after[..after.size - 1])
  }
}
