// What a list of pieces means, byte by byte. This is only for claims.
part of pieces

pub spec data DraftByte {
  upload: UploadId,
  offset: Int,
  marked_until: Moment?,
  is_public: Bool,
  is_withheld: Bool,
}

pub spec data EditionByte { upload: UploadId, offset: Int, withheld_until: Moment?, address: Int? }

pub spec fn extent_bytes(extent: Extent, marked_until: Moment?, status: Status) -> [DraftByte] {
  range_list(0, extent.size).map(i => DraftByte {
    upload: extent.upload,
    offset: extent.start + i,
    marked_until,
    is_public: status is :published(_),
    is_withheld: status is :withheld(_),
  })
}

pub spec fn places(extent: Extent) -> [(UploadId, Int)] {
  range_list(0, extent.size).map(i => (extent.upload, extent.start + i))
}

pub spec fn Piece.draft_bytes(self) -> [DraftByte] {
  if @is_deleted { [] } else { extent_bytes(@extent, @marked_until, @status) }
}

pub spec fn Piece.edition_bytes(self) -> [EditionByte] {
  if @status is :unapproved { return [] }
  range_list(0, @extent.size).map(i => EditionByte {
    upload: @extent.upload,
    offset: @extent.start + i,
    withheld_until: if @status is :withheld(until) { until } else { none },
    address: if @status is :published(address) { address + i } else { none },
  })
}

pub spec fn draft_bytes(pieces: [Piece]) -> [DraftByte] {
  last = pieces.last() else return []
  draft_bytes(pieces[..pieces.size - 1]) + last.draft_bytes()
}

pub spec fn edition_bytes(pieces: [Piece]) -> [EditionByte] {
  last = pieces.last() else return []
  edition_bytes(pieces[..pieces.size - 1]) + last.edition_bytes()
}

pub spec fn total_size(pieces: [Piece]) -> Int { pieces.sum(piece => piece.extent.size) }

pub spec fn has_edits(pieces: [Piece]) -> Bool {
  any piece in pieces { piece.is_deleted or piece.status is :unapproved }
}

pub spec fn has_public(bytes: [DraftByte]) -> Bool { bytes.any(byte => byte.is_public) }

pub spec fn has_marked_or_withheld(bytes: [DraftByte], now: Moment) -> Bool {
  any byte in bytes { byte.is_withheld or not outlasts(now, byte.marked_until) }
}

pub spec fn with_later(byte: DraftByte, release: Moment) -> DraftByte {
  if byte.marked_until is some(time) and time >= release { return byte }
  DraftByte { ..byte, marked_until: release }
}

pub spec fn EditionByte.postponed(self, time: Moment?) -> EditionByte {
  if @withheld_until is some(until) and time is some(release) and until < release {
    EditionByte { ..self, withheld_until: release }
  } else {
    self
  }
}

pub spec fn outlasts(marking: Moment?, other: Moment?) -> Bool {
  time = other else return true
  marking is some(own) and own >= time
}

pub spec fn outlasts_all(marking: Moment?, bytes: [DraftByte]) -> Bool {
  every byte in bytes { outlasts(marking, byte.marked_until) }
}

pub spec fn only_delays(before: [EditionByte], after: [EditionByte]) -> Bool {
  after.size == before.size and every i in 0..before.size {
    after[i] == EditionByte { ..before[i], withheld_until: after[i].withheld_until }
      and outlasts(after[i].withheld_until, before[i].withheld_until)
  }
}

pub spec fn has_unique_addresses(bytes: [EditionByte], limit: Int) -> Bool {
  every j in 0..bytes.size {
    if bytes[j].address is some(address) {
      0 <= address < limit and every i in 0..j { bytes[i].address != address }
    }
  }
}

pub spec fn starts_deleted(pieces: [Piece]) -> Bool { pieces.size > 0 and pieces[0].is_deleted }

pub spec fn ends_deleted(pieces: [Piece]) -> Bool {
  pieces.size > 0 and pieces[pieces.size - 1].is_deleted
}

// ## Lemmas

pub proof fn single(piece: Piece) {
  claim draft_bytes([piece]) == piece.draft_bytes()
  claim edition_bytes([piece]) == piece.edition_bytes()
}

pub proof fn joined(a: [Piece], b: [Piece]) {
  claim draft_bytes(a + b) == draft_bytes(a) + draft_bytes(b)
  claim edition_bytes(a + b) == edition_bytes(a) + edition_bytes(b)

  if b.size > 0 { joined(a, b[..b.size - 1]) }
}

proof fn around(pieces: [Piece], at: Int) {
  require 0 <= at < pieces.size

  claim draft_bytes(pieces) == draft_bytes(pieces[..at]) + draft_bytes(pieces[at..])
  claim draft_bytes(pieces[at..]) == pieces[at].draft_bytes() + draft_bytes(pieces[at + 1..])
  claim draft_bytes(pieces[..at + 1]) == draft_bytes(pieces[..at]) + pieces[at].draft_bytes()
  claim edition_bytes(pieces) == edition_bytes(pieces[..at]) + edition_bytes(pieces[at..])
  claim edition_bytes(pieces[at..]) == pieces[at].edition_bytes() + edition_bytes(pieces[at + 1..])
}

pub proof fn same_edition(a: [Piece], b: [Piece]) {
  require a.size == b.size
  require every i in 0..a.size { a[i].extent == b[i].extent and a[i].status == b[i].status }

  claim edition_bytes(a) == edition_bytes(b)

  if a.size > 0 { same_edition(a[..a.size - 1], b[..b.size - 1]) }
}

pub proof fn extents_hold_draft(pieces: [Piece]) {
  claim pieces.filter(piece => not piece.is_deleted).map(piece => piece.extent).flat_map(places)
    == draft_bytes(pieces).map(byte => (byte.upload, byte.offset))

  if pieces.size > 0 { extents_hold_draft(pieces[..pieces.size - 1]) }
}

pub proof fn all_deleted(pieces: [Piece]) {
  require every piece in pieces { piece.is_deleted }

  claim draft_bytes(pieces) == []

  if pieces.size > 0 { all_deleted(pieces[..pieces.size - 1]) }
}

pub proof fn all_marked(before: [Piece], after: [Piece], release: Moment) {
  require before.size == after.size
  require every i in 0..before.size {
    after[i].extent == before[i].extent
      and after[i].is_deleted == before[i].is_deleted
      and (after[i].status is :published(_)) == (before[i].status is :published(_))
      and (after[i].status is :withheld(_)) == (before[i].status is :withheld(_))
      and (before[i].is_deleted
        or after[i].marked_until == max(before[i].marked_until else release, release))
  }

  claim draft_bytes(after) == draft_bytes(before).map(byte => with_later(byte, release))

  if before.size > 0 {
    spec last = before.size - 1
    all_marked(before[..last], after[..last], release)
  }
}

pub proof fn all_unmarked(before: [Piece], after: [Piece]) {
  require before.size == after.size, every i in 0..before.size { after[i] == before[i].unmark() }

  claim draft_bytes(after)
    == draft_bytes(before).map(byte => DraftByte { ..byte, marked_until: none })

  if before.size > 0 {
    all_unmarked(before[..before.size - 1], after[..after.size - 1])
  }
}

pub proof fn any_public(pieces: [Piece]) {
  claim has_public(draft_bytes(pieces))
    == pieces.any(piece => not piece.is_deleted and piece.status is :published(_))

  if pieces.last() is some(last) {
    spec front = pieces[..pieces.size - 1]
    any_public(front)
  }
}

pub proof fn any_withheld(pieces: [Piece]) {
  claim edition_bytes(pieces).any(byte => byte.address is none)
    == pieces.any(piece => piece.status is :withheld(_))

  if pieces.size > 0 { any_withheld(pieces[..pieces.size - 1]) }
}

pub proof fn all_delayed(before: [Piece], after: [Piece]) {
  require before.size == after.size
  require every i in 0..before.size {
    after[i].extent == before[i].extent
      and (after[i].status == before[i].status
        or (before[i].status is :withheld(was)
          and after[i].status is :withheld(until)
          and until >= was))
  }

  claim only_delays(edition_bytes(before), edition_bytes(after))

  if before.size > 0 {
    spec last = before.size - 1
    all_delayed(before[..last], after[..last])
  }
}

proof fn all_outlasted(marking: Moment?, pieces: [Piece]) {
  require every piece in pieces { outlasts(marking, piece.marked_until) }

  claim outlasts_all(marking, draft_bytes(pieces))

  if pieces.size > 0 { all_outlasted(marking, pieces[..pieces.size - 1]) }
}

pub proof fn any_marked_or_withheld(pieces: [Piece], now: Moment) {
  claim has_marked_or_withheld(draft_bytes(pieces), now)
    == pieces.any(piece => not piece.is_deleted and piece.is_marked_or_withheld(now))

  if pieces.size > 0 { any_marked_or_withheld(pieces[..pieces.size - 1], now) }
}
