// What changes, approvals and releases do to a document, byte by byte. This is only for claims.
part of documents

pub spec fn Document.draft(self) -> [DraftByte] { draft_bytes(@pieces) }

pub spec fn Document.edition(self) -> [EditionByte] { edition_bytes(@pieces) }

// The draft, with the file's hiding counted as a marking on every byte.
pub spec fn Document.marked_draft(self) -> [DraftByte] {
  @draft()
    .map(byte => DraftByte { ..byte, marked_until: later(byte.marked_until, @name.hidden_until) })
}

spec fn later(a: Moment?, b: Moment?) -> Moment? {
  if pieces.outlasts(a, b) { a } else { b }
}

// A file of the approved edition.
pub spec data Entry { path: Text, size: Int, digest: Digest?, withheld_until: Moment? }

// There's one if the edition has this file, and otherwise none.
pub spec fn Document.entries(self) -> [Entry] {
  if @name.status is :unapproved { return [] }
  withheld_until: Moment? = if @name.status is :withheld(until) { until } else { none }
  [Entry { path: @name.path, size: @edition().size, digest: @digest, withheld_until }]
}

pub spec fn Document.approved_digest(self) -> Digest? { @digest }

pub spec fn only_delays_files(before: [Entry], after: [Entry]) -> Bool {
  after.size == before.size and every i in 0..before.size {
    after[i] == Entry { ..before[i], withheld_until: after[i].withheld_until }
      and (after[i].withheld_until is none) == (before[i].withheld_until is none)
      and pieces.outlasts(after[i].withheld_until, before[i].withheld_until)
  }
}

// Between approvals and releases, all that can happen to the edition is a postponement. And a
// deleted secret stays marked, for the sake of whatever is typed in its place.
pub spec fn Document.is_redraft_of(self, earlier: Document) -> Bool {
  pieces.only_delays(earlier.edition(), @edition())
    and only_delays_files(earlier.entries(), @entries())
    and every time: Moment {
      @deleted_secret_size(time) >= earlier.deleted_secret_size(time)
    }
}

pub spec fn Document.deleted_secret_size(self, time: Moment) -> Int {
  pieces.deleted_secret_size(tracked_bytes(@pieces), time)
}

pub spec fn Document.grows_by_at_most(
  self,
  earlier: Document,
  more_pieces: Int,
  more_bytes: Int,
) -> Bool {
  @pieces.size <= earlier.pieces.size + more_pieces
    and pieces.total_size(@pieces) <= pieces.total_size(earlier.pieces) + more_bytes
}

pub spec fn is_due(byte: EditionByte, now: Moment) -> Bool {
  byte.withheld_until is some(until) and until <= now
}

// The bytes that are due get the addresses from `first` on, in order, and no other byte changes.
pub spec fn is_release(
  before: [EditionByte],
  after: [EditionByte],
  now: Moment,
  first: Int,
) -> Bool {
  after.size == before.size and every i, byte in before {
    address = first + before[..i].count(earlier => is_due(earlier, now))
    after[i]
      == if is_due(byte, now) {
        EditionByte { ..byte, withheld_until: none, address }
      } else {
        byte
      }
  }
}

// It has been approved, and what's due is yet to be published.
pub spec fn Document.is_staged_from(self, earlier: Document, now: Moment) -> Bool {
  is_staged(earlier.marked_draft(), @edition(), now)
    and reuses_addresses(earlier.edition(), @edition())
}

pub spec fn is_staged(draft: [DraftByte], edition: [EditionByte], now: Moment) -> Bool {
  edition.size == draft.size and every i, byte in edition {
    byte.upload == draft[i].upload
      and byte.offset == draft[i].offset
      and if draft[i].marked_until is some(time) and now < time {
        byte.withheld_until == time and byte.address is none
      } else {
        byte.address is not none or is_due(byte, now)
      }
  }
}

// Each published byte was there before, and none is repeated.
pub spec fn reuses_addresses(before: [EditionByte], after: [EditionByte]) -> Bool {
  (every byte in after { byte.address is none or before.has(byte) })
    and (has_distinct_addresses(after) or not has_distinct_addresses(before))
}

spec fn has_distinct_addresses(bytes: [EditionByte]) -> Bool {
  every j in 0..bytes.size {
    every i in 0..j {
      bytes[j].address is none or bytes[i].address != bytes[j].address
    }
  }
}

pub spec fn Document.is_stored_in(self, extents: [Extent]) -> Bool {
  extents.flat_map(pieces.places) == @draft().map(byte => (byte.upload, byte.offset))
}

pub spec fn Document.has_plan(self, plan: FilePlan) -> Bool {
  plan.path == @name.path
    and plan.steps.flat_map(shipping.slots) == layouts.layout(@edition())
    and shipping.is_fully_joined(plan.steps)
    and plan.digest == @public_digest()
}

pub spec fn Document.public_digest(self) -> Digest? {
  if @edition().any(byte => byte.address is none) { none } else { @digest }
}

pub spec fn Document.has_outline(self, outline: FileOutline) -> Bool {
  outline.path == @name.path
    and outline.hidden_until == @name.hidden_until
    and outline.sections.map(outlines.as_stretch) == @stretches()
}

pub spec fn Document.stretches(self) -> [outlines.Stretch] {
  if @name.hidden_until is none { outlines.stretches(@draft()) } else { outlines.holes(@draft()) }
}

pub spec fn Document.is_listed_as(self, file: ListedFile, now: Moment) -> Bool {
  file.path == @name.path
    and if file.extents is some(extents) {
      not @has_draft_secret(now) and @is_stored_in(extents)
    } else {
      @has_draft_secret(now)
    }
}

// Its name or a byte of its draft is withheld from the edition, or has a time that's yet to come.
pub spec fn Document.has_draft_secret(self, now: Moment) -> Bool {
  @has_hidden_or_withheld_name(now) or pieces.has_marked_or_withheld(@draft(), now)
}

// The same, counting the text that's been deleted.
pub spec fn Document.has_draft_or_deleted_secret_spec(self, now: Moment) -> Bool {
  @has_hidden_or_withheld_name(now) or any piece in @pieces {
    piece.status is :withheld(_) or not pieces.outlasts(now, piece.marked_until)
  }
}

spec fn Document.has_hidden_or_withheld_name(self, now: Moment) -> Bool {
  @name.status is :withheld(_) or not pieces.outlasts(now, @name.hidden_until)
}

pub proof fn Document.has_no_address_until_public(self) {
  claim @name.status is :published or layouts.addresses(@edition()) == []

  bytes_wait(@pieces, @name.status)
}

// ## Lemmas

pub proof fn reuses_joined(
  front: [EditionByte],
  new_front: [EditionByte],
  back: [EditionByte],
  new_back: [EditionByte],
) {
  require reuses_addresses(front, new_front), reuses_addresses(back, new_back)

  claim reuses_addresses(front + back, new_front + new_back)
}

pub proof fn delays_keep_addresses(before: [EditionByte], after: [Piece]) {
  require pieces.only_delays(before, edition_bytes(after))

  claim every byte in edition_bytes(after) { byte.address is none or before.has(byte) }
}

proof fn bytes_wait(list: [Piece], name: names.Visibility) {
  claim (every piece in list { waits_for(piece.status, name) })
    == every byte in edition_bytes(list) {
      name is :published
        or (name is :withheld(until)
          and byte.address is none
          and pieces.outlasts(byte.withheld_until, until))
    }

  if list.size > 0 { bytes_wait(list[..list.size - 1], name) }
}

proof fn all_released(before: [Piece], after: [Piece], now: Moment, first: Int) {
  require before.size == after.size
  require every i in 0..before.size { is_after_release(after[i], before[i], now) }
  require every i in 0..before.size {
    if before[i].is_due(now) {
      after[i].status is :published(address) and address == first + due_size(before[..i], now)
    }
  }

  claim edition_bytes(before).count(byte => is_due(byte, now)) == due_size(before, now)
  claim is_release(edition_bytes(before), edition_bytes(after), now, first)

  if before.size > 0 {
    spec last = before.size - 1
    all_released(before[..last], after[..last], now, first)
    spec next = first + due_size(before[..last], now)
    prove is_release(before[last].edition_bytes(), after[last].edition_bytes(), now, next)
    releases_joined(
      edition_bytes(before[..last]),
      edition_bytes(after[..last]),
      before[last].edition_bytes(),
      after[last].edition_bytes(),
      now,
      first,
    )
  }
}

proof fn due_bytes_published(before: [Piece], after: [Piece], now: Moment) {
  require before.size == after.size
  require every i in 0..before.size { is_after_release(after[i], before[i], now) }

  spec edition = edition_bytes(after)
  claim edition.size == edition_bytes(before).size and every i, byte in edition_bytes(before) {
    if is_due(byte, now) {
      edition[i].upload == byte.upload
        and edition[i].offset == byte.offset
        and edition[i].address is not none
    } else {
      edition[i] == byte
    }
  }

  if before.size > 0 {
    due_bytes_published(before[..before.size - 1], after[..after.size - 1], now)
  }
}

pub proof fn releases_joined(
  front: [EditionByte],
  new_front: [EditionByte],
  back: [EditionByte],
  new_back: [EditionByte],
  now: Moment,
  first: Int,
) {
  require is_release(front, new_front, now, first)
  require is_release(back, new_back, now, first + front.count(byte => is_due(byte, now)))

  claim is_release(front + back, new_front + new_back, now, first)
}

pub proof fn release_gives_new_addresses(
  before: [EditionByte],
  after: [EditionByte],
  now: Moment,
  first: Size,
) {
  require is_release(before, after, now, first)

  claim if has_unique_addresses(before, first) {
    has_unique_addresses(after, first + before.count(byte => is_due(byte, now)))
  }
}

spec fn approved(list: [Piece], now: Moment) -> [Piece] {
  list.filter(piece => not piece.is_deleted).map(piece => piece.approve(now))
}

proof fn last_approved(list: [Piece], now: Moment) {
  require list.size > 0

  spec last = list[list.size - 1]
  claim edition_bytes(approved(list, now))
    == edition_bytes(approved(list[..list.size - 1], now))
      + if last.is_deleted { [] } else { last.approve(now).edition_bytes() }

  prove approved(list, now)
    == approved(list[..list.size - 1], now) + if last.is_deleted { [] } else { [last.approve(now)] }
}

proof fn all_approved(list: [Piece], now: Moment) {
  spec draft = draft_bytes(list)
  spec edition = edition_bytes(approved(list, now))
  claim edition.size == draft.size
  claim every i, byte in edition {
    byte.upload == draft[i].upload
      and byte.offset == draft[i].offset
      and if byte.address is none {
        byte.withheld_until == (draft[i].marked_until else now)
      } else {
        byte.withheld_until is none and draft[i].marked_until is none
      }
  }

  if list.size > 0 {
    all_approved(list[..list.size - 1], now)
    last_approved(list, now)
  }
}

proof fn approval_keeps_addresses(list: [Piece], now: Moment) {
  claim reuses_addresses(edition_bytes(list), edition_bytes(approved(list, now)))

  if list.last() is some(last) {
    spec front = list[..list.size - 1]
    approval_keeps_addresses(front, now)
    last_approved(list, now)
  }
}
