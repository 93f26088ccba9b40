// What changes, approvals and releases do to a document, byte by byte. This is only for claims.
part of documents

pub spec fn Document.draft(self) -> [DraftByte] { draft_bytes(@pieces) }

pub spec fn Document.edition(self) -> [EditionByte] { edition_bytes(@pieces) }

// Between approvals and releases, all that can happen to the edition is a postponement. And a
// deleted secret stays marked, for the sake of whatever is typed in its place.
pub spec fn Document.is_redraft_of(self, earlier: Document) -> Bool {
  pieces.only_delays(earlier.edition(), @edition()) and every time: Moment {
    @deleted_secret_size(time) >= earlier.deleted_secret_size(time)
  }
}

pub spec fn Document.deleted_secret_size(self, time: Moment) -> Int {
  pieces.deleted_secret_size(tracked_bytes(@pieces), time)
}

pub spec fn Document.grows_by_at_most(
  self,
  earlier: Document,
  more_pieces: Int,
  more_bytes: Int,
) -> Bool {
  @pieces.size <= earlier.pieces.size + more_pieces
    and pieces.total_size(@pieces) <= pieces.total_size(earlier.pieces) + more_bytes
}

pub spec fn is_due(byte: EditionByte, now: Moment) -> Bool {
  byte.withheld_until is some(until) and until <= now
}

// The bytes that are due get the addresses from `first` on, in order, and no other byte changes.
pub spec fn is_release(
  before: [EditionByte],
  after: [EditionByte],
  now: Moment,
  first: Int,
) -> Bool {
  after.size == before.size and every i, byte in before {
    address = first + before[..i].count(earlier => is_due(earlier, now))
    after[i]
      == if is_due(byte, now) {
        EditionByte { ..byte, withheld_until: none, address }
      } else {
        byte
      }
  }
}

// ## Lemmas

pub proof fn all_released(before: [Piece], after: [Piece], now: Moment, first: Int) {
  require before.size == after.size
  require every i in 0..before.size { is_after_release(after[i], before[i], now) }
  require every i in 0..before.size {
    if before[i].is_due(now) {
      after[i].status is :published(address) and address == first + due_size(before[..i], now)
    }
  }

  claim edition_bytes(before).count(byte => is_due(byte, now)) == due_size(before, now)
  claim is_release(edition_bytes(before), edition_bytes(after), now, first)

  if before.size > 0 {
    spec last = before.size - 1
    all_released(before[..last], after[..last], now, first)
    spec next = first + due_size(before[..last], now)
    prove is_release(before[last].edition_bytes(), after[last].edition_bytes(), now, next)
    releases_joined(
      edition_bytes(before[..last]),
      edition_bytes(after[..last]),
      before[last].edition_bytes(),
      after[last].edition_bytes(),
      now,
      first,
    )
  }
}

pub proof fn releases_joined(
  front: [EditionByte],
  new_front: [EditionByte],
  back: [EditionByte],
  new_back: [EditionByte],
  now: Moment,
  first: Int,
) {
  require is_release(front, new_front, now, first)
  require is_release(back, new_back, now, first + front.count(byte => is_due(byte, now)))

  claim is_release(front + back, new_front + new_back, now, first)
}

pub proof fn release_gives_new_addresses(
  before: [EditionByte],
  after: [EditionByte],
  now: Moment,
  first: Size,
) {
  require is_release(before, after, now, first)

  claim if has_unique_addresses(before, first) {
    has_unique_addresses(after, first + before.count(byte => is_due(byte, now)))
  }
}

spec fn approved(list: [Piece], now: Moment) -> [Piece] {
  list.filter(piece => not piece.is_deleted).map(piece => piece.approve(now))
}

proof fn last_approved(list: [Piece], now: Moment) {
  require list.size > 0

  spec last = list[list.size - 1]
  claim edition_bytes(approved(list, now))
    == edition_bytes(approved(list[..list.size - 1], now))
      + if last.is_deleted { [] } else { last.approve(now).edition_bytes() }

  prove approved(list, now)
    == approved(list[..list.size - 1], now) + if last.is_deleted { [] } else { [last.approve(now)] }
}

pub proof fn all_approved(list: [Piece], now: Moment) {
  spec draft = draft_bytes(list)
  spec edition = edition_bytes(approved(list, now))
  claim edition.size == draft.size
  claim every i, byte in edition {
    byte.upload == draft[i].upload
      and byte.offset == draft[i].offset
      and if byte.address is none {
        byte.withheld_until == (draft[i].marked_until else now)
      } else {
        byte.withheld_until is none and draft[i].marked_until is none
      }
  }

  if list.size > 0 {
    all_approved(list[..list.size - 1], now)
    last_approved(list, now)
  }
}

pub proof fn approval_keeps_addresses(list: [Piece], now: Moment, limit: Int) {
  spec edition = edition_bytes(approved(list, now))
  claim every byte in edition { byte.address is none or edition_bytes(list).has(byte) }
  claim if has_unique_addresses(edition_bytes(list), limit) { has_unique_addresses(edition, limit) }

  if list.size > 0 {
    approval_keeps_addresses(list[..list.size - 1], now, limit)
    last_approved(list, now)
  }
}
