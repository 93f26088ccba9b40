// What approvals and releases do to the edition, byte by byte. This is only for claims.
part of kit

pub spec fn Kit.draft(self) -> [DraftByte] { draft_bytes(@pieces) }

pub spec fn Kit.edition(self) -> [EditionByte] { edition_bytes(@pieces) }

// This is true of a new kit, and every change keeps it so. As a claim on the type, it would be
// tested for each pair of bytes whenever a kit is read from disk.
pub spec fn Kit.is_valid(self) -> Bool { has_unique_addresses(@edition(), @published_size) }

// An address that had been given out still has the same byte, or none.
pub spec fn Kit.keeps_addresses(self, earlier: Kit) -> Bool {
  @published_size >= earlier.published_size and every byte in @edition() {
    if byte.address is some(address) and address < earlier.published_size {
      earlier.edition().has(byte)
    }
  }
}

// Unless the revision goes up, offices have nothing new to fetch or to assemble.
pub spec fn Kit.announces_changes(self, earlier: Kit) -> Bool {
  @revision > earlier.revision
    or (@revision == earlier.revision
      and @digest == earlier.digest
      and @published_size == earlier.published_size
      and pieces.only_delays(earlier.edition(), @edition()))
}

// Only an approval changes the edition's bytes or its checksum, or brings a release forward.
pub spec fn Kit.keeps_embargoes(self, earlier: Kit, now: Moment) -> Bool {
  is_approval(earlier.draft(), @edition(), now)
    or (@digest == earlier.digest and releases_nothing_early(earlier.edition(), @edition(), now))
}

spec fn releases_nothing_early(before: [EditionByte], after: [EditionByte], now: Moment) -> Bool {
  after.size == before.size and every i, byte in after {
    byte.upload == before[i].upload
      and byte.offset == before[i].offset
      and if before[i].withheld_until is some(until) and now < until {
        byte.address == before[i].address and pieces.outlasts(byte.withheld_until, until)
      } else {
        true
      }
  }
}

// The edition is the draft's bytes. Those that are marked until after `now` are withheld until
// then, and the rest are published.
spec fn is_approval(draft: [DraftByte], edition: [EditionByte], now: Moment) -> Bool {
  edition.size == draft.size and every i, byte in edition {
    byte.upload == draft[i].upload
      and byte.offset == draft[i].offset
      and if draft[i].marked_until is some(time) and now < time {
        byte.withheld_until == time and byte.address is none
      } else {
        byte.address is not none
      }
  }
}

spec fn is_due(byte: EditionByte, now: Moment) -> Bool {
  byte.withheld_until is some(until) and until <= now
}

// The bytes that are due get the addresses from `first` on, in order, and no other byte changes.
spec fn is_release(before: [EditionByte], after: [EditionByte], now: Moment, first: Int) -> Bool {
  after.size == before.size and every i, byte in before {
    address = first + before[..i].count(earlier => is_due(earlier, now))
    after[i]
      == if is_due(byte, now) {
        EditionByte { ..byte, withheld_until: none, address }
      } else {
        byte
      }
  }
}

pub spec fn Kit.has_holes(self) -> Bool { @edition().any(byte => byte.address is none) }

pub spec fn Kit.approved_digest(self) -> Digest? { @digest }

pub proof fn Kit.digest_is_public_when_whole(self) {
  claim @public_digest() == if @has_holes() { none } else { @approved_digest() }
}

// ## Lemmas

proof fn delays_keep_addresses(before: [EditionByte], after: [Piece]) {
  require pieces.only_delays(before, edition_bytes(after))

  claim every byte in edition_bytes(after) { byte.address is none or before.has(byte) }
}

proof fn all_released(before: [Piece], after: [Piece], now: Moment, first: Int) {
  require before.size == after.size
  require every i in 0..before.size { is_after_release(after[i], before[i], now) }
  require every i in 0..before.size {
    if before[i].is_due(now) {
      after[i].status is :published(address) and address == first + due_size(before[..i], now)
    }
  }

  claim edition_bytes(before).count(byte => is_due(byte, now)) == due_size(before, now)
  claim is_release(edition_bytes(before), edition_bytes(after), now, first)

  if before.size > 0 {
    spec last = before.size - 1
    all_released(before[..last], after[..last], now, first)
    spec next = first + due_size(before[..last], now)
    prove is_release(before[last].edition_bytes(), after[last].edition_bytes(), now, next)
    releases_joined(
      edition_bytes(before[..last]),
      edition_bytes(after[..last]),
      before[last].edition_bytes(),
      after[last].edition_bytes(),
      now,
      first,
    )
  }
}

proof fn releases_joined(
  front: [EditionByte],
  new_front: [EditionByte],
  back: [EditionByte],
  new_back: [EditionByte],
  now: Moment,
  first: Int,
) {
  require is_release(front, new_front, now, first)
  require is_release(back, new_back, now, first + front.count(byte => is_due(byte, now)))

  claim is_release(front + back, new_front + new_back, now, first)
}

proof fn release_gives_new_addresses(
  before: [EditionByte],
  after: [EditionByte],
  now: Moment,
  first: Size,
) {
  require is_release(before, after, now, first)

  claim if has_unique_addresses(before, first) {
    has_unique_addresses(after, first + before.count(byte => is_due(byte, now)))
  }
}

spec fn approved(list: [Piece], now: Moment) -> [Piece] {
  list.filter(piece => not piece.is_deleted).map(piece => piece.approve(now))
}

proof fn last_approved(list: [Piece], now: Moment) {
  require list.size > 0

  spec last = list[list.size - 1]
  claim edition_bytes(approved(list, now))
    == edition_bytes(approved(list[..list.size - 1], now))
      + if last.is_deleted { [] } else { last.approve(now).edition_bytes() }

  prove approved(list, now)
    == approved(list[..list.size - 1], now) + if last.is_deleted { [] } else { [last.approve(now)] }
}

proof fn all_approved(list: [Piece], now: Moment) {
  spec draft = draft_bytes(list)
  spec edition = edition_bytes(approved(list, now))
  claim edition.size == draft.size
  claim every i, byte in edition {
    byte.upload == draft[i].upload
      and byte.offset == draft[i].offset
      and if byte.address is none {
        byte.withheld_until == (draft[i].marked_until else now)
      } else {
        byte.withheld_until is none and draft[i].marked_until is none
      }
  }

  if list.size > 0 {
    all_approved(list[..list.size - 1], now)
    last_approved(list, now)
  }
}

proof fn approval_keeps_addresses(list: [Piece], now: Moment, limit: Int) {
  spec edition = edition_bytes(approved(list, now))
  claim every byte in edition { byte.address is none or edition_bytes(list).has(byte) }
  claim if has_unique_addresses(edition_bytes(list), limit) { has_unique_addresses(edition, limit) }

  if list.size > 0 {
    approval_keeps_addresses(list[..list.size - 1], now, limit)
    last_approved(list, now)
  }
}
