// What approvals and releases do to the edition, byte by byte. This is only for claims.
part of kit

pub spec fn Kit.draft(self) -> [DraftByte] { draft_of(@documents) }

spec fn draft_of(list: [Document]) -> [DraftByte] {
  in_draft(list).flat_map(document => document.marked_draft())
}

spec fn in_draft(list: [Document]) -> [Document] {
  list.filter(document => not document.name.is_removed)
}

pub spec fn Kit.drafted(self) -> [Document] { in_draft(@documents) }

pub spec fn Kit.public_documents(self) -> [Document] { public_of(@documents) }

spec fn public_of(list: [Document]) -> [Document] {
  list.filter(document => document.name.status is :published)
}

pub spec fn Kit.entries(self) -> [Entry] { entries_of(@documents) }

spec fn entries_of(list: [Document]) -> [Entry] { list.flat_map(document => document.entries()) }

spec fn pieces_of(list: [Document]) -> [Piece] { list.flat_map(document => document.pieces) }

// What `Document.is_redraft_of` says of one document.
spec fn is_redraft(before: [Document], after: [Document]) -> Bool {
  pieces.only_delays(edition_of(before), edition_of(after))
    and only_delays_files(entries_of(before), entries_of(after))
    and every time: Moment {
      deleted_secret_size(after, time) >= deleted_secret_size(before, time)
    }
}

spec fn deleted_secret_size(list: [Document], time: Moment) -> Int {
  list.sum(document => document.deleted_secret_size(time))
}

pub spec fn Kit.edition(self) -> [EditionByte] { edition_of(@documents) }

spec fn edition_of(list: [Document]) -> [EditionByte] {
  list.flat_map(document => document.edition())
}

// This is true of a new kit, and every change keeps it so. As a claim on the type, it would be
// tested for each pair of bytes whenever a kit is read from disk.
pub spec fn Kit.is_valid(self) -> Bool { has_unique_addresses(@edition(), @published_size) }

// An address that had been given out still has the same byte, or none.
pub spec fn Kit.keeps_addresses(self, earlier: Kit) -> Bool {
  @published_size >= earlier.published_size and every byte in @edition() {
    if byte.address is some(address) and address < earlier.published_size {
      earlier.edition().has(byte)
    }
  }
}

// Unless the revision goes up, offices have nothing new to fetch or to assemble.
pub spec fn Kit.announces_changes(self, earlier: Kit) -> Bool {
  @revision > earlier.revision
    or (@revision == earlier.revision
      and @digest == earlier.digest
      and @published_size == earlier.published_size
      and pieces.only_delays(earlier.edition(), @edition())
      and only_delays_files(earlier.entries(), @entries()))
}

// Only an approval changes the edition's files, bytes or checksums, or brings a release forward.
pub spec fn Kit.keeps_embargoes(self, earlier: Kit, now: Moment) -> Bool {
  (is_approval(earlier.draft(), @edition(), now)
      and are_approved(in_draft(earlier.documents), @documents, now))
    or (@digest == earlier.digest
      and releases_nothing_early(earlier.edition(), @edition(), now)
      and releases_no_file_early(earlier.entries(), @entries(), now))
}

spec fn are_approved(draft: [Document], edition: [Document], now: Moment) -> Bool {
  edition.size == draft.size
    and every i in 0..draft.size { edition[i].is_approval_of(draft[i], now) }
}

spec fn are_released(before: [Document], after: [Document], now: Moment) -> Bool {
  after.size == before.size and every i in 0..before.size { after[i].is_release_of(before[i], now) }
}

spec fn releases_no_file_early(before: [Entry], after: [Entry], now: Moment) -> Bool {
  after.size == before.size and every i, file in after {
    file == Entry { ..before[i], withheld_until: file.withheld_until }
      and (pieces.outlasts(now, before[i].withheld_until)
        or pieces.outlasts(file.withheld_until, before[i].withheld_until))
  }
}

spec fn releases_nothing_early(before: [EditionByte], after: [EditionByte], now: Moment) -> Bool {
  after.size == before.size and every i, byte in after {
    byte.upload == before[i].upload
      and byte.offset == before[i].offset
      and if before[i].withheld_until is some(until) and now < until {
        byte.address == before[i].address and pieces.outlasts(byte.withheld_until, until)
      } else {
        true
      }
  }
}

// The edition is the draft's bytes. Those that are marked until after `now` are withheld until
// then, and the rest are published.
pub spec fn is_approval(draft: [DraftByte], edition: [EditionByte], now: Moment) -> Bool {
  edition.size == draft.size and every i, byte in edition {
    byte.upload == draft[i].upload
      and byte.offset == draft[i].offset
      and if draft[i].marked_until is some(time) and now < time {
        byte.withheld_until == time and byte.address is none
      } else {
        byte.address is not none
      }
  }
}

pub spec fn Kit.has_holes(self) -> Bool { @edition().any(byte => byte.address is none) }

pub spec fn Kit.approved_digest(self) -> Digest? { @digest }

// The approved edition has a hole or a hidden file. Markings that aren't approved don't count.
pub spec fn Kit.has_edition_secret(self) -> Bool {
  @has_holes() or any document in @documents { document.name.status is :withheld(_) }
}

pub proof fn Kit.digest_is_public_when_whole(self) {
  claim @public_digest() == if @has_edition_secret() { none } else { @approved_digest() }

  holes_are_pieces(@documents)
}

// Every published byte is in a file whose name is public.
pub proof fn Kit.addresses_are_public(self) {
  claim layouts.addresses(@edition())
    == @public_documents().flat_map(document => layouts.addresses(document.edition()))

  only_public_have_addresses(@documents)
}

pub proof fn Kit.edition_has_documents(self) {
  claim every document in @public_documents() {
    every byte in document.edition() { @edition().has(byte) }
  }
}

// ## Lemmas

proof fn only_public_have_addresses(list: [Document]) {
  claim layouts.addresses(edition_of(list))
    == public_of(list).flat_map(document => layouts.addresses(document.edition()))

  if list.last() is some(last) {
    only_public_have_addresses(list[..list.size - 1])
    last.has_no_address_until_public()
  }
}

proof fn holes_are_pieces(list: [Document]) {
  claim edition_of(list).any(byte => byte.address is none) == any document in list {
    any piece in document.pieces { piece.status is :withheld(_) }
  }

  if list.last() is some(last) {
    holes_are_pieces(list[..list.size - 1])
    pieces.any_withheld(last.pieces)
  }
}

proof fn pieces_make_edition(list: [Document]) {
  claim edition_bytes(pieces_of(list)) == edition_of(list)

  if list.last() is some(last) {
    pieces_make_edition(list[..list.size - 1])
    pieces.joined(pieces_of(list[..list.size - 1]), last.pieces)
  }
}

proof fn all_redrafted(before: [Document], after: [Document]) {
  require before.size == after.size,
    every i in 0..before.size { after[i] == before[i] or after[i].is_redraft_of(before[i]) }

  claim is_redraft(before, after)

  if before.size > 0 {
    all_redrafted(before[..before.size - 1], after[..after.size - 1])
  }
}

proof fn redraft_keeps_embargoes(before: [Document], after: [Document], now: Moment) {
  require is_redraft(before, after)

  claim releases_nothing_early(edition_of(before), edition_of(after), now)
  claim releases_no_file_early(entries_of(before), entries_of(after), now)
}

proof fn no_growth(before: [Document], after: [Document]) {
  require before.size == after.size,
    every i in 0..before.size { after[i].grows_by_at_most(before[i], 0, 0) }

  claim piece_total(after) <= piece_total(before) and byte_total(after) <= byte_total(before)

  if before.size > 0 {
    no_growth(before[..before.size - 1], after[..after.size - 1])
  }
}

proof fn all_staged(before: [Document], after: [Document], now: Moment) {
  require after.size == in_draft(before).size
  require every i in 0..after.size { after[i].is_staged_from(in_draft(before)[i], now) }

  claim documents.is_staged(draft_of(before), edition_of(after), now)
  claim documents.reuses_addresses(edition_of(before), edition_of(after))

  if before.last() is some(last) {
    spec front = before[..before.size - 1]
    if last.name.is_removed {
      all_staged(front, after, now)
    } else {
      spec new_front = after[..after.size - 1]
      all_staged(front, new_front, now)
      documents.reuses_joined(
        edition_of(front),
        edition_of(new_front),
        last.edition(),
        after[after.size - 1].edition(),
      )
    }
  }
}

proof fn files_released(before: [Document], after: [Document], now: Moment) {
  require are_released(before, after, now)
  require every i in 0..before.size { after[i].edition().size == before[i].edition().size }

  claim releases_no_file_early(entries_of(before), entries_of(after), now)

  if before.size > 0 {
    files_released(before[..before.size - 1], after[..after.size - 1], now)
  }
}

spec fn due_count(list: [Document], now: Moment) -> Int {
  edition_of(list).count(byte => documents.is_due(byte, now))
}

proof fn editions_released(before: [Document], after: [Document], now: Moment, first: Int) {
  require before.size == after.size
  require every i in 0..before.size {
    is_release(before[i].edition(), after[i].edition(), now, first + due_count(before[..i], now))
  }

  claim is_release(edition_of(before), edition_of(after), now, first)

  if before.size > 0 {
    spec last = before.size - 1
    editions_released(before[..last], after[..last], now, first)
    documents.releases_joined(
      edition_of(before[..last]),
      edition_of(after[..last]),
      before[last].edition(),
      after[last].edition(),
      now,
      first,
    )
  }
}
