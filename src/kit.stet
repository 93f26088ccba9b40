// One press kit, and the rules for changing it.
part publishing

import server/store
import ./outlines
import ./pieces {
  draft_bytes, DraftByte, edition_bytes, EditionByte, Extent, has_unique_addresses, Piece,
  Selection, tracked_bytes, TrackedByte,
}
import ./rejection { Rejection }
import ./shipping

// Both limits count deleted pieces.
pub const max_kit_bytes = 1 << 40
const max_pieces = 10_000

pub type Digest = [u8; 32]  // SHA-256

// The draft is the pieces that aren't deleted, and the approved edition is those that aren't
// unapproved. They share one list, so that a marking or a release reaches the same bytes in both.
pub type Kit {
  pub readonly version: Int = 0,          // This counts the editors' changes.
  pub readonly revision: Int = 0,         // This counts the changes that offices can see.
  pub readonly published_size: Size = 0,  // The address that the next published byte gets.
  pieces: List<Piece> = [],
  digest: Digest? = none,          // The approved edition's. Read it only through `public_digest`.
  latest_marking: Moment? = none,  // The latest time of any marking made since the last approval.
}
  // A deleted secret may have been moved anywhere, so any marking may be meant for it.
  claim pieces.holds_deleted(@pieces, @latest_marking)
  claim every pub method except [mark, approve] { @latest_marking == old @latest_marking }
  // A rejected request changes nothing.
  claim every pub method except [release] {
    if fails { identical(self, old self) }
  }
  // No address is used twice, either in one edition or from one to the next.
  claim every pub method {
    if (old self).is_valid() { @is_valid() }
  }
  claim every pub method { @keeps_addresses(old self) }
  claim every pub method { @announces_changes(old self) }
  // Apart from approvals and releases, all that can happen to the edition is a postponement.
  claim every pub method except [approve, release] {
    pieces.only_delays((old self).edition(), @edition())
  }
  // A deleted secret stays marked, for the sake of whatever is typed in its place.
  claim every pub method except [approve, release] {
    every time: Moment {
      @deleted_secret_size(time) >= (old self).deleted_secret_size(time)
    }
  }

pub Kit is store.Row {
  version = 2

  // Version 1 doesn't say when a marking was made. In a draft with edits, any of them may be new.
  fn upgrade(take old: KitV1) -> Kit {
    is_edited = old.pieces.any(piece => piece.is_deleted or piece.status is :unapproved)
    latest_marking = if is_edited {
      old.pieces.filter_map(piece => piece.held_until()).max()
    } else {
      none
    }

    Kit {
      version: old.version,
      revision: old.revision,
      published_size: old.published_size,
      pieces: pieces.hold_deleted(old.pieces, latest_marking),
      digest: old.digest,
      latest_marking,
    }
  }
}

type KitV1 {
  version: Int = 0,
  revision: Int = 0,
  published_size: Size = 0,
  pieces: List<Piece> = [],
  digest: Digest? = none,
}

pub KitV1 is store.Row

pub fn Kit.new() -> Kit {
  claim result.is_valid() and result.edition() == [] and result.revision == 0
  claim result.latest_marking is none

  Kit {}
}

// ## The draft

// The bytes of a draft from `from` up to but not including `to`. Offsets only mean something in the
// version that the editor was looking at.
pub data Span { version: Int, from: Size, to: Size }

// Replaces a span with an upload's bytes. Either may be empty. Bytes that are written in or beside
// a secret are probably part of it, so they get its marking.
pub fn Kit.replace(edit self, span: Span, added: Extent) {
  // Offices see nothing of an edit, and without a marking it delays nothing.
  claim pieces.only_delays(edition_bytes(old @pieces), edition_bytes(@pieces))
  claim if @latest_marking is none { edition_bytes(@pieces) == edition_bytes(old @pieces) }

  claim if succeeds {
    is_splice(draft_bytes(old @pieces), draft_bytes(@pieces), span, added)
  }

  claim if succeeds {
    is_tracked_edit(
      tracked_bytes(old @pieces),
      tracked_bytes(@pieces),
      span,
      added.size,
      draft_bytes(@pieces).get(span.from)?.marked_until,
      @latest_marking,
    )
  }

  claim if succeeds { (old self).has_span(span) and @version == old @version + 1 }
  claim if (old self).has_span(span) and (old self).has_room(3, added.size) { succeeds }

  selection = @select(span)
  deleted = selection.inside.map(piece => piece.delete())
  proof pieces.same_edition(selection.inside, deleted)
  proof pieces.all_deleted(deleted)
  proof pieces.tracked_deleted(selection.inside, deleted)
  var replacement = pieces.hold_deleted(deleted, @latest_marking)
  proof pieces.deleted_secrets_kept(tracked_bytes(deleted), tracked_bytes(replacement))
  marking = selection.nearby_marking()
  if added.size > 0 {
    replacement.push(Piece { extent: added, marked_until: marking })
  }

  prove draft_bytes(replacement) == pieces.extent_bytes(added, marking, :unapproved)
  @set_draft(selection.with_inside(replacement))
  proof delays_keep_addresses(edition_bytes(old @pieces), @pieces)
}

// The new bytes take the span's place, and the rest keep their markings. No byte in or beside the
// span is marked until later than the new ones are.
spec fn is_splice(before: [DraftByte], after: [DraftByte], span: Span, added: Extent) -> Bool {
  if not (span.from <= span.to <= before.size) { return false }
  marking = after.get(span.from)?.marked_until
  nearby = before[max(span.from - 1, 0)..min(span.to + 1, before.size)]
  after
      == before[..span.from] + pieces.extent_bytes(added, marking, :unapproved) + before[span.to..]
    and (added.size == 0 or pieces.outlasts_all(marking, nearby))
}

// Deleted bytes keep their place and their markings. So the new ones, whose marking is `marking`,
// are also withheld as long as any secret that an earlier edit deleted here.
spec fn is_tracked_edit(
  before: [TrackedByte],
  after: [TrackedByte],
  span: Span,
  size: Int,
  marking: Moment?,
  latest_marking: Moment?,
) -> Bool {
  (start, end) = (pieces.span_start(before, span.from), pieces.span_end(before, span.to))
  new = TrackedByte { is_deleted: false, marked_until: marking, in_edition: none }
  start <= end
    and after
      == before[..start]
        + before[start..end].map(byte => byte.deleted().held_if_deleted(latest_marking))
        + range_list(0, size).map(_ => new)
        + before[end..]
    and (size == 0
      or every byte in before[start..end] { pieces.outlasts(marking, byte.marked_until) })
}

pub fn Kit.mark(edit self, span: Span, release: Moment, now: Moment) {
  // In the edition, a marking can only delay a release.
  claim pieces.only_delays(edition_bytes(old @pieces), edition_bytes(@pieces))
  claim @keeps_embargoes(old self, now)

  // The harm: a secret that the editor can no longer see or mark comes out before this time.
  claim if succeeds { pieces.holds_deleted(@pieces, release) }
  claim if succeeds {
    @latest_marking == max((old @latest_marking) else release, release)
  }

  // Each byte of the span gets the later of its old time and this one, and no other byte changes.
  spec draft = draft_bytes(old @pieces)
  claim if succeeds {
    draft_bytes(@pieces)
      == draft[..span.from]
        + draft[span.from..span.to].map(byte => pieces.with_later(byte, release))
        + draft[span.to..]
  }

  claim if succeeds {
    is_tracked_marking(tracked_bytes(old @pieces), tracked_bytes(@pieces), span, release)
  }

  spec is_valid = (old self).has_span(span)
    and span.from < span.to
    and now < release
    and not pieces.has_public(draft[span.from..span.to])
  claim if succeeds { is_valid and @version == old @version + 1 }
  claim if is_valid and (old self).has_room(2, 0) { succeeds }

  proof pieces.withheld_or_published(@pieces)
  selection = @select(span)
  if span.from == span.to { fail Rejection.range }

  // A mistyped year would otherwise release the span as soon as it's approved.
  if release <= now { fail Rejection.past }
  proof pieces.any_public(selection.inside)
  if selection.inside.any(piece => not piece.is_deleted and piece.status is :published(_)) {
    fail Rejection.public
  }

  marked = selection.inside.map(piece => piece.mark(release))
  proof pieces.all_marked(selection.inside, marked, release)
  proof pieces.all_delayed(selection.inside, marked)
  proof pieces.tracked_marked(selection.inside, marked, release)
  @set_draft(pieces.hold_deleted(selection.with_inside(marked), release))
  @latest_marking = max(@latest_marking else release, release)
  proof delays_keep_addresses(edition_bytes(old @pieces), @pieces)
  proof pieces.deleted_secrets_kept(tracked_bytes(old @pieces), tracked_bytes(@pieces))
}

// A postponement reaches the approved edition at once. It marks the span and the deleted text that
// touches it, and holds back all other deleted text. Nothing else changes.
spec fn is_tracked_marking(
  before: [TrackedByte],
  after: [TrackedByte],
  span: Span,
  release: Moment,
) -> Bool {
  (start, end) = (pieces.span_start(before, span.from), pieces.span_end(before, span.to))
  if start >= end { return false }
  marked = before[..start] + before[start..end].map(byte => byte.marked(release)) + before[end..]
  after == marked.map(byte => byte.held_if_deleted(release))
}

// Takes every marking off a span's bytes. The approved edition keeps them until the next approval.
pub fn Kit.unmark(edit self, span: Span) {
  claim edition_bytes(@pieces) == edition_bytes(old @pieces)

  // Markings outside the span stay.
  spec draft = draft_bytes(old @pieces)
  claim if succeeds {
    draft_bytes(@pieces)
      == draft[..span.from]
        + draft[span.from..span.to].map(byte => DraftByte { ..byte, marked_until: none })
        + draft[span.to..]
  }

  claim if succeeds {
    is_tracked_unmarking(tracked_bytes(old @pieces), tracked_bytes(@pieces), span)
  }

  claim if succeeds { (old self).has_span(span) and @version == old @version + 1 }
  claim if (old self).has_span(span) and (old self).has_room(2, 0) { succeeds }

  selection = @select(span)
  unmarked = selection.inside.map(piece => piece.unmark())
  proof pieces.all_unmarked(selection.inside, unmarked)
  proof pieces.tracked_unmarked(selection.inside, unmarked)
  proof pieces.same_edition(selection.inside, unmarked)
  @set_draft(selection.with_inside(unmarked))
  proof pieces.deleted_secrets_kept(tracked_bytes(old @pieces), tracked_bytes(@pieces))
}

// A deleted secret keeps its marking, even inside the span.
spec fn is_tracked_unmarking(before: [TrackedByte], after: [TrackedByte], span: Span) -> Bool {
  (start, end) = (pieces.span_start(before, span.from), pieces.span_end(before, span.to))
  start <= end
    and after == before[..start] + before[start..end].map(byte => byte.unmarked()) + before[end..]
}

spec fn Kit.deleted_secret_size(self, time: Moment) -> Int {
  pieces.deleted_secret_size(tracked_bytes(@pieces), time)
}

spec fn Kit.has_span(self, span: Span) -> Bool {
  span.version == @version and span.from <= span.to <= draft_bytes(@pieces).size
}

// These are the limits that README.md promises, so they don't come from the code's constants.
spec fn Kit.has_room(self, more_pieces: Int, more_bytes: Int) -> Bool {
  @pieces.size + more_pieces <= 10_000 and pieces.total_size(@pieces) + more_bytes <= 1 << 40
}

pub fn Kit.check_version(self, version: Int) {
  if version != @version { fail Rejection.stale }
}

fn Kit.select(self, span: Span) -> Selection {
  @check_version(span.version)
  if not (span.from <= span.to <= pieces.draft_size(@pieces)) { fail Rejection.range }
  pieces.select(@pieces, span.from, span.to)
}

fn Kit.set_draft(edit self, take changed: List<Piece>) {
  proved require pieces.holds_deleted(changed, @latest_marking)

  if changed.size > max_pieces or changed.sum(piece => piece.extent.size) > max_kit_bytes {
    fail Rejection.full
  }

  @pieces = changed
  @version += 1
}

pub fn Kit.outline(self) -> List<outlines.Section> { outlines.outline(@pieces) }

// Where the draft's bytes are stored, in order.
pub fn Kit.draft_extents(self) -> List<Extent> {
  claim result.flat_map(pieces.places) == @draft().map(byte => (byte.upload, byte.offset))

  proof pieces.extents_hold_draft(@pieces)
  @pieces.filter(piece => not piece.is_deleted).map(piece => piece.extent)
}

// ## The approved edition

// Makes the draft the approved edition. `digest` has to be that of this version's bytes.
pub fn Kit.approve(edit self, version: Int, digest: Digest, now: Moment) {
  claim succeeds == (version == old @version)
  claim if succeeds {
    @digest == digest and @revision == old @revision + 1 and @version == version + 1
  }

  claim if succeeds { is_approval(draft_bytes(old @pieces), @edition(), now) }
  claim if succeeds { @latest_marking is none }

  // The edition is the draft's pieces, in order, and each is withheld until its marked time.
  spec draft = (old @pieces).filter(piece => not piece.is_deleted)
  claim if succeeds { @pieces.size == draft.size }
  claim if succeeds {
    every i in 0..draft.size {
      @pieces[i].extent == draft[i].extent
        and not @pieces[i].is_deleted
        and if draft[i].marked_until is some(time) and now < time {
          @pieces[i].status == :withheld(time)
        } else {
          @pieces[i].status is :published(_)
        }
    }
  }

  @check_version(version)
  proof all_approved(@pieces, now)
  proof approval_keeps_addresses(@pieces, now, @published_size)
  @pieces = @pieces.filter(piece => not piece.is_deleted).map(piece => piece.approve(now))
  @digest = digest
  @latest_marking = none
  @version += 1
  @publish_due(now)
}

pub fn Kit.next_release(self) -> Moment? {
  claim every piece in @pieces {
    if piece.status is :withheld(until) { result is some(next) and next <= until }
  }

  claim if result is some(next) {
    any piece in @pieces { piece.status == :withheld(next) }
  }

  @pieces.filter_map(piece => if piece.status is :withheld(until) { until } else { none }).min()
}

pub fn Kit.release(edit self, now: Moment) {
  // A release publishes exactly the pieces whose time has come, and moves none.
  claim @pieces.size == old @pieces.size
  claim every i in 0..@pieces.size { is_after_release(@pieces[i], (old @pieces)[i], now) }

  // The harm: it never takes the marking off a piece, or publishes it, before the marked time.
  claim every i in 0..@pieces.size {
    if (old @pieces)[i].marked_until is some(time) and now < time {
      @pieces[i].marked_until == time and @pieces[i].status is not :published(_)
    }
  }

  // The revision goes up just when there's something to tell the offices.
  claim if any piece in old @pieces { piece.status is :withheld(until) and until <= now } {
    @revision == old @revision + 1
      and is_release((old self).edition(), @edition(), now, old @published_size)
  } else {
    identical(self, old self)
  }

  claim @digest == old @digest and @version == old @version
  claim @keeps_embargoes(old self, now)

  if @pieces.any(piece => piece.is_due(now)) { @publish_due(now) }
}

spec fn is_after_release(piece: Piece, before: Piece, now: Moment) -> Bool {
  if before.status is :withheld(until) and until <= now {
    piece.status is :published(_)
      and piece.extent == before.extent
      and piece.is_deleted == before.is_deleted
  } else {
    piece == before
  }
}

// This is the only way for bytes to become available to offices.
fn Kit.publish_due(edit self, now: Moment) {
  claim @pieces.size == old @pieces.size
  claim every i in 0..@pieces.size { is_after_release(@pieces[i], (old @pieces)[i], now) }

  // Addresses count only published bytes, so they say nothing of the holes between them.
  claim @published_size == old @published_size + due_size(old @pieces, now)
  claim every i in 0..@pieces.size {
    if (old @pieces)[i].is_due(now) {
      @pieces[i].status is :published(address)
        and address == old @published_size + due_size((old @pieces)[..i], now)
    }
  }

  claim is_release((old self).edition(), @edition(), now, old @published_size)
  claim if has_unique_addresses((old self).edition(), old @published_size) {
    has_unique_addresses(@edition(), @published_size)
  }

  claim @revision == old @revision + 1 and @digest == old @digest and @version == old @version

  spec before = self
  for edit piece in @pieces {
    if piece.is_due(now) {
      piece = piece.publish(@published_size)
      @published_size += piece.extent.size
    }
  }

  proof all_released(before.pieces, @pieces, now, before.published_size)
  proof release_gives_new_addresses(before.edition(), @edition(), now, before.published_size)
  @revision += 1
}

spec fn due_size(list: [Piece], now: Moment) -> Int {
  list.sum(piece => if piece.is_due(now) { piece.extent.size } else { 0 })
}

// ## What offices see

pub fn Kit.check_approved(self) {
  if @revision == 0 { fail Rejection.missing }
}

pub fn Kit.check_address(self, address: Size) {
  @check_approved()
  if address > @published_size { fail Rejection.ahead }
}

// The edition's checksum is a secret while it has holes, since it would confirm a guess at them.
pub fn Kit.public_digest(self) -> Digest? {
  claim if result is not none {
    every piece in @pieces { piece.status is not :withheld(_) }
  }

  claim if every piece in @pieces { piece.status is not :withheld(_) } { result == @digest }

  if @pieces.any(piece => piece.status is :withheld(_)) { none } else { @digest }
}

// Accepts the checksum of what an office has assembled, if it's the approved edition's.
pub fn Kit.check_assembled(self, revision: Int, digest: Digest) {
  spec is_whole = every piece in @pieces { piece.status is not :withheld(_) }
  claim succeeds == (revision == @revision and revision != 0 and is_whole and @digest == digest)

  // While there are holes, the answer says nothing about the checksum.
  claim if not is_whole and revision == @revision and revision != 0 { fails :withheld }

  @check_approved()
  if revision != @revision { fail Rejection.stale }
  expected = @public_digest() else fail Rejection.withheld
  if digest != expected { fail Rejection.mismatch }
}

pub fn Kit.instructions(self) -> List<shipping.Step> { shipping.instructions(@pieces) }

pub fn Kit.next_parcels(self, from: Size, max_bytes: Size) -> List<shipping.Parcel> {
  shipping.next_parcels(@pieces, from, max_bytes)
}

// The bytes that a revision has from the address `from` up to but not including `to`.
pub data Addresses { revision: Int, from: Size, to: Size }

// Returns the first of those bytes, or nothing if there are none.
pub fn Kit.parcels_in(self, range: Addresses, max_bytes: Size) -> List<shipping.Parcel> {
  // They're all published, and are given their own addresses.
  claim every parcel in result { shipping.is_in_edition(parcel, @edition()) }

  first = @next_parcels(range.from, 1).first() else return []
  if first.address >= range.to { return [] }
  @next_parcels(range.from, min(max_bytes, range.to - first.address))
}

pub fn Kit.check_addresses(self, range: Addresses) {
  @check_address(range.to)
  if range.revision != @revision { fail Rejection.stale }
}

pub fn Kit.missing_size(self, from: Size) -> Int { shipping.missing_size(@pieces, from) }

// ## Storage

pub fn Kit.uploads(self) -> Set<pieces.UploadId> {
  Set.of(@pieces.map(piece => piece.extent.upload))
}
