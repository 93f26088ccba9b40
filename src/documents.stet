// One file of a kit, and the rules for changing it. An edit or a marking only sees this file's
// pieces, so it can't spread to a neighbor.
part document_bytes

import server/store
import ./digests { Digest }
import ./kit { Span }
import ./layouts
import ./names { Name }
import ./outlines
import ./paths { FilePath }
import ./pieces {
  draft_bytes, DraftByte, edition_bytes, EditionByte, Extent, has_unique_addresses, Piece,
  Selection, tracked_bytes, TrackedByte,
}
import ./rejection { Rejection }
import ./shipping

// The draft is the pieces that aren't deleted, and the approved edition is those that aren't
// unapproved. They share one list, so that a marking or a release reaches the same bytes in both.
pub type Document {
  pub readonly name: Name = names.plain,
  pub readonly pieces: List<Piece> = [],
  digest: Digest? = none,  // That of its approved bytes.
}
  claim every piece in @pieces { waits_for(piece.status, @name.status) }

// No byte of a file goes out before its name. So while the file is hidden, nothing in it falls due
// that could raise the revision or use up addresses.
fn waits_for(piece: pieces.Status, name: names.Visibility) -> Bool {
  match (piece, name) {
    (:unapproved, _) | (_, :published) => true
    (:withheld(until), :withheld(hidden_until)) => until >= hidden_until
    else => false
  }
}

// The store would give `name` the same hash as `pieces`.
pub Document is store.Row { name as "file_name" }

pub fn Document.new(path: FilePath) -> Document { Document { name: Name { path } } }

// The one document of a plain kit.
pub fn Document.plain(take list: List<Piece>) -> Document { Document { pieces: list } }

// ## The draft

// Replaces a span with an upload's bytes. Either may be empty. Bytes that are written in or beside
// a secret are probably part of it, so they get its marking.
pub fn Document.replace(self, span: Span, added: Extent, latest_marking: Moment?) -> Document {
  claim succeeds == @has_span(span)

  // Offices see nothing of an edit, and without a marking it delays nothing.
  claim if succeeds { result.is_redraft_of(self) and result.name == @name }
  claim if succeeds and latest_marking is none { result.edition() == @edition() }

  claim if succeeds { is_splice(@draft(), result.draft(), span, added) }
  claim if succeeds {
    is_tracked_edit(
      tracked_bytes(@pieces),
      tracked_bytes(result.pieces),
      span,
      added.size,
      result.draft().get(span.from)?.marked_until,
      latest_marking,
    )
  }

  claim if succeeds { result.grows_by_at_most(self, 3, added.size) }
  claim if succeeds and @has_postponed_deleted(latest_marking) {
    result.has_postponed_deleted(latest_marking)
  }

  selection = @select(span)
  deleted = selection.inside.map(piece => piece.delete())
  proof pieces.same_edition(selection.inside, deleted)
  proof pieces.all_deleted(deleted)
  proof pieces.tracked_deleted(selection.inside, deleted)
  var replacement = pieces.postpone_deleted(deleted, latest_marking)
  proof pieces.deleted_secrets_kept(tracked_bytes(deleted), tracked_bytes(replacement))
  marking = selection.nearby_marking()
  if added.size > 0 {
    replacement.push(Piece { extent: added, marked_until: marking })
  }

  prove draft_bytes(replacement) == pieces.extent_bytes(added, marking, :unapproved)
  @with_pieces(selection.with_inside(replacement))
}

// The new bytes take the span's place, and the rest keep their markings. No byte in or beside the
// span is marked until later than the new ones are.
spec fn is_splice(before: [DraftByte], after: [DraftByte], span: Span, added: Extent) -> Bool {
  if not (span.from <= span.to <= before.size) { return false }
  marking = after.get(span.from)?.marked_until
  nearby = before[max(span.from - 1, 0)..min(span.to + 1, before.size)]
  after
      == before[..span.from] + pieces.extent_bytes(added, marking, :unapproved) + before[span.to..]
    and (added.size == 0 or pieces.outlasts_all(marking, nearby))
}

// Deleted bytes keep their place and their markings. So the new ones, whose marking is `marking`,
// are also withheld as long as any secret that an earlier edit deleted here.
spec fn is_tracked_edit(
  before: [TrackedByte],
  after: [TrackedByte],
  span: Span,
  size: Int,
  marking: Moment?,
  latest_marking: Moment?,
) -> Bool {
  (start, end) = (pieces.span_start(before, span.from), pieces.span_end(before, span.to))
  new = TrackedByte { is_deleted: false, marked_until: marking, in_edition: none }
  start <= end
    and after
      == before[..start]
        + before[start..end].map(byte => byte.deleted().postponed_if_deleted(latest_marking))
        + range_list(0, size).map(_ => new)
        + before[end..]
    and (size == 0
      or every byte in before[start..end] { pieces.outlasts(marking, byte.marked_until) })
}

pub fn Document.mark(self, span: Span, release: Moment, now: Moment) -> Document {
  claim succeeds == @can_mark(span, release, now)

  // In the edition, a marking can only delay a release.
  claim if succeeds { result.is_redraft_of(self) and result.name == @name }

  // Each byte of the span gets the later of its old time and this one, and no other byte changes.
  spec draft = @draft()
  claim if succeeds {
    result.draft()
      == draft[..span.from]
        + draft[span.from..span.to].map(byte => pieces.with_later(byte, release))
        + draft[span.to..]
  }

  claim if succeeds {
    is_tracked_marking(tracked_bytes(@pieces), tracked_bytes(result.pieces), span, release)
  }

  claim if succeeds { result.grows_by_at_most(self, 2, 0) }
  claim if succeeds {
    every time: Moment? {
      if @has_postponed_deleted(time) { result.has_postponed_deleted(time) }
    }
  }

  selection = @select(span)
  if span.from == span.to { fail Rejection.range }

  // A mistyped year would otherwise release the span as soon as it's approved.
  if release <= now { fail Rejection.past }
  proof pieces.any_public(selection.inside)
  if selection.inside.any(piece => not piece.is_deleted and piece.status is :published(_)) {
    fail Rejection.public
  }

  marked = selection.inside.map(piece => piece.mark(release))
  proof pieces.all_marked(selection.inside, marked, release)
  proof pieces.all_delayed(selection.inside, marked)
  proof pieces.tracked_marked(selection.inside, marked, release)
  changed = selection.with_inside(marked)
  proof pieces.deleted_secrets_kept(tracked_bytes(@pieces), tracked_bytes(changed))
  @with_pieces(changed)
}

pub spec fn Document.can_mark(self, span: Span, release: Moment, now: Moment) -> Bool {
  @has_span(span)
    and span.from < span.to
    and now < release
    and not pieces.has_public(@draft()[span.from..span.to])
}

// A postponement reaches the approved edition at once. It marks the span and the deleted text that
// touches it. Nothing else changes.
spec fn is_tracked_marking(
  before: [TrackedByte],
  after: [TrackedByte],
  span: Span,
  release: Moment,
) -> Bool {
  (start, end) = (pieces.span_start(before, span.from), pieces.span_end(before, span.to))
  start < end
    and after
      == before[..start] + before[start..end].map(byte => byte.marked(release)) + before[end..]
}

// Takes every marking off a span's bytes. The approved edition keeps them until the next approval.
pub fn Document.unmark(self, span: Span) -> Document {
  claim succeeds == @has_span(span)
  claim if succeeds {
    result.is_redraft_of(self) and result.edition() == @edition()
  }

  // Markings outside the span stay.
  spec draft = @draft()
  claim if succeeds {
    result.draft()
      == draft[..span.from]
        + draft[span.from..span.to].map(byte => DraftByte { ..byte, marked_until: none })
        + draft[span.to..]
  }

  claim if succeeds {
    is_tracked_unmarking(tracked_bytes(@pieces), tracked_bytes(result.pieces), span)
  }

  claim if succeeds { result.grows_by_at_most(self, 2, 0) }
  claim if succeeds {
    every time: Moment? {
      if @has_postponed_deleted(time) { result.has_postponed_deleted(time) }
    }
  }

  selection = @select(span)
  unmarked = selection.inside.map(piece => piece.unmark())
  proof pieces.all_unmarked(selection.inside, unmarked)
  proof pieces.tracked_unmarked(selection.inside, unmarked)
  proof pieces.same_edition(selection.inside, unmarked)
  changed = selection.with_inside(unmarked)
  proof pieces.deleted_secrets_kept(tracked_bytes(@pieces), tracked_bytes(changed))
  @with_pieces(changed)
}

// A deleted secret keeps its marking, even inside the span.
spec fn is_tracked_unmarking(before: [TrackedByte], after: [TrackedByte], span: Span) -> Bool {
  (start, end) = (pieces.span_start(before, span.from), pieces.span_end(before, span.to))
  start <= end
    and after == before[..start] + before[start..end].map(byte => byte.unmarked()) + before[end..]
}

// Its text stays as deleted text, so whatever is typed after it's added again gets its markings.
pub fn Document.remove(self) -> Document {
  claim result.name.is_removed and result.draft() == []
  claim tracked_bytes(result.pieces) == tracked_bytes(@pieces).map(byte => byte.deleted())
  claim result.is_redraft_of(self) and result.grows_by_at_most(self, 0, 0)

  deleted = @pieces.map(piece => piece.delete())
  proof pieces.same_edition(@pieces, deleted)
  proof pieces.all_deleted(deleted)
  proof pieces.tracked_deleted(@pieces, deleted)
  Document { ..@with_pieces(deleted), name: @name.remove() }
}

pub fn Document.add_again(self) -> Document { Document { ..self, name: @name.add_again() } }

// Withholds the whole file. Its pieces aren't marked, so unhiding it leaves just their own
// markings.
pub fn Document.hide(self, release: Moment, now: Moment) -> Document {
  claim succeeds == (now < release and @name.status is not :published)
  claim if succeeds {
    result.name.hidden_until == max(@name.hidden_until else release, release)
  }

  // Neither the approved name nor the approved text comes out before this time.
  claim if succeeds {
    every time: Moment {
      if result.withholds_until(time) { time >= release }
    }
  }

  claim if succeeds { result.is_redraft_of(self) and result.draft() == @draft() }
  claim if succeeds { result.grows_by_at_most(self, 0, 0) }

  if release <= now { fail Rejection.past }
  if @name.status is :published { fail Rejection.public }
  Document { ..@postpone(release), name: @name.hide(release) }
}

// The approved edition hides the file until the next approval.
pub fn Document.unhide(self) -> Document {
  claim result.name == Name { ..@name, hidden_until: none } and result.pieces == @pieces

  Document { ..self, name: @name.unhide() }
}

// Delays the approved edition's release of all that it withholds of this file.
fn Document.postpone(self, time: Moment?) -> Document {
  claim result.name == @name.postpone(time) and result.draft() == @draft()
  claim tracked_bytes(result.pieces) == tracked_bytes(@pieces).map(byte => byte.postponed(time))
  claim result.is_redraft_of(self) and result.grows_by_at_most(self, 0, 0)

  postponed = pieces.postpone(@pieces, time)
  proof pieces.deleted_secrets_kept(tracked_bytes(@pieces), tracked_bytes(postponed))
  Document { ..self, name: @name.postpone(time), pieces: postponed }
}

// Delays the approved edition's release of the secrets that the draft has deleted.
pub fn Document.postpone_deleted(self, time: Moment?) -> Document {
  claim if @name.was_removed {
    result.name == @name.postpone(time)
      and tracked_bytes(result.pieces) == tracked_bytes(@pieces).map(byte => byte.postponed(time))
  } else {
    result.name == @name
      and tracked_bytes(result.pieces)
        == tracked_bytes(@pieces).map(byte => byte.postponed_if_deleted(time))
  }

  claim every other: Moment? {
    if @has_postponed_deleted(other) { result.has_postponed_deleted(other) }
  }

  claim result.has_postponed_deleted(time) and result.draft() == @draft()
  claim result.is_redraft_of(self) and result.grows_by_at_most(self, 0, 0)

  if @name.was_removed { return @postpone(time) }
  postponed = pieces.postpone_deleted(@pieces, time)
  proof pieces.deleted_secrets_kept(tracked_bytes(@pieces), tracked_bytes(postponed))
  @with_pieces(postponed)
}

// Whether no deleted secret falls due before that time.
pub fn Document.has_postponed_deleted(self, time: Moment?) -> Bool {
  release = time else return true
  pieces.has_postponed_deleted(@pieces, release)
    and not (@name.was_removed and @name.status is :withheld(until) and until < release)
}

pub spec fn Document.has_span(self, span: Span) -> Bool { span.from <= span.to <= @draft().size }

fn Document.select(self, span: Span) -> Selection {
  if not (span.from <= span.to <= pieces.draft_size(@pieces)) { fail Rejection.range }
  pieces.select(@pieces, span.from, span.to)
}

fn Document.with_pieces(self, take changed: List<Piece>) -> Document {
  proved require pieces.only_delays(@edition(), edition_bytes(changed))

  proof bytes_wait(@pieces, @name.status)
  proof bytes_wait(changed, @name.status)
  Document { ..self, pieces: changed }
}

pub data FileOutline { path: Text, hidden_until: Moment?, sections: List<outlines.Section> }

pub fn Document.outline(self) -> FileOutline {
  claim @has_outline(result)

  var sections = outlines.outline(@pieces)
  proof outlines.holes_kept(sections)
  if @name.hidden_until is not none { sections = sections.filter(section => section is :hole(_)) }
  FileOutline { path: @name.path, hidden_until: @name.hidden_until, sections }
}

// Where the draft's bytes are stored, in order.
pub fn Document.draft_extents(self) -> List<Extent> {
  claim @is_stored_in(result)

  proof pieces.extents_hold_draft(@pieces)
  @pieces.filter(piece => not piece.is_deleted).map(piece => piece.extent)
}

// A file in a listing. It has no extents if it has a secret, since its size would measure that, and
// its checksum would confirm a guess at it.
pub data ListedFile { path: Text, extents: List<Extent>? }

pub fn Document.listed(self, now: Moment) -> ListedFile {
  claim @is_listed_as(result, now)

  proof pieces.any_marked_or_withheld(@pieces, now)
  has_draft_secret = @name.is_hidden_or_withheld(now)
    or @pieces.any(piece => not piece.is_deleted and piece.is_marked_or_withheld(now))
  ListedFile { path: @name.path, extents: if has_draft_secret { none } else { @draft_extents() } }
}

pub fn Document.has_draft_or_deleted_secret(self, now: Moment) -> Bool {
  claim result == @has_draft_or_deleted_secret_spec(now)

  @name.is_hidden_or_withheld(now) or @pieces.any(piece => piece.is_marked_or_withheld(now))
}

// ## The approved edition

// Makes the draft the approved edition, in which whatever has no marking is due.
pub fn Document.approve(self, digest: Digest?, now: Moment) -> Document {
  claim result.is_staged_from(self, now) and result.digest == digest
  claim every released: Document {
    if released.is_release_of(result, now) { released.is_approval_of(self, now) }
  } by {
    if released.is_release_of(result, now) {
      due_bytes_published(result.pieces, released.pieces, now)
    }
  }

  kept = @pieces.filter(piece => not piece.is_deleted).map(piece => piece.approve(now))
  proof all_approved(@pieces, now)
  proof approval_keeps_addresses(@pieces, now)
  proof bytes_wait(@pieces, @name.status)
  postponed = pieces.postpone(kept, @name.hidden_until else now)
  proof delays_keep_addresses(edition_bytes(kept), postponed)
  Document { name: @name.approve(now), pieces: postponed, digest }
}

pub fn Document.join_pieces(self) -> Document {
  claim result.has_bytes_of(self)

  @with_pieces(pieces.join(@pieces))
}

// They differ only in how they're cut into pieces.
pub spec fn Document.has_bytes_of(self, other: Document) -> Bool {
  @name == other.name
    and @digest == other.digest
    and @draft() == other.draft()
    and @edition() == other.edition()
    and (pieces.has_edits(other.pieces) or not pieces.has_edits(@pieces))
}

// The edition is the draft's bytes, in order. Each is withheld until its marked time or the
// file's, whichever is later.
pub spec fn Document.is_approval_of(self, earlier: Document, now: Moment) -> Bool {
  @has_approved_name(earlier, now)
    and kit.is_approval(earlier.marked_draft(), @edition(), now)
    and not pieces.has_edits(@pieces)
}

pub spec fn Document.has_approved_name(self, earlier: Document, now: Moment) -> Bool {
  @name.path == earlier.name.path
    and not @name.was_removed
    and if earlier.name.hidden_until is some(time) and now < time {
      @name.status == :withheld(time) and @name.hidden_until == time
    } else {
      @name.status is :published
    }
}

pub fn Document.next_release(self) -> Moment? {
  claim every time: Moment {
    if @withholds_until(time) { result is some(next) and next <= time }
  }

  claim if result is some(next) { @withholds_until(next) }

  if @name.status is :withheld(until) { return until }
  @pieces.filter_map(piece => if piece.status is :withheld(until) { until } else { none }).min()
}

pub spec fn Document.withholds_until(self, time: Moment) -> Bool {
  @name.status == :withheld(time) or any piece in @pieces { piece.status == :withheld(time) }
}

pub fn Document.is_whole(self) -> Bool {
  @name.status is not :withheld(_) and not @pieces.any(piece => piece.status is :withheld(_))
}

// Publishes the name and the pieces whose time has come, at the addresses from `next_address` on.
pub fn Document.publish_due(edit self, now: Moment, edit next_address: Size) {
  claim @is_release_of(old self, now)

  // Addresses count only published bytes, so they say nothing of the holes between them.
  claim next_address == old next_address + due_size(old @pieces, now)
  claim every i in 0..@pieces.size {
    if (old @pieces)[i].is_due(now) {
      @pieces[i].status is :published(address)
        and address == old next_address + due_size((old @pieces)[..i], now)
    }
  }

  claim next_address == old next_address + (old self).edition().count(byte => is_due(byte, now))
  claim is_release((old self).edition(), @edition(), now, old next_address)

  spec (before, first) = (@pieces, next_address)
  if @name.is_due(now) { @name = @name.publish() }
  for edit piece in @pieces {
    if piece.is_due(now) {
      piece = piece.publish(next_address)
      next_address += piece.extent.size
    }
  }

  proof all_released(before, @pieces, now, first)
}

// A release publishes exactly the name and pieces whose time has come, and moves none.
pub spec fn Document.is_release_of(self, earlier: Document, now: Moment) -> Bool {
  @pieces.size == earlier.pieces.size
    and @digest == earlier.digest
    and @name
      == if earlier.name.status is :withheld(until) and until <= now {
        Name { ..earlier.name, hidden_until: none, status: :published }
      } else {
        earlier.name
      }
    and every i in 0..@pieces.size { is_after_release(@pieces[i], earlier.pieces[i], now) }
}

spec fn is_after_release(piece: Piece, before: Piece, now: Moment) -> Bool {
  if before.status is :withheld(until) and until <= now {
    piece.status is :published(_)
      and piece.extent == before.extent
      and piece.is_deleted == before.is_deleted
  } else {
    piece == before
  }
}

spec fn due_size(list: [Piece], now: Moment) -> Int {
  list.sum(piece => if piece.is_due(now) { piece.extent.size } else { 0 })
}

// ## What offices see

// A file's part of a plan. Its checksum is a secret while it has holes.
pub data FilePlan { path: Text, steps: List<shipping.Step>, digest: Digest? }

pub fn Document.plan(self) -> FilePlan? {
  claim if result is some(plan) {
    @name.status is :published and @has_plan(plan)
  } else {
    @name.status is not :published
  }

  if @name.status is not :published { return none }
  proof pieces.any_withheld(@pieces)
  FilePlan {
    path: @name.path,
    steps: shipping.instructions(@pieces),
    digest: if @is_whole() { @digest } else { none },
  }
}
