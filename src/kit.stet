// One press kit, and the rules for changing it.
import server/store
import ./outlines
import ./pieces { Extent, Piece, Selection }
import ./rejection { Rejection }

// Both limits count deleted pieces.
pub const max_kit_bytes = 1 << 40
const max_pieces = 10_000

pub type Kit {
  pub readonly version: Int = 0,  // This counts the editors' changes.
  pieces: List<Piece> = [],
}

pub Kit is store.Row

pub fn Kit.new() -> Kit { Kit {} }

// ## The draft

// The bytes of a draft from `from` up to but not including `to`. Offsets only mean something in the
// version that the editor was looking at.
pub data Span { version: Int, from: Size, to: Size }

// Replaces a span with an upload's bytes. Either may be empty. Bytes that are written in or beside
// a secret are probably part of it, so they get its marking.
pub fn Kit.replace(edit self, span: Span, added: Extent) {
  selection = @select(span)
  var replacement = selection.inside.map(piece => piece.delete())
  if added.size > 0 {
    replacement.push(Piece { extent: added, marked_until: selection.nearby_marking() })
  }

  @set_draft(selection.before + replacement + selection.after)
}

pub fn Kit.mark(edit self, span: Span, release: Moment, now: Moment) {
  Selection { before, inside, after } = @select(span)
  if span.from == span.to { fail Rejection.range }

  // A mistyped year would otherwise release the span as soon as it's approved.
  if release <= now { fail Rejection.past }
  @set_draft(before + inside.map(piece => piece.mark(release)) + after)
}

// Takes every marking off a span's bytes.
pub fn Kit.unmark(edit self, span: Span) {
  Selection { before, inside, after } = @select(span)
  @set_draft(before + inside.map(piece => piece.unmark()) + after)
}

fn Kit.select(self, span: Span) -> Selection {
  if span.version != @version { fail Rejection.stale }
  if not (span.from <= span.to <= pieces.draft_size(@pieces)) { fail Rejection.range }
  pieces.select(@pieces, span.from, span.to)
}

fn Kit.set_draft(edit self, take changed: List<Piece>) {
  if changed.size > max_pieces or changed.sum(piece => piece.extent.size) > max_kit_bytes {
    fail Rejection.full
  }

  @pieces = changed
  @version += 1
}

pub fn Kit.outline(self) -> List<outlines.Section> { outlines.outline(@pieces) }

// Where the draft's bytes are stored, in order.
pub fn Kit.draft_extents(self) -> List<Extent> {
  @pieces.filter(piece => not piece.is_deleted).map(piece => piece.extent)
}

pub fn Kit.uploads(self) -> Set<pieces.UploadId> {
  Set.of(@pieces.map(piece => piece.extent.upload))
}
