// A kit is a list of pieces, each of which names some bytes of an upload. Editing it only cuts and
// adds pieces, so it costs the same however large the kit is.

part piece_bytes, tracked_bytes

pub type UploadId = distinct Int

// Some bytes of an upload.
pub data Extent { upload: UploadId, start: Size, size: Size }

// What offices may know of a piece. Only a published one has an address, which counts the bytes
// that its kit published before it. Offices know bytes by address alone, because an offset in the
// edition or in an upload would give away the lengths of the holes in front of it.
pub type Status = unapproved | withheld(until: Moment) | published(address: Size)

// A new field has to fit in `Kit.room_to_postpone`.
pub data Piece {
  extent: Extent,
  is_deleted: Bool = false,  // As with tracked changes, it stays in the list until that's approved.
  marked_until: Moment? = none,  // The latest release time of the draft's markings on it.
  status: Status = :unapproved,
} where extent.size > 0 and honors(status, marked_until)

// A marked piece is never available to offices, and doesn't fall due before its marked time.
fn honors(status: Status, marked_until: Moment?) -> Bool {
  marked = marked_until else return true
  match status {
    :unapproved => true
    :withheld(until) => until >= marked
    :published(_) => false
  }
}

pub fn Piece.draft_size(self) -> Size {
  if @is_deleted { 0 } else { @extent.size }
}

pub fn draft_size(pieces: [Piece]) -> Int {
  claim result == draft_bytes(pieces).size

  pieces.sum(piece => piece.draft_size())
}

// A marking also delays the approved edition's release of these bytes, with no need for an
// approval.
pub fn Piece.mark(self, release: Moment) -> Piece {
  marked_until = max(@marked_until else release, release)
  match @status {
    :unapproved => Piece { ..self, marked_until }
    :withheld(until) => Piece { ..self, marked_until, status: :withheld(max(until, release)) }
    :published(_) => self
  }
}

// Delays the approved edition's release of this piece, if it's withheld, and doesn't mark it.
pub fn Piece.postpone(self, time: Moment?) -> Piece {
  if @status is :withheld(until) and time is some(release) {
    Piece { ..self, status: :withheld(max(until, release)) }
  } else {
    self
  }
}

// A deleted secret's marking stays as it is, since that passes to whatever is typed in its place.
fn Piece.postpone_if_deleted(self, time: Moment?) -> Piece {
  if @is_deleted { @postpone(time) } else { self }
}

pub fn Piece.unmark(self) -> Piece {
  if @is_deleted { self } else { Piece { ..self, marked_until: none } }
}

pub fn Piece.delete(self) -> Piece { Piece { ..self, is_deleted: true } }

// A piece that has no marking falls due at once.
pub fn Piece.approve(self, now: Moment) -> Piece {
  if @status is :published(_) { return self }
  Piece { ..self, status: :withheld(@marked_until else now) }
}

// The latest time that it has, in the draft or the edition.
pub fn Piece.latest_time(self) -> Moment? {
  if @status is :withheld(until) { until } else { @marked_until }
}

// A marking that was never approved just runs out. An approved one lasts until its release is
// saved.
pub fn Piece.is_marked_or_withheld(self, now: Moment) -> Bool {
  @status is :withheld(_) or (@marked_until is some(time) and now < time)
}

pub fn Piece.is_due(self, now: Moment) -> Bool { @status is :withheld(until) and until <= now }

pub fn Piece.publish(self, address: Size) -> Piece {
  Piece { ..self, marked_until: none, status: :published(address) }
}

fn Piece.part(self, from: Size, to: Size) -> Piece {
  require from < to <= @extent.size

  claim @is_deleted or result.draft_bytes() == @draft_bytes()[from..to]
  claim if @status is :unapproved {
    result.status is :unapproved
  } else {
    result.edition_bytes() == @edition_bytes()[from..to]
  }

  claim result.tracked_bytes() == @tracked_bytes()[from..to]

  extent = Extent { ..@extent, start: @extent.start + from, size: to - from }
  status: Status = if @status is :published(address) { :published(address + from) } else { @status }
  Piece { ..self, extent, status }
}

// Undoes the cuts that no longer separate anything.
pub fn join(pieces: [Piece]) -> List<Piece> {
  claim draft_bytes(result) == draft_bytes(pieces)
  claim edition_bytes(result) == edition_bytes(pieces)
  claim has_edits(pieces) or not has_edits(result)

  var kept = List<Piece>()
  for index, piece in pieces {
    invariant edition_bytes(kept) == edition_bytes(pieces[..index])

    if kept.last() is some(last) and last.runs_into(piece) {
      kept[kept.size - 1] = last.join(piece)
    } else {
      kept.push(piece)
    }
  }

  kept
}

// Whether cutting one piece could have given these two.
fn Piece.runs_into(self, next: Piece) -> Bool {
  next.extent.upload == @extent.upload
    and next.extent.start == @extent.start + @extent.size
    and next.is_deleted == @is_deleted
    and next.marked_until == @marked_until
    and if @status is :published(address) {
      next.status is :published(next_address) and next_address == address + @extent.size
    } else {
      next.status == @status
    }
}

fn Piece.join(self, next: Piece) -> Piece {
  proved require @runs_into(next)

  claim result.draft_bytes() == @draft_bytes() + next.draft_bytes()
  claim result.edition_bytes() == @edition_bytes() + next.edition_bytes()

  Piece { ..self, extent: Extent { ..@extent, size: @extent.size + next.extent.size } }
}

// A list of pieces, cut at both ends of a range of the draft. `inside` also has the deleted pieces
// that touch the range.
pub data Selection { before: List<Piece>, inside: List<Piece>, after: List<Piece> }

pub fn select(pieces: [Piece], from: Size, to: Size) -> Selection {
  proved require from <= to <= draft_bytes(pieces).size

  claim not ends_deleted(result.before) and not starts_deleted(result.after)
  claim draft_bytes(result.before) == draft_bytes(pieces)[..from]
  claim draft_bytes(result.inside) == draft_bytes(pieces)[from..to]
  claim draft_bytes(result.after) == draft_bytes(pieces)[to..]
  claim edition_bytes(result.before) + edition_bytes(result.inside) + edition_bytes(result.after)
    == edition_bytes(pieces)
  claim result.before.size + result.inside.size + result.after.size <= pieces.size + 2
  claim total_size(result.before) + total_size(result.inside) + total_size(result.after)
    == total_size(pieces)
  claim every time: Moment? {
    if has_postponed_deleted(pieces, time) {
      has_postponed_deleted(result.before, time)
        and has_postponed_deleted(result.inside, time)
        and has_postponed_deleted(result.after, time)
    }
  }

  spec tracked = tracked_bytes(pieces)
  claim tracked_bytes(result.before) + tracked_bytes(result.inside) + tracked_bytes(result.after)
    == tracked
  claim span_start(tracked, from) == tracked_bytes(result.before).size
  claim span_end(tracked, to) == tracked.size - tracked_bytes(result.after).size

  (front, after) = split(pieces, to, deleted_side: :left)
  (before, inside) = split(front, from, deleted_side: :right)
  proof {
    tracks_draft_and_edition(before)
    tracks_draft_and_edition(front)
    first_tracked(after)
    span_starts_after(tracked_bytes(before), tracked_bytes(inside) + tracked_bytes(after))
    span_ends_before(tracked_bytes(front), tracked_bytes(after))
  }

  Selection { before, inside, after }
}

pub fn Selection.with_inside(self, inside: List<Piece>) -> List<Piece> {
  claim draft_bytes(result) == draft_bytes(@before) + draft_bytes(inside) + draft_bytes(@after)
  claim edition_bytes(result)
    == edition_bytes(@before) + edition_bytes(inside) + edition_bytes(@after)
  claim tracked_bytes(result)
    == tracked_bytes(@before) + tracked_bytes(inside) + tracked_bytes(@after)
  claim result.size == @before.size + inside.size + @after.size
  claim total_size(result) == total_size(@before) + total_size(inside) + total_size(@after)
  claim every time: Moment? {
    if has_postponed_deleted(@before, time)
        and has_postponed_deleted(inside, time)
        and has_postponed_deleted(@after, time) {
      has_postponed_deleted(result, time)
    }
  }

  proof joined(@before, inside)
  proof joined(@before + inside, @after)
  proof tracked_joined(@before + inside, @after)
  @before + inside + @after
}

// The latest release time that's marked in the range or on either side of it.
pub fn Selection.nearby_marking(self) -> Moment? {
  proved require not ends_deleted(@before) and not starts_deleted(@after)

  claim outlasts_all(result, draft_bytes(@inside))
  claim every byte in tracked_bytes(@inside) { outlasts(result, byte.marked_until) }
  claim outlasts(result, draft_bytes(@before).last()?.marked_until)
  claim outlasts(result, draft_bytes(@after).first()?.marked_until)

  nearby = copy @before.last_items(1) + @inside + @after.first_items(1)
  latest = nearby.filter_map(piece => piece.marked_until).max()
  proof all_outlasted(latest, @inside)
  proof tracked_outlasted(latest, @inside)
  prove outlasts(latest, draft_bytes(@after).first()?.marked_until) by {
    if @after.size > 0 { around(@after, 0) }
  }

  latest
}

pub fn postpone_deleted(pieces: [Piece], time: Moment?) -> List<Piece> {
  claim tracked_bytes(result) == tracked_bytes(pieces).map(byte => byte.postponed_if_deleted(time))
  claim has_postponed_deleted(result, time)
  claim if time is none { result == pieces }
  claim result.size == pieces.size and total_size(result) == total_size(pieces)
  claim draft_bytes(result) == draft_bytes(pieces)
  claim only_delays(edition_bytes(pieces), edition_bytes(result))

  postponed = pieces.map(piece => piece.postpone_if_deleted(time))
  proof tracked_held(pieces, postponed, time)
  proof all_delayed(pieces, postponed)
  postponed
}

pub fn postpone(pieces: [Piece], time: Moment?) -> List<Piece> {
  claim result.size == pieces.size
    and every i in 0..pieces.size { result[i] == pieces[i].postpone(time) }
  claim total_size(result) == total_size(pieces) and draft_bytes(result) == draft_bytes(pieces)
  claim edition_bytes(result) == edition_bytes(pieces).map(byte => byte.postponed(time))
  claim tracked_bytes(result) == tracked_bytes(pieces).map(byte => byte.postponed(time))
  claim only_delays(edition_bytes(pieces), edition_bytes(result))

  postponed = pieces.map(piece => piece.postpone(time))
  proof all_postponed(pieces, postponed, time)
  postponed
}

// Whether no deleted secret falls due before that time.
pub fn has_postponed_deleted(pieces: [Piece], time: Moment?) -> Bool {
  release = time else return true
  not pieces.any(piece => piece.is_deleted and piece.status is :withheld(until) and until < release)
}

type Side = left | right

// Cuts the list at an offset in the draft. Deleted pieces at that offset go to `deleted_side`.
fn split(pieces: [Piece], at: Size, deleted_side: Side = :left) -> (List<Piece>, List<Piece>) {
  proved require at <= draft_bytes(pieces).size

  claim if deleted_side is :left {
    not starts_deleted(result.1)
  } else {
    not ends_deleted(result.0)
  }

  claim draft_bytes(result.0).size == at
  claim draft_bytes(result.0) + draft_bytes(result.1) == draft_bytes(pieces)
  claim edition_bytes(result.0) + edition_bytes(result.1) == edition_bytes(pieces)
  claim tracked_bytes(result.0) + tracked_bytes(result.1) == tracked_bytes(pieces)
  claim result.0.size + result.1.size <= pieces.size + 1
  claim total_size(result.0) + total_size(result.1) == total_size(pieces)
  claim every time: Moment? {
    if has_postponed_deleted(pieces, time) {
      has_postponed_deleted(result.0, time) and has_postponed_deleted(result.1, time)
    }
  }

  var remaining = at
  for index, piece in pieces {
    invariant deleted_side is :left or remaining > 0 or not ends_deleted(pieces[..index])
    invariant remaining == at - draft_bytes(pieces[..index]).size

    proof around(pieces, index)
    proof tracked_joined(pieces[..index], pieces[index..])

    if remaining == 0 and (not piece.is_deleted or deleted_side is :right) {
      return (copy pieces[..index], copy pieces[index..])
    }

    size = piece.draft_size()
    if remaining < size {
      (head, tail) = (piece.part(0, remaining), piece.part(remaining, size))

      // Cutting a piece loses no byte.
      prove head.draft_bytes() + tail.draft_bytes() == piece.draft_bytes()
      proof tracked_cut(pieces, index, head, tail)
      proof single(tail)
      proof joined([tail], pieces[index + 1..])
      return (copy pieces[..index] + [head], [tail] + copy pieces[index + 1..])
    }

    remaining -= size
  }

  (copy pieces, [])
}
