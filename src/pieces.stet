// A kit is a list of pieces, each of which names some bytes of an upload. Editing it only cuts and
// adds pieces, so it costs the same however large the kit is.

pub type UploadId = distinct Int

// Some bytes of an upload.
pub data Extent { upload: UploadId, start: Size, size: Size }

// What offices may know of a piece. Only a published one has an address, which counts the bytes
// that its kit published before it. Offices know bytes by address alone, because an offset in the
// edition or in an upload would give away the lengths of the holes in front of it.
pub type Status = unapproved | withheld(until: Moment) | published(address: Size)

pub data Piece {
  extent: Extent,
  is_deleted: Bool = false,  // As with tracked changes, it stays in the list until that's approved.
  marked_until: Moment? = none,  // The latest release time of the draft's markings on it.
  status: Status = :unapproved,
}
  // A marked piece is never available to offices, and doesn't fall due before its marked time.
  where honors(status, marked_until)

fn honors(status: Status, marked_until: Moment?) -> Bool {
  marked = marked_until else return true
  match status {
    :unapproved => true
    :withheld(until) => until >= marked
    :published(_) => false
  }
}

pub fn Piece.draft_size(self) -> Size {
  if @is_deleted { 0 } else { @extent.size }
}

pub fn draft_size(pieces: [Piece]) -> Int { pieces.sum(piece => piece.draft_size()) }

// A marking also delays the approved edition's release of these bytes, with no need for an
// approval.
pub fn Piece.mark(self, release: Moment) -> Piece {
  marked_until = max(@marked_until else release, release)
  match @status {
    :unapproved => Piece { ..self, marked_until }
    :withheld(until) => Piece { ..self, marked_until, status: :withheld(max(until, release)) }
    :published(_) => self
  }
}

pub fn Piece.unmark(self) -> Piece { Piece { ..self, marked_until: none } }

pub fn Piece.delete(self) -> Piece { Piece { ..self, is_deleted: true } }

// A piece that has no marking falls due at once.
pub fn Piece.approve(self, now: Moment) -> Piece {
  if @status is :published(_) { return self }
  Piece { ..self, status: :withheld(@marked_until else now) }
}

pub fn Piece.is_due(self, now: Moment) -> Bool { @status is :withheld(until) and until <= now }

pub fn Piece.publish(self, address: Size) -> Piece {
  Piece { ..self, marked_until: none, status: :published(address) }
}

fn Piece.part(self, from: Size, to: Size) -> Piece {
  require from <= to <= @extent.size

  extent = Extent { ..@extent, start: @extent.start + from, size: to - from }
  status: Status = if @status is :published(address) { :published(address + from) } else { @status }
  Piece { ..self, extent, status }
}

// A list of pieces, cut at both ends of a range of the draft. `inside` also has the deleted pieces
// that touch the range.
pub data Selection { before: List<Piece>, inside: List<Piece>, after: List<Piece> }

pub fn select(pieces: [Piece], from: Size, to: Size) -> Selection {
  require from <= to <= draft_size(pieces)

  (front, after) = split(pieces, to, deleted_side: :left)
  (before, inside) = split(front, from, deleted_side: :right)
  Selection { before, inside, after }
}

// The latest release time that's marked in the range or on either side of it.
pub fn Selection.nearby_marking(self) -> Moment? {
  nearby = copy @before.last_items(1) + @inside + @after.first_items(1)
  nearby.filter_map(piece => piece.marked_until).max()
}

type Side = left | right

// Cuts the list at an offset in the draft. Deleted pieces at that offset go to `deleted_side`.
fn split(pieces: [Piece], at: Size, deleted_side: Side = :left) -> (List<Piece>, List<Piece>) {
  var remaining = at
  for index, piece in pieces {
    if remaining == 0 and (not piece.is_deleted or deleted_side is :right) {
      return (copy pieces[..index], copy pieces[index..])
    }

    size = piece.draft_size()
    if remaining < size {
      var left = copy pieces[..index], right: List<Piece> = [piece.part(remaining, size)]
      left.push(piece.part(0, remaining))
      right.extend(pieces[index + 1..])
      return (left, right)
    }

    remaining -= size
  }

  (copy pieces, [])
}
