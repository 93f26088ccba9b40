// What offices are sent. It's all worked out from the published pieces and the order of the rest.
import ./pieces { Extent, Piece }

// One step of the assembly instructions.
pub type Step = bytes(address: Int, size: Int) | hole

// Neighbors are joined wherever they can be, so the steps don't show how the kit is cut into
// pieces. Otherwise a hole would give away how many markings and edits it has.
pub fn instructions(pieces: [Piece]) -> List<Step> {
  var steps = List<Step>()
  for piece in pieces {
    match piece.status {
      :unapproved => {}
      :withheld(_) => if steps.last() is not some(:hole) { steps.push(:hole) }
      :published(address) => {
        if steps.last() is some(:bytes(start, size)) and start + size == address {
          steps[steps.size - 1] = :bytes(start, size + piece.extent.size)
        } else {
          steps.push(:bytes(address, piece.extent.size))
        }
      }
    }
  }

  steps
}

// Some published bytes, and where they're stored.
pub data Parcel { address: Size, extent: Extent }

// Returns the published bytes that an office needs next, if it has those below `from`. They're in
// the order of their addresses, and there are none only if it needs nothing.
pub fn next_parcels(pieces: [Piece], from: Size, max_bytes: Size) -> List<Parcel> {
  first =
    pieces.filter_map(piece => parcel_of(piece, from, Size.largest())?.address).min() else return []
  pieces
    .filter_map(piece => parcel_of(piece, first, first + max_bytes))
    .sorted_by(parcel => parcel.address)
}

// How many published bytes an office lacks, if it has those below `from`.
pub fn missing_size(pieces: [Piece], from: Size) -> Int {
  pieces.sum(piece => parcel_of(piece, from, Size.largest())?.extent.size else 0)
}

// The part of a piece that's published at the addresses from `from` up to `to`.
fn parcel_of(piece: Piece, from: Size, to: Size) -> Parcel? {
  :published(address) = piece.status else return none
  (first, end) = (max(address, from), min(address + piece.extent.size, to))
  if first >= end { return none }

  start = piece.extent.start + (first - address)
  Parcel { address: first, extent: Extent { ..piece.extent, start, size: end - first } }
}
