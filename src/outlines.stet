// How a draft looks to its editors: how long each open part is, and when each hole is released.
import ./pieces { Piece }

pub type Section = open(size: Int) | hole(release: Moment)

pub fn outline(pieces: [Piece]) -> List<Section> {
  var sections = List<Section>()
  for piece in pieces {
    if piece.is_deleted { continue }
    if piece.marked_until is some(release) {
      if sections.last() != Section.hole(release) { sections.push(:hole(release)) }
    } else if sections.last() is some(:open(size)) {
      sections[sections.size - 1] = :open(size + piece.extent.size)
    } else {
      sections.push(:open(piece.extent.size))
    }
  }

  sections
}
