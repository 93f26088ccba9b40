// The lemmas for shipping.stet's proofs.
part of shipping

spec fn same_addresses(a: [Parcel], b: [Parcel]) -> Bool {
  a.size == b.size and every i in 0..a.size {
    a[i].address == b[i].address and a[i].extent.size == b[i].extent.size
  }
}

proof fn same_view(a: [Piece], b: [Piece]) {
  require differ_only_in_secrets(a, b)

  claim same_addresses(a.filter_map(parcel_of), b.filter_map(parcel_of))
  claim a.filter_map(step_of) == b.filter_map(step_of)

  if a.size > 0 { same_view(a[..a.size - 1], b[..b.size - 1]) }
}

proof fn same_parcels(a: [Piece], b: [Piece]) {
  require a.size == b.size, every i in 0..a.size { parcel_of(a[i]) == parcel_of(b[i]) }

  claim a.filter_map(parcel_of) == b.filter_map(parcel_of)

  if a.size > 0 { same_parcels(a[..a.size - 1], b[..b.size - 1]) }
}

proof fn steps_name_pieces(pieces: [Piece]) {
  claim pieces.filter_map(step_of).flat_map(step_addresses) == pieces.flat_map(piece_addresses)

  if pieces.size > 0 { steps_name_pieces(pieces[..pieces.size - 1]) }
}

proof fn part_is_in_edition(parcel: Parcel, pieces: [Piece]) {
  require parcel.extent.size > 0, any piece in pieces { is_part_of(parcel, piece) }

  claim is_in_edition(parcel, edition_bytes(pieces))

  spec (front, last) = (pieces[..pieces.size - 1], pieces[pieces.size - 1])
  if is_part_of(parcel, last) and last.status is :published(first) {
    prove every address in parcel.address..parcel.address + parcel.extent.size {
      edition_bytes(pieces).has(parcel.byte_at(address))
    } by {
      prove edition_bytes(pieces)[edition_bytes(front).size + address - first]
        == parcel.byte_at(address)
    }
  } else {
    part_is_in_edition(parcel, front)
  }
}

proof fn parcels_cover_edition(pieces: [Piece]) {
  claim every byte in edition_bytes(pieces) {
    if byte.address is some(address) {
      any parcel in pieces.filter_map(parcel_of) { parcel.has(address) }
    }
  }

  if pieces.size > 0 { parcels_cover_edition(pieces[..pieces.size - 1]) }
}

proof fn parcels_are_apart(pieces: [Piece], limit: Int) {
  claim if has_unique_addresses(edition_bytes(pieces), limit) {
    are_apart(pieces.filter_map(parcel_of))
  }

  if pieces.size > 0 and has_unique_addresses(edition_bytes(pieces), limit) {
    spec front = pieces[..pieces.size - 1]
    parcels_are_apart(front, limit)
    if parcel_of(pieces[front.size]) is some(b) {
      // Two parcels that overlap would both have the later one's first address.
      prove every a in front.filter_map(parcel_of) {
        a.address + a.extent.size <= b.address or b.address + b.extent.size <= a.address
      } by {
        part_is_in_edition(a, front)
        spec address = max(a.address, b.address)
        prove edition_bytes(front).has(a.byte_at(address))
        prove edition_bytes(pieces)[edition_bytes(front).size + address - b.address].address
          == address
      }
    }
  }
}
