// The lemmas for shipping.stet's proofs.
part of shipping

proof fn same_parcels(a: [Piece], b: [Piece]) {
  require a.size == b.size, every i in 0..a.size { parcel_of(a[i]) == parcel_of(b[i]) }

  claim a.filter_map(parcel_of) == b.filter_map(parcel_of)

  if a.size > 0 { same_parcels(a[..a.size - 1], b[..b.size - 1]) }
}

spec fn is_part_of(parcel: Parcel, piece: Piece) -> Bool {
  :published(address) = piece.status else return false
  skipped = parcel.address - address
  parcel.extent.upload == piece.extent.upload
    and parcel.extent.start == piece.extent.start + skipped
    and 0 <= skipped <= piece.extent.size - parcel.extent.size
}

proof fn part_is_in_edition(parcel: Parcel, pieces: [Piece]) {
  require parcel.extent.size > 0, any piece in pieces { is_part_of(parcel, piece) }

  claim is_in_edition(parcel, edition_bytes(pieces))

  spec (front, last) = (pieces[..pieces.size - 1], pieces[pieces.size - 1])
  if is_part_of(parcel, last) and last.status is :published(first) {
    prove every address in parcel.address..parcel.address + parcel.extent.size {
      edition_bytes(pieces).has(parcel.byte_at(address))
    } by {
      prove edition_bytes(pieces)[edition_bytes(front).size + address - first]
        == parcel.byte_at(address)
    }
  } else {
    part_is_in_edition(parcel, front)
  }
}

proof fn parts_are_in_edition(parcels: [Parcel], pieces: [Piece]) {
  require every parcel in parcels {
    parcel.extent.size > 0 and any piece in pieces { is_part_of(parcel, piece) }
  }

  claim every parcel in parcels { is_in_edition(parcel, edition_bytes(pieces)) } by {
    part_is_in_edition(parcel, pieces)
  }
}

proof fn parcels_cover_edition(pieces: [Piece]) {
  claim every byte in edition_bytes(pieces) {
    if byte.address is some(address) {
      any parcel in pieces.filter_map(parcel_of) { parcel.has(address) }
    }
  }

  if pieces.size > 0 { parcels_cover_edition(pieces[..pieces.size - 1]) }
}

proof fn parcels_are_apart(pieces: [Piece], limit: Int) {
  claim if has_unique_addresses(edition_bytes(pieces), limit) {
    are_apart(pieces.filter_map(parcel_of))
  }

  if pieces.size > 0 and has_unique_addresses(edition_bytes(pieces), limit) {
    spec front = pieces[..pieces.size - 1]
    parcels_are_apart(front, limit)
    if parcel_of(pieces[front.size]) is some(b) {
      // Two parcels that overlap would both have the later one's first address.
      prove every a in front.filter_map(parcel_of) {
        a.address + a.extent.size <= b.address or b.address + b.extent.size <= a.address
      } by {
        part_is_in_edition(a, front)
        spec address = max(a.address, b.address)
        prove edition_bytes(front).has(a.byte_at(address))
        prove edition_bytes(pieces)[edition_bytes(front).size + address - b.address].address
          == address
      }
    }
  }
}

proof fn step_added(front: [Int?], step: Step) {
  spec joined = join_holes(front)
  claim join_holes(front + slots(step))
    == if step is :hole and layouts.ends_in_hole(joined) { joined } else { joined + slots(step) }

  if step is not :hole { layouts.bytes_added(front, slots(step)) }
}

proof fn last_slot(steps: [Step]) {
  require is_fully_joined(steps)

  spec all = steps.flat_map(slots)
  claim match steps.last() {
    none => all.size == 0
    some(:hole) => layouts.ends_in_hole(all)
    some(:bytes(address, size)) => all.size > 0 and all[all.size - 1] == address + size - 1
  }
}

proof fn steps_have_layout(pieces: [Piece]) {
  claim join_holes(pieces.filter_map(step_of).flat_map(slots)) == layout(edition_bytes(pieces))

  if pieces.last() is some(last) {
    spec front = pieces[..pieces.size - 1]
    spec earlier = edition_bytes(front).map(byte => byte.address)
    spec added = last.edition_bytes().map(byte => byte.address)
    steps_have_layout(front)
    prove edition_bytes(pieces).map(byte => byte.address) == earlier + added
    if step_of(last) is some(step) {
      step_added(front.filter_map(step_of).flat_map(slots), step)
      if step is :hole {
        layouts.hole_added(earlier, added)
      } else {
        layouts.bytes_added(earlier, added)
      }
    }
  }
}

spec fn size_from(parcels: [Parcel], from: Int) -> Int {
  parcels.sum(parcel => (parcel.address + parcel.extent.size - from).clamp(0, parcel.extent.size))
}

proof fn sizes_count_bytes(pieces: [Piece], from: Int) {
  claim size_from(pieces.filter_map(parcel_of), from)
    == layouts.count_from(edition_bytes(pieces).map(byte => byte.address), from)

  if pieces.last() is some(last) {
    sizes_count_bytes(pieces[..pieces.size - 1], from)
    if last.status is :published(first) {
      run_counted(last.edition_bytes().map(byte => byte.address), first, from)
    }
  }
}

proof fn run_counted(run: [Int?], first: Int, from: Int) {
  require every i, slot in run { slot == first + i }

  claim layouts.count_from(run, from) == (first + run.size - from).clamp(0, run.size)

  if run.size > 0 { run_counted(run[..run.size - 1], first, from) }
}

// No step names this, but the prover needs it for secrecy.stet.
pub proof fn layout_decides_steps(a: [Step], b: [Step]) {
  require is_fully_joined(a), is_fully_joined(b), a.flat_map(slots) == b.flat_map(slots)

  about is_fully_joined(a), is_fully_joined(b)
  claim a == b

  if a.size > 0 {
    // The last steps are equally long, and so they're equal.
    last_step_is_longest(b, a)
    last_step_is_longest(a, b)
    layout_decides_steps(a[..a.size - 1], b[..b.size - 1])
  }
}

// Otherwise the step before it would run on into it.
proof fn last_step_is_longest(a: [Step], b: [Step]) {
  require a.size > 0, b.size > 0, is_fully_joined(a), a.flat_map(slots) == b.flat_map(slots)

  spec own = slots(a[a.size - 1])
  spec other = slots(b[b.size - 1])
  claim own.size >= other.size

  spec front = a[..a.size - 1].flat_map(slots)
  prove front + own == b[..b.size - 1].flat_map(slots) + other
  last_slot(a[..a.size - 1])
  if own.size < other.size {
    prove front[front.size - 1] == other[other.size - own.size - 1]
    prove own[0] == other[other.size - own.size]
  }
}

proof fn runs_have_no_holes(parcels: [Parcel]) {
  claim join_holes(parcels.map(run_of).flat_map(slots))
    == parcels.flat_map(addresses_in).map(address => some(address))

  if parcels.last() is some(last) {
    spec front = parcels[..parcels.size - 1]
    runs_have_no_holes(front)
    step_added(front.map(run_of).flat_map(slots), run_of(last))
  }
}

proof fn addresses_ascend(parcels: [Parcel]) {
  require are_apart(parcels),
    is_ascending(parcels),
    every parcel in parcels { parcel.extent.size > 0 }

  spec sent = parcels.flat_map(addresses_in)
  claim sent.strictly_sorted((a, b) => a < b)
  claim every address in sent {
    any parcel in parcels { parcel.has(address) }
  }

  claim every parcel in parcels {
    every address in parcel.address..parcel.address + parcel.extent.size { sent.has(address) }
  }

  if parcels.last() is some(last) {
    spec front = parcels[..parcels.size - 1]
    addresses_ascend(front)
    prove every address in last.address..last.address + last.extent.size { sent.has(address) } by {
      prove sent[front.flat_map(addresses_in).size + address - last.address] == address
    }
  }
}

proof fn parcels_fill_window(parcels: [Parcel], edition: [EditionByte], from: Int, size: Size) {
  require are_apart(parcels), is_ascending(parcels), fit_in(parcels, size)
  require every parcel in parcels { parcel.address >= from and is_in_edition(parcel, edition) }
  require every byte in edition {
    if byte.address is some(address) and address >= from and size > 0 {
      parcels.size > 0 and has_if_near(parcels, address, size)
    }
  }

  spec sent = parcels.flat_map(addresses_in)
  spec window = layouts.window(layout(edition), from, size)
  claim sent == window

  layouts.joining_keeps_addresses(edition.map(byte => byte.address), from)
  spec lacking = layout(edition).filter_map(slot => slot).filter(address => address >= from)
  prove every address in lacking {
    size == 0 or (parcels.size > 0 and has_if_near(parcels, address, size))
  }

  addresses_ascend(parcels)
  prove every address in sent { lacking.has(address) } by {
    if parcels.first_where(parcel => parcel.has(address)) is some(parcel) {
      prove edition.has(parcel.byte_at(address))
    }
  }

  if parcels.size > 0 {
    prove sent.has(parcels[0].address)
    prove layouts.lowest(lacking) == parcels[0].address
    prove every address in window { sent.has(address) }
    prove every address in sent { window.has(address) } by {
      spec first = parcels[0].address
      prove range_list(first, first + size)[address - first] == address
    }

    same_members_sorted(sent, window, (a, b) => a < b)
  }
}

proof fn order_keeps_parcels_apart(before: [Parcel], after: [Parcel]) {
  require is_permutation(before, after)

  claim if are_apart(before) { are_apart(after) }
}
