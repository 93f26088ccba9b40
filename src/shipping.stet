// What offices are sent. It's all worked out from the published pieces and the order of the rest.
part shipping_lemmas

import ./layouts { join_holes, layout }
import ./pieces { edition_bytes, EditionByte, Extent, has_unique_addresses, Piece }

// One step of the assembly instructions.
pub type Step = bytes(address: Size, size: Size) | hole

pub fn instructions(pieces: [Piece]) -> List<Step> {
  // The steps name exactly the published bytes, in the edition's order, and a hole stands just
  // where it has a run of withheld ones.
  claim result.flat_map(slots) == layout(edition_bytes(pieces))
  claim is_fully_joined(result)

  proof steps_have_layout(pieces)
  join_neighbors(pieces.filter_map(step_of))
}

fn step_of(piece: Piece) -> Step? {
  match piece.status {
    :unapproved => none
    :withheld(_) => :hole
    :published(address) => :bytes(address, piece.extent.size)
  }
}

// Joined steps don't show how the kit is cut into pieces. Otherwise a hole would give away how many
// markings and edits it has.
fn join_neighbors(steps: [Step]) -> List<Step> {
  proved require every step in steps { step is not :bytes(_, 0) }

  claim result.flat_map(slots) == join_holes(steps.flat_map(slots))
  claim is_fully_joined(result)

  var joined = List<Step>()
  for index, step in steps {
    invariant joined.flat_map(slots) == join_holes(steps[..index].flat_map(slots))
    invariant is_fully_joined(joined)

    proof step_added(steps[..index].flat_map(slots), step)
    proof last_slot(joined)
    match (joined.last(), step) {
      (some(:hole), :hole) => {}
      (some(:bytes(start, size)), :bytes(address, more)) if start + size == address =>
        joined[joined.size - 1] = :bytes(start, size + more)
      else => joined.push(step)
    }
  }

  joined
}

// What a step stands for in a layout.
pub spec fn slots(step: Step) -> [Int?] {
  :bytes(address, size) = step else return [none]
  range_list(address, address + size).map(each => some(each))
}

// No step is empty, and no two could be one. A layout can be written like that in only one way.
pub spec fn is_fully_joined(steps: [Step]) -> Bool {
  every i, step in steps {
    step is not :bytes(_, 0) and (i == 0 or not runs_on(steps[i - 1], step))
  }
}

spec fn runs_on(first: Step, second: Step) -> Bool {
  match first {
    :hole => second is :hole
    :bytes(start, size) => second is :bytes(address, _) and address == start + size
  }
}

// Some published bytes, and where they're stored.
pub data Parcel { address: Size, extent: Extent }

pub fn Parcel.end(self) -> Int { @address + @extent.size }

pub spec fn Parcel.has(self, address: Int) -> Bool { @address <= address < @address + @extent.size }

pub spec fn Parcel.byte_at(self, address: Int) -> EditionByte {
  offset = @extent.start + address - @address
  EditionByte { upload: @extent.upload, offset, withheld_until: none, address }
}

// The part that has the addresses from `from` up to `to`.
fn Parcel.clip(self, from: Size, to: Int) -> Parcel? {
  (first, end) = (max(@address, from), min(@end(), to))
  if first >= end { return none }

  start = @extent.start + (first - @address)
  Parcel { address: first, extent: Extent { ..@extent, start, size: end - first } }
}

fn parcel_of(piece: Piece) -> Parcel? {
  :published(address) = piece.status else return none
  Parcel { address, extent: piece.extent }
}

// Returns the published bytes that an office needs next, if it has those below `from`. They're in
// the order of their addresses, and there are none only if it needs nothing.
pub fn next_parcels(pieces: [Piece], from: Size, max_bytes: Size) -> List<Parcel> {
  // Every byte that's sent is published, and is sent under its own address.
  spec edition = edition_bytes(pieces)
  claim every parcel in result { is_in_edition(parcel, edition) }

  // Nothing is sent that the office has.
  claim every parcel in result { parcel.address >= from }

  // The download doesn't end while the office lacks a published byte, or take it past one.
  claim every byte in edition {
    if byte.address is some(address) and address >= from and max_bytes > 0 {
      never_skips(result, address)
    }
  }

  // No byte is sent twice.
  claim if has_unique_addresses(edition, Size.largest()) {
    are_apart(result) and is_ascending(result)
  }

  // Which addresses are sent together depends only on the layout.
  claim if has_unique_addresses(edition, Size.largest()) {
    result.flat_map(addresses_in) == layouts.window(layout(edition), from, max_bytes)
  }

  parcels = next_window(pieces.filter_map(parcel_of), from, max_bytes)
  proof parts_are_in_edition(parcels, pieces)
  proof parcels_cover_edition(pieces)
  proof parcels_are_apart(pieces, Size.largest())
  proof if has_unique_addresses(edition, Size.largest()) {
    parcels_fill_window(parcels, edition, from, max_bytes)
  }

  parcels
}

pub spec fn is_in_edition(parcel: Parcel, edition: [EditionByte]) -> Bool {
  parcel.extent.size > 0 and every address in parcel.address..parcel.address + parcel.extent.size {
    edition.has(parcel.byte_at(address))
  }
}

// The download goes on, and each parcel that ends after this address comes with it or after it.
pub spec fn never_skips(parcels: [Parcel], address: Int) -> Bool {
  parcels.size > 0 and every last, parcel in parcels {
    if address < parcel.address + parcel.extent.size {
      any i in 0..=last { parcels[i].has(address) }
    }
  }
}

spec fn are_apart(parcels: [Parcel]) -> Bool {
  every j, b in parcels {
    every i, a in parcels {
      i == j or a.address + a.extent.size <= b.address or b.address + b.extent.size <= a.address
    }
  }
}

spec fn has_if_near(parcels: [Parcel], address: Int, size: Int) -> Bool {
  parcels.size == 0
    or address >= parcels[0].address + size
    or any parcel in parcels { parcel.has(address) }
}

spec fn fit_in(parcels: [Parcel], size: Int) -> Bool {
  every parcel in parcels {
    parcel.address + parcel.extent.size <= parcels[0].address + size
  }
}

spec fn is_ascending(parcels: [Parcel]) -> Bool {
  every j in 0..parcels.size {
    every i in 0..j { parcels[i].address <= parcels[j].address }
  }
}

fn next_window(parcels: [Parcel], from: Size, size: Size) -> List<Parcel> {
  proved require every parcel in parcels { parcel.extent.size > 0 }

  claim every parcel in result { parcel.extent.size > 0 }
  claim is_ascending(result) and fit_in(result, size)
  claim if are_apart(parcels) { are_apart(result) }
  claim every parcel in parcels {
    every address in max(from, parcel.address)..parcel.address + parcel.extent.size {
      size == 0 or never_skips(result, address)
    }
  }

  claim every parcel in parcels {
    every address in max(from, parcel.address)..parcel.address + parcel.extent.size {
      has_if_near(result, address, size)
    }
  }

  lacking = parcels.filter(parcel => parcel.end() > from)
  first = max(from, lacking.map(parcel => parcel.address).min() else return [])
  clipped = lacking.filter_map(parcel => parcel.clip(first, first + size))

  // Filtering, clipping and sorting each keep parcels apart.
  prove if are_apart(parcels) { are_apart(lacking) }
  prove if are_apart(lacking) { are_apart(clipped) }
  spec unsorted = clipped
  in_order = clipped.sorted_by(parcel => parcel.address)
  proof order_keeps_parcels_apart(unsorted, in_order)
  in_order
}

// Parcels whose addresses run on share a frame, so frames don't show where the pieces are cut.
pub fn runs(parcels: [Parcel]) -> List<Step> {
  proved require every parcel in parcels { parcel.extent.size > 0 }

  claim result.flat_map(slots) == parcels.flat_map(addresses_in).map(address => some(address))
  claim is_fully_joined(result)

  proof runs_have_no_holes(parcels)
  join_neighbors(parcels.map(run_of))
}

pub spec fn addresses_in(parcel: Parcel) -> [Int] {
  range_list(parcel.address, parcel.address + parcel.extent.size)
}

fn run_of(parcel: Parcel) -> Step { :bytes(parcel.address, parcel.extent.size) }

// How many published bytes an office lacks, if it has those below `from`.
pub fn missing_size(pieces: [Piece], from: Size) -> Int {
  claim result == layouts.count_from(layout(edition_bytes(pieces)), from)

  proof sizes_count_bytes(pieces, from)
  proof layouts.joining_keeps_addresses(edition_bytes(pieces).map(byte => byte.address), from)
  pieces.filter_map(parcel_of).sum(parcel => max(0, parcel.end() - max(parcel.address, from)))
}

// secrecy.stet proves more of a download's frames, but only for a kit whose addresses are unique.
// Nothing checks that of a data folder, and this holds without it.
pub proof fn parcels_ignore_withheld_pieces(a: [Piece], b: [Piece], from: Size, max_bytes: Size) {
  require a.size == b.size
  require every i in 0..a.size {
    (a[i].status is :withheld(_) and b[i].status is :withheld(_))
      or (a[i].status == b[i].status and a[i].extent == b[i].extent)
  }

  claim next_parcels(a, from, max_bytes) == next_parcels(b, from, max_bytes)

  same_parcels(a, b)
}
