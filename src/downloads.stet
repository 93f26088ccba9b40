// Proves that an office that follows its instructions ends up with exactly the approved edition. It
// starts in step, stays so through every download and late edit, and then assembles the right
// bytes. An office is modeled by the parcels that it has received, in order.
import ./kit { Kit }
import ./layouts { join_holes, layout }
import ./pieces { EditionByte }
import ./shipping { Parcel }

// What the office gives in its next SYNC.
pub spec fn next_address(received: [Parcel]) -> Int {
  if received.last() is some(last) { last.address + last.extent.size } else { 0 }
}

pub spec fn stored_at(received: [Parcel], address: Int) -> EditionByte? {
  last = try received.last()
  if last.has(address) {
    last.byte_at(address)
  } else {
    stored_at(received[..received.size - 1], address)
  }
}

// The office has each of the edition's bytes whose address it has passed.
pub spec fn is_in_step(received: [Parcel], kit: Kit) -> Bool {
  next_address(received) <= kit.published_size and every byte in kit.edition() {
    if byte.address is some(address) and address < next_address(received) {
      stored_at(received, address) == byte
    }
  }
}

pub proof fn new_office_is_in_step(kit: Kit) {
  require kit.is_valid()

  claim is_in_step([], kit)
}

pub proof fn changes_keep_office_in_step(received: [Parcel], earlier: Kit, later: Kit) {
  require is_in_step(received, earlier), later.keeps_addresses(earlier)

  claim is_in_step(received, later)
}

// A download may be cut off after any of its parcels.
pub proof fn downloads_keep_office_in_step(
  received: [Parcel],
  kit: Kit,
  from: Size,
  max_bytes: Size,
  arrived: [Parcel],
) {
  require kit.is_valid(), is_in_step(received, kit), from == next_address(received)
  require arrived.is_prefix_of(kit.next_parcels(from, max_bytes))

  claim is_in_step(received + arrived, kit)

  if arrived.last() is some(last) {
    // The office's new address follows a published byte, so the kit has reached it.
    prove next_address(received + arrived) <= kit.published_size by {
      prove kit.edition().has(last.byte_at(last.address + last.extent.size - 1))
    }

    prove every byte in kit.edition() {
      if byte.address is some(address) and address < next_address(arrived) {
        stored_at(received + arrived, address) == byte
      }
    } by {
      if byte.address is some(address) {
        // Addresses are unique, so any parcel that has this one has this byte.
        prove every parcel in arrived {
          if parcel.has(address) { parcel.byte_at(address) == byte }
        }

        stores_arrivals(received, arrived, address, byte)
      }
    }
  }
}

spec fn assembled(received: [Parcel], slots: [Int?]) -> [EditionByte?] {
  slots.map(slot => if slot is some(address) { stored_at(received, address) } else { none })
}

spec fn without_secrets(edition: [EditionByte]) -> [EditionByte?] {
  join_holes(edition.map(byte => if byte.address is none { none } else { some(byte) }))
}

pub proof fn office_assembles_the_edition(
  received: [Parcel],
  kit: Kit,
  from: Size,
  max_bytes: Size,
) {
  require is_in_step(received, kit), from == next_address(received)
  require max_bytes > 0, kit.next_parcels(from, max_bytes).is_empty()

  claim if kit.instructions() returns steps {
    at_office = assembled(received, steps.flat_map(shipping.slots))
    at_office == without_secrets(kit.edition())
      and (kit.has_holes() or at_office == kit.edition().map(byte => some(byte)))
  }

  assembles_stored_bytes(received, kit.edition())
}

pub proof fn office_assembles_each_file(
  received: [Parcel],
  kit: Kit,
  from: Size,
  max_bytes: Size,
  index: Size,
) {
  require is_in_step(received, kit), from == next_address(received)
  require max_bytes > 0, kit.next_parcels(from, max_bytes).is_empty()
  require index < kit.public_documents().size

  spec document = kit.public_documents()[index]
  claim if kit.file_plans() returns plans {
    at_office = assembled(received, plans[index].steps.flat_map(shipping.slots))
    plans[index].path == document.name.path
      and at_office == without_secrets(document.edition())
      and (plans[index].digest is none or at_office == document.edition().map(byte => some(byte)))
  }

  kit.edition_has_documents()
  assembles_stored_bytes(received, document.edition())
}

// ## Fetching in any order

// The office may lack any of the edition's bytes, but has none of them wrong.
pub spec fn is_sound(received: [Parcel], kit: Kit) -> Bool {
  every parcel in received {
    parcel.address + parcel.extent.size <= kit.published_size and every byte in kit.edition() {
      if byte.address is some(address) and parcel.has(address) { parcel.byte_at(address) == byte }
    }
  }
}

pub proof fn changes_keep_office_sound(received: [Parcel], earlier: Kit, later: Kit) {
  require is_sound(received, earlier), later.keeps_addresses(earlier)

  claim is_sound(received, later)
}

// `Kit.next_parcels` and `Kit.parcels_in` only give parcels that are in the edition.
pub proof fn fetches_keep_office_sound(received: [Parcel], kit: Kit, parcel: Parcel) {
  require kit.is_valid(), is_sound(received, kit), shipping.is_in_edition(parcel, kit.edition())

  claim is_sound(received + [parcel], kit)
}

// A file can be assembled as soon as its own bytes have come.
pub proof fn office_assembles_fetched_file(received: [Parcel], kit: Kit, index: Size) {
  require is_sound(received, kit), index < kit.public_documents().size
  require every byte in kit.public_documents()[index].edition() {
    if byte.address is some(address) {
      any parcel in received { parcel.has(address) }
    }
  }

  claim if kit.file_plans() returns plans {
    assembled(received, plans[index].steps.flat_map(shipping.slots))
      == without_secrets(kit.public_documents()[index].edition())
  }

  spec edition = kit.public_documents()[index].edition()
  prove every byte in edition {
    if byte.address is some(address) { stored_at(received, address) == byte }
  } by {
    if byte.address is some(address) { stores_arrivals([], received, address, byte) }
  }

  assembles_stored_bytes(received, edition)
}

// ## Lemmas

proof fn assembles_stored_bytes(received: [Parcel], edition: [EditionByte]) {
  require every byte in edition {
    if byte.address is some(address) { stored_at(received, address) == byte }
  }

  claim assembled(received, layout(edition)) == without_secrets(edition)
  claim layouts.ends_in_hole(layout(edition)) == layouts.ends_in_hole(without_secrets(edition))
  claim if every byte in edition { byte.address is not none } {
    without_secrets(edition) == edition.map(byte => some(byte))
  }

  if edition.size > 0 {
    assembles_stored_bytes(received, edition[..edition.size - 1])
  }
}

proof fn stores_arrivals(received: [Parcel], arrived: [Parcel], address: Int, byte: EditionByte) {
  require every parcel in arrived {
    if parcel.has(address) { parcel.byte_at(address) == byte }
  }

  claim if stored_at(received, address) == byte or any parcel in arrived { parcel.has(address) } {
    stored_at(received + arrived, address) == byte
  }

  if arrived.size > 0 {
    stores_arrivals(received, arrived[..arrived.size - 1], address, byte)
  }
}
