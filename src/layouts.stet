// All that offices may know of an edition's shape. This is only for claims.
import ./pieces { EditionByte }

// Each published byte's address, in the edition's order, with one none for each run of withheld
// ones.
pub spec fn layout(edition: [EditionByte]) -> [Int?] {
  join_holes(edition.map(byte => byte.address))
}

pub spec fn addresses(edition: [EditionByte]) -> [Int] { edition.filter_map(byte => byte.address) }

pub spec fn join_holes<T: Exact>(items: [T?]) -> [T?] {
  if items.size == 0 { return [] }
  (front, last) = (join_holes(items[..items.size - 1]), items[items.size - 1])
  if last is none and ends_in_hole(front) { front } else { front + [last] }
}

pub spec fn ends_in_hole<T: Exact>(items: [T?]) -> Bool {
  items.size > 0 and items[items.size - 1] is none
}

pub spec fn count_from(slots: [Int?], from: Int) -> Int {
  slots.count(slot => slot is some(address) and address >= from)
}

// The addresses that an office gets next: those within `size` of the lowest that it lacks.
pub spec fn window(slots: [Int?], from: Int, size: Int) -> [Int] {
  lacking = slots.filter_map(slot => slot).filter(address => address >= from)
  first = lowest(lacking) else return []
  range_list(first, first + size).filter(address => lacking.has(address))
}

// The same, but stopping short of the address `to`.
pub spec fn window_below(slots: [Int?], from: Int, to: Int, size: Int) -> [Int] {
  first = window(slots, from, 1).first() else return []
  if first >= to { [] } else { window(slots, from, min(size, to - first)) }
}

// This is `min` for numbers of any size.
pub spec fn lowest(numbers: [Int]) -> Int? {
  claim if result is some(least) {
    numbers.has(least) and every number in numbers { least <= number }
  } else {
    numbers.size == 0
  }

  last = try numbers.last()
  if lowest(numbers[..numbers.size - 1]) is some(least) and least < last { least } else { last }
}

// ## Lemmas

pub proof fn bytes_added(front: [Int?], added: [Int?]) {
  require every slot in added { slot is not none }

  claim join_holes(front + added) == join_holes(front) + added

  if added.size > 0 { bytes_added(front, added[..added.size - 1]) }
}

pub proof fn hole_added(front: [Int?], added: [Int?]) {
  require added.size > 0, every slot in added { slot is none }

  spec joined = join_holes(front)
  claim join_holes(front + added) == if ends_in_hole(joined) { joined } else { joined + added[..1] }

  if added.size > 1 { hole_added(front, added[..added.size - 1]) }
}

pub proof fn joining_keeps_addresses(slots: [Int?], from: Int) {
  claim count_from(join_holes(slots), from) == count_from(slots, from)
  claim join_holes(slots).filter_map(slot => slot) == slots.filter_map(slot => slot)

  if slots.size > 0 { joining_keeps_addresses(slots[..slots.size - 1], from) }
}

pub proof fn layout_has_addresses(edition: [EditionByte], from: Int) {
  claim layout(edition).filter_map(slot => slot) == addresses(edition)
  claim count_from(layout(edition), from) == addresses(edition).count(address => address >= from)

  joining_keeps_addresses(edition.map(byte => byte.address), from)
  slots_have_addresses(edition, from)
}

proof fn slots_have_addresses(edition: [EditionByte], from: Int) {
  spec slots = edition.map(byte => byte.address)
  claim slots.filter_map(slot => slot) == addresses(edition)
  claim count_from(slots, from) == addresses(edition).count(address => address >= from)

  if edition.size > 0 { slots_have_addresses(edition[..edition.size - 1], from) }
}
