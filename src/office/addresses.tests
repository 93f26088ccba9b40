type Small = Int where 0 <= it <= 12

fn members(runs: [Run]) -> List<Int> {
  runs.flat_map(run => List.filled_by(run.size, i => run.address + i))
}

test "a set of addresses acts like a list of them" (
  added: List<(Small, Small)>,
  at: Small,
  size: Small,
) {
  runs = added.map(((address, length)) => Run { address: 2 * address, size: length / 2 })
  run = Run { address: at, size }
  all = Set.of(members(runs)).keys().sorted()
  inside = all.filter(address => at <= address < at + size)

  var set = AddressSet(runs)
  expect members(set.runs) == all
  expect members(set.within(run)) == inside and set.overlaps(run) == (inside.size > 0)
  set.remove(run)
  expect members(set.runs) == all.filter(address => not inside.has(address))
  expect set == AddressSet(set.runs)
}
