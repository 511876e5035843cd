type Id = a | b | c | d | e

test "each id has one pair, with the earlier ids first" (earlier: Set<Id>, later: Set<Id>) {
  (before, after) = (earlier.map(id => id.name), later.map(id => id.name))
  ids = before + after.filter(id => not before.has(id))
  expect pair_up(before, after)
    == ids.map(id => Pair { before: before.find(id), after: after.find(id) })
}
