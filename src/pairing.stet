// Matches up the Periods of two manifests, or the levels of two Periods, by their ids.

// Where an id is in the earlier list, and where it is in the later one.
pub data Pair { before: Size?, after: Size? }

// Returns a pair for each earlier id, in order, and then one for each new id. Neither list repeats
// an id, so each position in either is in exactly one pair.
pub fn pair_up(before: [Str], after: [Str]) -> List<Pair> {
  var unpaired = Map<Text, Size>(), pairs = List<Pair>()
  for index, id in after { unpaired[id] = index }
  for index, id in before {
    pairs.push(Pair { before: index, after: unpaired.swap_remove(id) })
  }

  for index, id in after {
    if unpaired.has(id) { pairs.push(Pair { before: none, after: index }) }
  }

  pairs
}
