// Returns the keys with the most votes, best first, leaving out any with none. Each guess costs
// a pass over the trees, so trying them all could take quadratic time.
pub fn commonest<T: Key + Copy>(votes: Map<T, Int>, at_most: Size = 8) -> List<T> {
  var ranked = List<(T, Int)>()
  for key, count in votes {
    if count > 0 { ranked.push((key, count)) }
  }

  ranked.sort_by(((_, count)) => -count)
  ranked.first_items(at_most).map(((key, _)) => key)
}

expect commonest(Map.of_pairs([(7, 0), (8, 2), (9, 3)])) == [9, 8]
expect commonest(Map.of_pairs([(7, 2), (8, 2)]), 1) == [7]
