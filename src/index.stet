// Finds the pairs that a cause may be about. Each of a server's users can have a cause of their
// own, so a pass over the trees for each would take quadratic time.
import ./causes { Cause }
import ./pairs { Aspect, Pair }

// The positions of the pairs, for the causes of one aspect.
pub type Index { all: List<Int>, by_old_number: Map<u32, List<Int>> }

fn old_number(pair: Pair, aspect: Aspect) -> u32? {
  :present(source) = pair.source else return none
  match aspect {
    :owners => source.owner
    :groups => source.group
    else => none
  }
}

// Whether these are different positions, and have every pair that contradicts the cause.
pub spec fn is_enough_for(cause: Cause, positions: [Int], pairs: [Pair]) -> Bool {
  (every at in positions { 0 <= at < pairs.size })
    and (every at: Int { positions.count(other => other == at) <= 1 })
    and positions.count(at => 0 <= at < pairs.size and cause.is_contradicted_by(pairs[at]))
      == pairs.count(pair => cause.is_contradicted_by(pair))
}

spec fn positions_with(number: u32, pairs: [Pair], aspect: Aspect, end: Int) -> [Int] {
  range_list(0, end).filter(at => 0 <= at < pairs.size and old_number(pairs[at], aspect) == number)
}

proof fn all_are_enough(cause: Cause, pairs: [Pair], end: Int) {
  require 0 <= end <= pairs.size
  claim range_list(0, end).count(at => 0 <= at < pairs.size and cause.is_contradicted_by(pairs[at]))
    == pairs[..end].count(pair => cause.is_contradicted_by(pair))
  claim every at: Int {
    range_list(0, end).count(other => other == at) == if 0 <= at < end { 1 } else { 0 }
  }

  if end > 0 { all_are_enough(cause, pairs, end - 1) }
}

proof fn one_number_is_enough(cause: Cause, number: u32, pairs: [Pair], end: Int) {
  require 0 <= end <= pairs.size
  require cause.effect is :renumbered(_, from, _) and from == number

  spec positions = positions_with(number, pairs, cause.effect.aspect(), end)
  claim positions.count(at => 0 <= at < pairs.size and cause.is_contradicted_by(pairs[at]))
    == pairs[..end].count(pair => cause.is_contradicted_by(pair))
  claim every at: Int {
    positions.count(other => other == at) <= if 0 <= at < end { 1 } else { 0 }
  }

  if end > 0 { one_number_is_enough(cause, number, pairs, end - 1) }
}

pub spec fn Index.is_for(self, pairs: [Pair], aspect: Aspect) -> Bool {
  @all == range_list(0, pairs.size) and every number: u32 {
    (@by_old_number.get(number) else []) == positions_with(number, pairs, aspect, pairs.size)
  }
}

pub fn Index.new(pairs: [Pair], aspect: Aspect) -> Index {
  claim result.is_for(pairs, aspect)

  var all = List<Int>(), by_old_number = Map<u32, List<Int>>()
  for at, pair in pairs {
    invariant all == range_list(0, at)
    invariant every number: u32 {
      (by_old_number.get(number) else []) == positions_with(number, pairs, aspect, at)
    }

    all.push(at)
    if old_number(pair, aspect) is some(number) { by_old_number.get_or_insert(number, []).push(at) }
  }

  Index { all, by_old_number }
}

// Any pair that this leaves out counts neither for nor against the cause.
pub fn Index.concerned(self, cause: Cause) -> [Int] {
  :renumbered(_, from, _) = cause.effect else return @all
  @by_old_number.get(from) else []
}

pub proof fn misses_nothing(index: Index, cause: Cause, pairs: [Pair]) {
  require index.is_for(pairs, cause.effect.aspect())
  claim is_enough_for(cause, index.concerned(cause), pairs)

  if cause.effect is :renumbered(_, from, _) {
    one_number_is_enough(cause, from, pairs, pairs.size)
  } else {
    all_are_enough(cause, pairs, pairs.size)
  }
}
