// Finds the pairs that a cause may be about. Each of a server's users can have a cause of their
// own, so a pass over the trees for each would take quadratic time.
import ./causes { Cause }
import ./pairs { Aspect, Pair }

// The positions of the pairs, for the causes of one aspect.
pub type Index { all: List<Int>, by_old_number: Map<u32, List<Int>> }

fn old_number(pair: Pair, aspect: Aspect) -> u32? {
  :present(source) = pair.source else return none
  match aspect {
    :owners => source.owner
    :groups => source.group
    else => none
  }
}

pub fn Index.new(pairs: [Pair], aspect: Aspect) -> Index {
  var all = List<Int>(), by_old_number = Map<u32, List<Int>>()
  for at, pair in pairs {
    all.push(at)
    if old_number(pair, aspect) is some(number) { by_old_number.get_or_insert(number, []).push(at) }
  }

  Index { all, by_old_number }
}

// Any pair that this leaves out counts neither for nor against the cause.
pub fn Index.concerned(self, cause: Cause) -> [Int] {
  :renumbered(_, from, _) = cause.effect else return @all
  @by_old_number.get(from) else []
}
