// Guesses at causes. A bad guess is harmless, since `explain` tests each against the pairs, and a
// missed one only leaves more leftovers.
import ./causes { Cause }
import ./guess_contents
import ./guess_modes
import ./guess_names
import ./guess_owners
import ./guess_targets
import ./guess_times
import ./index { Index }
import ./pairs { Aspect, Pair }

// Dangling links come before the patterns of names, so that they win a tie with those. They lose a
// tie with all links.
fn causes_of_names(pairs: [Pair], index: Index) -> List<Cause> {
  common = guess_names.guesses(pairs)
  dangling = Cause { effect: :left_out, scope: :dangling_link }
  if not pairs.any(pair => dangling.explains(pair)) { return common }
  links = Cause { effect: :left_out, scope: :originally(:link) }
  if score(links, pairs, index) == score(dangling, pairs, index) {
    [links, dangling] + common
  } else {
    [dangling] + common
  }
}

// The last explains just what the first does, so it only wins if fewer links contradict it.
const causes_of_kinds: List<Cause> = [
  Cause { effect: :link_followed },
  Cause { effect: :link_stored_as_text },
  Cause { effect: :link_followed, scope: :live_link },
]

fn guesses(pairs: [Pair], aspect: Aspect, index: Index) -> List<Cause> {
  match aspect {
    :names => causes_of_names(pairs, index)
    :kinds => causes_of_kinds
    :contents => guess_contents.guesses(pairs)
    :modes => guess_modes.guesses(pairs)
    :owners => guess_owners.guesses(pairs, :owner)
    :groups => guess_owners.guesses(pairs, :group)
    :times => guess_times.guesses(pairs)
    :targets => guess_targets.guesses(pairs)
    :sharing => [Cause { effect: :hard_link_broken }]
  }
}

fn score(cause: Cause, pairs: [Pair], index: Index) -> Int {
  index.concerned(cause).sum(at => if cause.explains(pairs[at]) {
    1
  } else if cause.is_contradicted_by(pairs[at]) {
    -1
  } else {
    0
  })
}

// Returns the best first. Of two that are equally good, the earlier guess wins.
pub fn propose(pairs: [Pair], aspect: Aspect) -> List<Cause> {
  if not pairs.any(pair => pair.differs(aspect)) { return [] }
  index = Index(pairs, aspect)
  var scored = guesses(pairs, aspect, index).map(cause => (cause, score(cause, pairs, index)))
  scored.sort_by(((cause, points)) => (guess_times.is_last_resort(cause.effect), -points))
  scored.map(((cause, _)) => cause)
}
