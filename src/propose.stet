// Guesses at causes. A bad guess is harmless, since `explain` tests each against the pairs, and a
// missed one only leaves more leftovers.
import ./causes { Cause }
import ./guess_contents
import ./guess_modes
import ./guess_names
import ./guess_owners
import ./guess_targets
import ./guess_times
import ./pairs { Aspect, Pair }
import ./ranking

const causes_of_kinds: List<Cause> = [
  Cause { effect: :link_followed },
  Cause { effect: :link_stored_as_text },
  Cause { effect: :link_followed, scope: :live_link },
]

fn guesses(pairs: [Pair], aspect: Aspect) -> List<Cause> {
  match aspect {
    :names => guess_names.guesses(pairs)
    :kinds => causes_of_kinds
    :contents => guess_contents.guesses(pairs)
    :modes => guess_modes.guesses(pairs)
    :owners => guess_owners.guesses(pairs, :owner)
    :groups => guess_owners.guesses(pairs, :group)
    :times => guess_times.guesses(pairs)
    :targets => guess_targets.guesses(pairs)
    :sharing => [Cause { effect: :hard_link_broken }]
  }
}

// Returns the best first.
pub fn propose(pairs: [Pair], aspect: Aspect) -> List<Cause> {
  if not pairs.any(pair => pair.differs(aspect)) { return [] }
  ranking.best_first(guesses(pairs, aspect), pairs, aspect)
}
