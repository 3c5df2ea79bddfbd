// Guesses at causes. A bad guess is harmless, since `explain` tests each against the pairs, and a
// missed one only leaves more leftovers.
import ./causes { Cause, Effect, Scope }
import ./guess_modes
import ./guess_names
import ./guess_owners
import ./guess_targets
import ./guess_times
import ./index { Index }
import ./pairs { Aspect, Pair }
import ./votes { commonest }

// Tools often treat the modes or times of folders and links differently from those of files.
const kind_scopes: List<Scope> = [:everything, :of_kind(:file), :of_kind(:folder), :of_kind(:link)]

fn in_each_scope(guess: fn(Scope) -> List<Effect>) -> List<Cause> {
  kind_scopes.flat_map(scope => guess(scope).map(effect => Cause { effect, scope }))
}

fn effects_on_contents(pairs: [Pair]) -> List<Effect> {
  var cuts = Map<Effect, Int>()
  for pair in pairs {
    if pair.contents is :cut_short and pair.copied is :present(file) {
      cuts.increment(:cut_to(file.size))
    }
  }

  commonest(cuts) + [:lf_to_crlf, :crlf_to_lf]
}

// Dangling links come before the patterns of names, so that they win a tie with those. They lose a
// tie with all links.
fn causes_of_names(pairs: [Pair], index: Index) -> List<Cause> {
  common = guess_names.guesses(pairs)
  dangling = Cause { effect: :left_out, scope: :dangling_link }
  if not pairs.any(pair => dangling.explains(pair)) { return common }
  links = Cause { effect: :left_out, scope: :originally(:link) }
  if score(links, pairs, index) == score(dangling, pairs, index) {
    [links, dangling] + common
  } else {
    [dangling] + common
  }
}

// The last explains just what the first does, so it only wins if fewer links contradict it.
const causes_of_kinds: List<Cause> = [
  Cause { effect: :link_followed },
  Cause { effect: :link_stored_as_text },
  Cause { effect: :link_followed, scope: :live_link },
]

fn guesses(pairs: [Pair], aspect: Aspect, index: Index) -> List<Cause> {
  match aspect {
    :names => causes_of_names(pairs, index)
    :kinds => causes_of_kinds
    :contents => effects_on_contents(pairs).map(effect => Cause { effect })
    :modes => in_each_scope(scope => guess_modes.effects(pairs, scope))
    :owners => guess_owners.guesses(pairs, :owner)
    :groups => guess_owners.guesses(pairs, :group)
    :times => in_each_scope(scope => guess_times.effects(pairs, scope))
    :targets => guess_targets.effects(pairs).map(effect => Cause { effect })
    :sharing => [Cause { effect: :hard_link_broken }]
  }
}

fn score(cause: Cause, pairs: [Pair], index: Index) -> Int {
  index.concerned(cause).sum(at => if cause.explains(pairs[at]) {
    1
  } else if cause.is_contradicted_by(pairs[at]) {
    -1
  } else {
    0
  })
}

// Returns the best first. Of two that are equally good, the earlier guess wins.
pub fn propose(pairs: [Pair], aspect: Aspect) -> List<Cause> {
  if not pairs.any(pair => pair.differs(aspect)) { return [] }
  index = Index(pairs, aspect)
  var scored = guesses(pairs, aspect, index).map(cause => (cause, score(cause, pairs, index)))
  scored.sort_by(((cause, points)) => (guess_times.is_last_resort(cause.effect), -points))
  scored.map(((cause, _)) => cause)
}
