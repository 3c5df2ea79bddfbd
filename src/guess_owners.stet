// Guesses what was done to the owners, or to the groups. Each of these causes is contradicted by
// every entry that it's about and that ended up otherwise, so only the commonest outcome can be
// shown, and trying just that one misses none.
import ./causes { Cause, Effect, Scope, kind_scopes }
import ./pairs { Pair, Role }
import ./votes { commonest }

type Change { before: u32, after: u32 }

fn changes_in(pairs: [Pair], role: Role, scope: Scope) -> List<Change> {
  var changes = List<Change>()
  for pair in pairs {
    (source, copied) = pair.compared_entries(role.aspect) else continue
    if scope.covers(pair) and pair.differs(role.aspect) {
      changes.push(Change { before: source.number(role), after: copied.number(role) })
    }
  }

  changes
}

fn likeliest(changes: [Change], scope: Scope, effect_of: fn(Change) -> Effect) -> List<Cause> {
  var votes = Map<Effect, Int>()
  for change in changes { votes.increment(effect_of(change)) }
  commonest(votes, 1).map(effect => Cause { effect, scope })
}

pub fn guesses(pairs: [Pair], role: Role) -> List<Cause> {
  changes = changes_in(pairs, role, :everything).sorted_by(change => change.before)
  var causes = likeliest(changes, :everything, change => :number_set(role, change.after))
  for alike in changes.chunks_by(change => change.before) {
    causes += likeliest(
      alike,
      :everything,
      change => :renumbered(role, change.before, change.after),
    )
  }

  causes += likeliest(
    changes,
    :everything,
    change => :number_shifted(role, Int(change.after) - change.before),
  )
  for scope in kind_scopes {
    causes += likeliest(
      changes_in(pairs, role, scope),
      scope,
      change => :number_set(role, change.after),
    )
  }

  causes
}
