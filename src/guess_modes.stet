// Guesses what was done to the modes.
import ./causes { Cause, Effect, Scope, in_each_scope }
import ./explain { is_convincing }
import ./pairs { Mode, Pair }
import ./votes { commonest }

type Change { before: Mode, after: Mode }

fn count_where(changes: Map<Change, Int>, matches: fn(Change) -> Bool) -> Size {
  changes.entry_list().sum(entry => if matches(entry.key) { entry.value } else { 0 })
}

// Judges each bit by itself, since it may be that no one entry had all the bits that a umask took.
fn bit_by_bit(changes: Map<Change, Int>) -> Effect {
  var stripped = 0, added = 0
  for position in 0..12 {
    bit = 1 << position
    lost = count_where(changes, change => (change.before & ~change.after & bit) != 0)
    gained = count_where(changes, change => (~change.before & change.after & bit) != 0)
    set = count_where(changes, change => (change.after & bit) != 0)
    clear = count_where(changes, change => (change.after & bit) == 0)
    if is_convincing(lost, set) { stripped |= bit }
    if is_convincing(gained, clear) { added |= bit }
  }

  :bits_changed(stripped, added)
}

fn effects(pairs: [Pair], scope: Scope) -> List<Effect> {
  var changes = Map<Change, Int>()
  for pair in pairs {
    (source, copied) = pair.compared_entries(:modes) else continue
    if scope.covers(pair) {
      changes.increment(Change { before: source.mode, after: copied.mode })
    }
  }

  var votes = Map<Effect, Int>()
  for change, count in changes {
    Change { before, after } = change
    if before == after { continue }
    votes.get_or_insert(:bits_changed(before & ~after, after & ~before), 0) += count
    votes.get_or_insert(:mode_forced(after), 0) += count
  }

  commonest(votes) + [bit_by_bit(changes)]
}

pub fn guesses(pairs: [Pair]) -> List<Cause> { in_each_scope(scope => effects(pairs, scope)) }
