// Guesses how the targets of links were rewritten.
import ./causes { Effect }
import ./pairs { Pair }
import ./votes { commonest }

// Drops the names that both targets end with, and takes what's left as the old start and the new.
fn rewrite_between(before: [u8], after: [u8]) -> Effect {
  var from = before.split('/').list(), to = after.split('/').list()
  var shared_bytes = 0
  while from.last() is some(name) and to.last() == name {
    shared_bytes += name.size + 1
    _ = from.pop()
    _ = to.pop()
  }

  // The slash before the shared names stays, so that /old/ isn't taken to cover /older.
  if shared_bytes > 0 { shared_bytes -= 1 }
  :target_rewritten(before[..before.size - shared_bytes], after[..after.size - shared_bytes])
}

pub fn effects(pairs: [Pair]) -> List<Effect> {
  var votes = Map<Effect, Int>()
  for pair in pairs {
    (source, copied) = pair.compared_entries(:targets) else continue
    if pair.differs(:targets) {
      votes.increment(rewrite_between(source.target, copied.target))
    }
  }

  commonest(votes)
}
