// Guesses how the targets of links were rewritten.
import ./causes { Cause }
import ./pairs { Pair }
import ./votes { commonest }

type Rewrite { from: List<u8>, to: List<u8> }

// Drops the names that both targets end with, and takes what's left as the old start and the new.
fn rewrite_between(before: [u8], after: [u8]) -> Rewrite {
  var from = before.split('/').list(), to = after.split('/').list()
  var shared_bytes = 0
  while from.last() is some(name) and to.last() == name {
    shared_bytes += name.size + 1
    _ = from.pop()
    _ = to.pop()
  }

  // The slash before the shared names stays, so that /old/ isn't taken to cover /older.
  if shared_bytes > 0 { shared_bytes -= 1 }
  Rewrite { from: before[..before.size - shared_bytes], to: after[..after.size - shared_bytes] }
}

// When /srv/data moves to /mnt/srv/data, each link only shows that / became /mnt/. This carries
// the rewrite on to the deepest folder that all of its old targets are in.
fn Rewrite.narrowed(self, targets: [List<u8>]) -> Rewrite {
  var rest = targets[0][@from.size..]
  for target in targets { rest = rest.common_prefix(target[@from.size..]) }
  last_slash = rest.find_last('/') else return self
  folder = rest[..last_slash + 1]
  Rewrite { from: @from + folder, to: @to + folder }
}

pub fn guesses(pairs: [Pair]) -> List<Cause> {
  var old_targets = Map<Rewrite, List<List<u8>>>()
  for pair in pairs {
    (source, copied) = pair.compared_entries(:targets) else continue
    if pair.differs(:targets) {
      rewrite = rewrite_between(source.target, copied.target)
      old_targets.get_or_insert(rewrite, []).push(source.target)
    }
  }

  // The broad form comes first, so it's the one that's shown unless more links contradict it.
  broad = commonest(Map.of_pairs(old_targets.map((rewrite, targets) => (rewrite, targets.size))))
  narrow =
    broad.map(rewrite => rewrite.narrowed(old_targets.get(rewrite) else panic("it had votes")))
  (broad + narrow).map(rewrite => Cause { effect: :target_rewritten(rewrite.from, rewrite.to) })
}
