// Guesses what the names that are in only one tree have in common.
import ./causes { Cause, Scope }
import ./pairs { Pair, Tree }
import ./votes { commonest }

// A list of exclusions is often longer than the other families of causes.
const scopes_to_try = 32

fn scopes_of(pair: Pair) -> List<Scope> {
  name = pair.name()
  var scopes: List<Scope> = [:inside_lone_folder]
  if pair.source is :present(entry) { scopes.push(:originally(entry.kind)) }
  scopes += [:empty_folder, :named(name), :starting_with("._"), :starting_with("."), :hidden_at_top]
  if name.cut_last('.') is (_, some(extension)) { scopes.push(:ending_with(".{extension}")) }
  scopes.push(:ending_with("~"))
  scopes.filter(scope => scope.covers(pair))
}

fn common_scopes(pairs: [Pair], absent_from: Tree) -> List<Scope> {
  var votes = Map<Scope, Int>()
  for pair in pairs {
    if pair.side(absent_from) is not :absent { continue }
    for scope in scopes_of(pair) { votes.increment(scope) }
  }

  votes.retain((_, count) => count > 1)
  if votes.is_empty() { return [] }

  // Names in both trees vote against, or a common name that's seldom lost would crowd out a rare
  // one that always is.
  for pair in pairs {
    if pair.differs(:names) or pair.is_top() { continue }
    for scope in scopes_of(pair) {
      if edit votes.get(scope) is some(count) { count -= 1 }
    }
  }

  commonest(votes, scopes_to_try)
}

pub fn guesses(pairs: [Pair]) -> List<Cause> {
  var lost = common_scopes(pairs, :copied)
  if pairs.any(pair => pair.dangles == true and pair.copied is :absent) {
    lost.push(:dangling_link)
  }

  lost.map(scope => Cause { effect: :left_out, scope })
    + common_scopes(pairs, :source).map(scope => Cause { effect: :added, scope })
}
