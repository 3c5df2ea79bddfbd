// Divides an aspect's differences among causes. Any causes may be proposed, in any order, and
// what's claimed here still holds.
import ./causes { Cause }
import ./index { Index, misses_nothing }
import ./pairs { Aspect, Pair }

// A cause that's shown. Here a difference is the position of its pair.
pub data Finding { cause: Cause, explained: List<Int>, contradictions: Size }

pub data Explanation { aspect: Aspect, findings: List<Finding>, leftovers: List<Int> }

// One difference is no pattern, and a cause that's wrong as often as it's right is no blanket.
pub fn is_convincing(explained: Size, contradictions: Size) -> Bool {
  explained >= 2 and explained > contradictions
}

spec fn times_in(positions: [Int], at: Int) -> Int { positions.count(other => other == at) }

spec fn appearances(findings: [Finding], leftovers: [Int], at: Int) -> Int {
  findings.sum(finding => times_in(finding.explained, at)) + times_in(leftovers, at)
}

spec fn differences_at(pairs: [Pair], aspect: Aspect, at: Int) -> Int {
  if 0 <= at < pairs.size and pairs[at].differs(aspect) { 1 } else { 0 }
}

spec fn is_honest(finding: Finding, pairs: [Pair]) -> Bool {
  finding.contradictions == pairs.count(pair => finding.cause.is_contradicted_by(pair))
    and finding.explained.size > max(finding.contradictions, 1)
    and every at in finding.explained { 0 <= at < pairs.size and finding.cause.explains(pairs[at]) }
}

// Whether this lists each of an aspect's differences once, and says nothing untrue of a cause.
pub spec fn is_full_account(explanation: Explanation, pairs: [Pair]) -> Bool {
  Explanation { aspect, findings, leftovers } = explanation
  (every at: Int {
    appearances(findings, leftovers, at) == differences_at(pairs, aspect, at)
  })
    and every finding in findings {
      finding.cause.effect.aspect() == aspect and is_honest(finding, pairs)
    }
}

spec fn ones_at(flags: [Bool], at: Int) -> Int {
  if 0 <= at < flags.size and flags[at] { 1 } else { 0 }
}

fn clear(edit flags: List<Bool>, positions: [Int]) {
  claim flags.size == (old flags).size
  claim every at, is_set in flags { is_set == ((old flags)[at] and times_in(positions, at) == 0) }

  for at in positions { flags[at] = false }
}

fn positions_of(flags: [Bool]) -> List<Int> {
  claim every at: Int { times_in(result, at) == ones_at(flags, at) }

  var found = List<Int>()
  for at, is_set in flags {
    if is_set { found.push(at) }
  }

  found
}

// Each cause in turn takes the differences that it explains, of those that are left.
pub fn explain(pairs: [Pair], aspect: Aspect, proposed: [Cause]) -> Explanation {
  // Every difference appears exactly once, and nothing else appears.
  claim every at: Int {
    appearances(result.findings, result.leftovers, at) == differences_at(pairs, result.aspect, at)
  }

  claim result.aspect == aspect
  claim every finding in result.findings { is_honest(finding, pairs) }

  // The report lists a cause's differences by the cause's own aspect.
  claim every finding in result.findings { finding.cause.effect.aspect() == aspect }

  index = Index(pairs, aspect)
  var findings = List<Finding>(), is_left = pairs.map(pair => pair.differs(aspect))
  for cause in proposed {
    invariant every at: Int {
      findings.sum(finding => times_in(finding.explained, at)) + ones_at(is_left, at)
        == differences_at(pairs, aspect, at)
    }

    if cause.effect.aspect() != aspect { continue }
    proof misses_nothing(index, cause, pairs)
    concerned = index.concerned(cause)
    explained = concerned.filter(at => is_left[at] and cause.explains(pairs[at]))
    if explained.is_empty() { continue }
    contradictions = concerned.count(at => cause.is_contradicted_by(pairs[at]))
    if not is_convincing(explained.size, contradictions) { continue }

    clear(edit is_left, explained)
    findings.push(Finding { cause, explained, contradictions })
  }

  Explanation { aspect, findings, leftovers: positions_of(is_left) }
}

// A program that now runs as someone else is never hidden under a cause.
pub proof fn set_id_file_is_left_over(explanation: Explanation, pairs: [Pair], at: Size) {
  require is_full_account(explanation, pairs) and at < pairs.size
  require pairs[at].source is :present(source)
    and pairs[at].copied is :present(copied)
    and source.kind == :file
    and copied.kind == :file
    and match explanation.aspect {
      :owners => source.owner != copied.owner and copied.mode / 0o4000 == 1
      :groups => source.group != copied.group and copied.mode / 0o2000 % 2 == 1
      else => false
    }

  claim every finding in explanation.findings { not finding.explained.has(at) }
  claim explanation.leftovers.has(at)
}

// A link that leads to what replaced it is never passed off as one that was copied.
pub proof fn link_to_its_replacement_is_left_over(
  explanation: Explanation,
  pairs: [Pair],
  at: Size,
) {
  require is_full_account(explanation, pairs) and explanation.aspect is :kinds and at < pairs.size
  require pairs[at].replacement?.leads_here == :yes and pairs[at].differs(:kinds)
  claim every finding in explanation.findings { not finding.explained.has(at) }
  claim explanation.leftovers.has(at)
}
