// Writes the report.
import ./explain { Explanation, Finding, is_full_account }
import ./grades { Verdict }
import ./pairs { Aspect, Entry, Pair, Role, Sharing, Side }
import ./spelling
import ./wording

const examples_per_cause = 3

fn describe_side(side: Side) -> Str {
  if side is :present(entry) { spelling.kind(entry.kind) } else { "entry" }
}

fn describe_kinds(pair: Pair) -> Text {
  now = describe_side(pair.copied)
  found = pair.replacement else return "{describe_side(pair.source)} became a {now}"
  preposition = if pair.copied.has_kind(:folder) { "into" } else { "to" }
  match (found.leads_here, found.is_target, found.holds_name) {
    (:yes, _, _) => "link became the {now} that it leads {preposition}"
    (_, :yes, _) => "link became a {now} that matches its target"
    (_, _, :yes) => "link became a file that holds its target's name"
    (_, :no, _) => "link became a {now} that doesn't match its target"
    (_, :untold, _) => "link became a {now}"
  }
}

fn describe_contents(source: Entry, copied: Entry) -> Text {
  if source.kind is not :file {
    return "device {source.device_numbers} became {copied.device_numbers}"
  }

  if source.size == copied.size { return "contents differ" }
  "contents differ, and {source.size.with_noun("byte", "bytes")} became {copied.size.with_commas()}"
}

fn describe_number(role: Role, source: Entry, copied: Entry) -> Text {
  change = "{role.name} {source.number(role)} became {copied.number(role)}"
  if copied.is_set_id(role) { "{change}, and the copy is {role.set_id_title}" } else { change }
}

fn describe_sharing(pairs: [Pair], sharing: Sharing) -> Text {
  var parts = List<Text>()
  if sharing.parted_from is some(other) {
    parts.push("no longer shares a file with {spelling.name(pairs[other].path)}")
  }

  if sharing.joined_to is some(other) {
    parts.push("now shares a file with {spelling.name(pairs[other].path)}")
  }

  parts.join(", and ")
}

fn describe(pairs: [Pair], pair: Pair, aspect: Aspect) -> Text {
  if pair.copied is :absent {
    return "{describe_side(pair.source)} is missing from the copy"
  }

  if pair.source is :absent { return "{describe_side(pair.copied)} is only in the copy" }
  :present(source) = pair.source else panic("an unreadable source can't differ")
  :present(copied) = pair.copied else panic("an unreadable copy can't differ")
  match aspect {
    :names => panic("a name that's in both trees can't differ")
    :kinds => describe_kinds(pair)
    :contents => describe_contents(source, copied)
    :modes => "mode {spelling.mode(source.mode)} became {spelling.mode(copied.mode)}"
    :owners => describe_number(:owner, source, copied)
    :groups => describe_number(:group, source, copied)
    :times => "time {spelling.moment(source.modified)} became {spelling.moment(copied.modified)}"
    :targets => "target {spelling.target(source.target)} became {spelling.target(copied.target)}"
    :sharing => describe_sharing(pairs, pair.sharing)
  }
}

fn difference_line(pairs: [Pair], pair: Pair, aspect: Aspect) -> Text {
  "{spelling.name(pair.path)}: {describe(pairs, pair, aspect)}"
}

fn grade_row(title: Str, counts: [Text], grade: Str) -> Text {
  "{title.pad_end(13)}{counts.map(count => count.pad_start(11)).join(" ")}  {grade}\n"
}

fn add_grades(edit out: Text, pairs: [Pair]) {
  out.add("\n{grade_row("", ["kept", "different", "unknown"], "grade")}")
  for aspect in Aspect.all {
    tally = grades.tally(pairs, aspect)
    counts = [tally.kept, tally.differing, tally.unknown].map(count => count.with_commas())
    out.add(grade_row(aspect.title, counts, tally.grade().title))
  }

  out.add("Not compared: access times, extended attributes and ACLs.\n")
}

fn add_section(edit out: Text, title: Str, take lines: List<Text>) {
  if lines.is_empty() { return }
  out.add("\n{title} ({lines.size.with_commas()})\n")
  lines.sort()
  for line in lines { out.add("  {line}\n") }
}

fn lines_for(pairs: [Pair], aspect: Aspect, positions: [Int]) -> List<Text> {
  positions.map(at => difference_line(pairs, pairs[at], aspect))
}

fn add_finding(edit out: Text, pairs: [Pair], finding: Finding, lists_all: Bool) {
  count = finding.explained.size
  out.add("  {wording.sentence(finding.cause)}\n")
  out.add("    explains {count.with_noun("difference", "differences")}, ")
  out.add("contradicted by {finding.contradictions.with_noun("entry", "entries")}\n")

  shown = finding.explained.first_items(if lists_all { count } else { examples_per_cause })
  for line in lines_for(pairs, finding.cause.effect.aspect(), shown).sorted() {
    out.add("      {line}\n")
  }

  if shown.size < count {
    out.add("      and {(count - shown.size).with_commas()} more (--all lists them)\n")
  }
}

fn add_causes(edit out: Text, pairs: [Pair], explanations: [Explanation], lists_all: Bool) {
  count = explanations.sum(explanation => explanation.findings.size)
  if count > 0 { out.add("\nCauses ({count.with_commas()})\n") }
  for explanation in explanations {
    for finding in explanation.findings { add_finding(edit out, pairs, finding, lists_all) }
  }
}

fn unknown_lines(pair: Pair) -> List<Text> {
  if pair.is_one_folder() {
    return ["{spelling.name(pair.path)}: is the same folder in both trees"]
  }

  pair.problems.map(problem => {
    // A link that was looked up has been read, so all that can fail after that is its target.
    is_target = problem.tree is :source and pair.replacement is not none
    what = if is_target { "link's target" } else { describe_side(pair.side(problem.tree)) }
    "{spelling.name(pair.path)}: can't read the {what} in the {problem.tree.title}: {problem.reason}"
  })
}

table describe_verdict(verdict: Verdict) -> Str {
  :identical => "identical"
  :different => "different"
  :unknown   => "unknown. No difference was found, but not everything could be read."
}

pub fn render(
  pairs: [Pair],
  verdict: Verdict,
  explanations: [Explanation],
  lists_all: Bool,
) -> Text {
  proved require verdict == grades.verdict(pairs)
  proved require explanations.size == Aspect.all.size
  proved require every at, part in explanations {
    part.aspect == Aspect.all[at] and is_full_account(part, pairs)
  }

  var out = "Verdict: {describe_verdict(verdict)}\n"
  add_grades(edit out, pairs)
  add_causes(edit out, pairs, explanations, lists_all)
  leftovers = explanations.flat_map(part => lines_for(pairs, part.aspect, part.leftovers))
  add_section(edit out, "Leftovers", leftovers)
  add_section(edit out, "Unknown", pairs.flat_map(pair => unknown_lines(pair)))
  out
}
