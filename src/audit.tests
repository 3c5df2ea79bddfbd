// Reads a printed report as a user would, and holds it against the model.
import ./model { Spot, aspects }
import ./sentences { Reading }
import ./worlds { World }

data PrintedCause { sentence: Text, counts: Text = "", lines: List<Text> = [] }

data Printed {
  verdict: Text,
  rows: List<Text>,
  causes: List<PrintedCause> = [],
  leftovers: List<Text> = [],
  unknowns: List<Text> = [],
}

fn read_causes(lines: [Str]) -> List<PrintedCause> {
  var causes = List<PrintedCause>()
  for line in lines {
    if line.strip_prefix("      ") is some(difference) {
      causes[causes.size - 1].lines.push(difference)
    } else if line.strip_prefix("    ") is some(counts) {
      causes[causes.size - 1].counts = counts
    } else {
      causes.push(PrintedCause { sentence: line.trim() })
    }
  }

  causes
}

// Every line is accounted for, and each heading has to count what's under it.
fn read(report: Str) -> Printed {
  parts = report.trim_end().split_text("\n\n").map(part => part.lines())
  expect parts[0].size == 1 and parts[1].size == aspects.size + 2
  rows = parts[1][1..aspects.size + 1].map(line => line.words().list().join(" "))
  var printed = Printed { verdict: parts[0][0], rows }
  for part in parts[2..] {
    lines = part[1..].map(line => "{line.trim()}")
    if part[0].starts_with("Causes") {
      printed.causes += read_causes(part[1..])
      expect part[0] == "Causes ({printed.causes.size.with_commas()})"
    } else if part[0].starts_with("Leftovers") {
      printed.leftovers += lines
      expect part[0] == "Leftovers ({printed.leftovers.size.with_commas()})"
    } else {
      printed.unknowns += lines
      expect part[0] == "Unknown ({printed.unknowns.size.with_commas()})"
    }
  }

  printed
}

data Difference { spot: Spot, aspect: Text, wordings: List<Text> }

fn differences(spots: [Spot]) -> List<Difference> {
  var found = List<Difference>()
  for spot in spots {
    for aspect in aspects {
      :changed(wordings) = spot.judge(aspect, spots) else continue
      found.push(Difference { spot, aspect, wordings: wordings.map(text => "{spot.path}: {text}") })
    }
  }

  found
}

fn verdict(is_different: Bool, has_unknowns: Bool) -> Text {
  if is_different { return "Verdict: different" }
  if not has_unknowns { return "Verdict: identical" }
  "Verdict: unknown. No difference was found, but not everything could be read."
}

fn check_cause(cause: PrintedCause, spots: [Spot], expected: [Difference]) {
  // It's blamed only for differences that it would have made.
  for difference in expected {
    if not difference.wordings.any(line => cause.lines.has(line)) { continue }
    found = sentences.read(cause.sentence, difference.spot, spots)
    expect (cause.sentence, difference.wordings, found)
      == (
        cause.sentence,
        difference.wordings,
        Reading { aspect: difference.aspect, says: :made_this },
      )
  }

  // It's contradicted by each entry that it's known to be false of.
  against = spots.count(spot => {
    found = sentences.read(cause.sentence, spot, spots)
    found.says is :is_false
      and (spot.copied is :absent or spot.judge(found.aspect, spots) is :kept | :changed(_))
  })

  entries = if against == 1 { "entry" } else { "entries" }
  counts = "explains {cause.lines.size} differences, contradicted by {against} {entries}"
  expect (cause.sentence, cause.counts) == (cause.sentence, counts)
  expect cause.lines.size >= 2 and cause.lines.size > against
}

// Checks a report that was printed with --all.
pub fn check(world: World, report: Str) {
  (printed, spots) = (read(report), model.spots(world))
  expected = differences(spots)
  unknowns = spots.flat_map(spot => {
    if spot.is_one_folder { return ["{spot.path}: is the same folder in both trees"] }
    spot.unreadable.map(what => "{spot.path}: can't read the {what}: access is denied")
  })

  expect printed.verdict == verdict(not expected.is_empty(), not unknowns.is_empty())
  expect printed.unknowns == unknowns.sorted()

  // Each difference is listed once, and nothing else is.
  listed = printed.leftovers + printed.causes.flat_map(cause => cause.lines)
  expect listed.filter(line => not expected.any(difference => difference.wordings.has(line))) == []
  for difference in expected {
    times_listed = listed.count(line => difference.wordings.has(line))
    expect (difference.wordings, times_listed) == (difference.wordings, 1)
  }

  expect printed.rows == aspects.map(aspect => model.row(spots, aspect))
  for cause in printed.causes { check_cause(cause, spots, expected) }
}

// Checks that the usual report is the full one, less all but three lines under each cause.
pub fn check_brief(brief_report: Str, full_report: Str) {
  (brief, full) = (read(brief_report), read(full_report))
  expect Printed { ..brief, causes: full.causes } == full and brief.causes.size == full.causes.size
  for at, cause in full.causes {
    shown = brief.causes[at]
    expect PrintedCause { ..shown, lines: cause.lines } == cause
    expect Set.of(shown.lines.first_items(3)).intersection(Set.of(cause.lines)).size
      == min(cause.lines.size, 3)
    rest = shown.lines.filter(line => not cause.lines.has(line))
    more = "and {cause.lines.size - 3} more (--all lists them)"
    expect rest == if cause.lines.size > 3 { [more] } else { [] }
    expect shown.lines.size == min(cause.lines.size, 4)
  }
}

// Checks the list of the paths to copy again.
pub fn check_list(world: World, list: [u8]) {
  spots = model.spots(world)
  links = spots.filter(spot => spot.is_target == true).map(spot => "{spot.path}/")
  wanted = spots.filter(spot => {
    spot.source is not :absent
      and not spot.leads_here
      and aspects.any(aspect => spot.judge(aspect, spots) is :changed(_))
      and not links.any(link => spot.path.starts_with(link))
  })

  expect list.utf8() == wanted.map(spot => "{spot.path}\0").sorted().join("")
}
