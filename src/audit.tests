// Reads a printed report as a user would, and holds it against the model.
import ./model { Spot, aspects }
import ./worlds { World }

data PrintedCause { sentence: Text, counts: Text = "", lines: List<Text> = [] }

data Printed {
  verdict: Text,
  rows: List<Text>,
  causes: List<PrintedCause> = [],
  leftovers: List<Text> = [],
  unknowns: List<Text> = [],
}

fn read_causes(lines: [Str]) -> List<PrintedCause> {
  var causes = List<PrintedCause>()
  for line in lines {
    if line.strip_prefix("      ") is some(difference) {
      causes[causes.size - 1].lines.push(difference)
    } else if line.strip_prefix("    ") is some(counts) {
      causes[causes.size - 1].counts = counts
    } else {
      causes.push(PrintedCause { sentence: line.trim() })
    }
  }

  causes
}

// Every line is accounted for, and each heading has to count what's under it.
fn read(report: Str) -> Printed {
  parts = report.trim_end().split_text("\n\n").map(part => part.lines())
  expect parts[0].size == 1 and parts[1].size == aspects.size + 2
  rows = parts[1][1..aspects.size + 1].map(line => line.words().list().join(" "))
  var printed = Printed { verdict: parts[0][0], rows }
  for part in parts[2..] {
    lines = part[1..].map(line => "{line.trim()}")
    if part[0].starts_with("Causes") {
      printed.causes += read_causes(part[1..])
      expect part[0] == "Causes ({printed.causes.size})"
    } else if part[0].starts_with("Leftovers") {
      printed.leftovers += lines
      expect part[0] == "Leftovers ({printed.leftovers.size})"
    } else {
      printed.unknowns += lines
      expect part[0] == "Unknown ({printed.unknowns.size})"
    }
  }

  printed
}

data Difference { spot: Spot, aspect: Text, wordings: List<Text> }

fn differences(spots: [Spot]) -> List<Difference> {
  var found = List<Difference>()
  for spot in spots {
    for aspect in aspects {
      :changed(wordings) = spot.judge(aspect, spots) else continue
      found.push(Difference { spot, aspect, wordings: wordings.map(text => "{spot.path}: {text}") })
    }
  }

  found
}

fn verdict(is_different: Bool, has_unknowns: Bool) -> Text {
  if is_different { return "Verdict: different" }
  if not has_unknowns { return "Verdict: identical" }
  "Verdict: unknown. No difference was found, but not everything could be read."
}

// Checks a report that was printed with --all.
pub fn check(world: World, report: Str) {
  (printed, spots) = (read(report), model.spots(world))
  expected = differences(spots)
  unknowns = spots.flat_map(spot => {
    spot.unreadable.map(what => "{spot.path}: can't read the {what}: access is denied")
  })

  expect printed.verdict == verdict(not expected.is_empty(), not unknowns.is_empty())
  expect printed.unknowns == unknowns.sorted()

  // Each difference is listed once, and nothing else is.
  listed = printed.leftovers + printed.causes.flat_map(cause => cause.lines)
  expect listed.filter(line => not expected.any(difference => difference.wordings.has(line))) == []
  for difference in expected {
    times_listed = listed.count(line => difference.wordings.has(line))
    expect (difference.wordings, times_listed) == (difference.wordings, 1)
  }

  expect printed.rows == aspects.map(aspect => model.row(spots, aspect))
}
