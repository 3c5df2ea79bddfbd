// Reads a cause's printed sentence, and does what it says to an entry of the source, to see whether
// that gives the copy. Like the model, it imports none of the program.
import time
import ./model { Spot }
import ./worlds { Node, second }

pub type Says =
  | made_this  // doing what it says gives just what the copy has
  | is_false
  | neither  // it's not about this entry, or not the whole story

pub data Reading { aspect: Text, says: Says }

fn reading(aspect: Str, is_about: Bool, is_as_said: Bool) -> Reading {
  Reading {
    aspect,
    says: if not is_about { :neither } else if is_as_said { :made_this } else { :is_false },
  }
}

// The text between two phrases. An empty `after` stands for the end.
fn between(text: Str, before: Str, after: Str = "") -> Str? {
  rest = try text.cut_text(before).1
  if after == "" { return rest }
  (inside, some(_)) = rest.cut_text(after) else return none
  inside
}

fn number(text: Str) -> Int { text.to_int() else panic("expected a number") }

fn nanos_at(stamp: Str) -> Int {
  (seconds, nanos) = time.Timestamp.parse(stamp).to_parts()
  seconds * second + nanos
}

table unit(name: Str) -> Int {
  "ns"  => 1
  "µs"  => 1000
  "ms"  => 1_000_000
  "s"   => 1_000_000_000
  "min" => 60_000_000_000
  "h"   => 3_600_000_000_000
  else  => panic("expected a unit of time")
}

// Reads a length of time such as "1 h 5 s".
pub fn nanos_in(text: Str) -> Int {
  text.words().list().chunks(2).list().sum(part => number(part[0]) * unit(part[1]))
}

// Reads bits such as "0022 (group write, other write)", whose names have to agree with the number.
fn bits_after(predicate: Str, verb: Str) -> Int {
  rest = between(predicate, verb) else return 0
  mask = rest.cut_text(" (").0.cut_last(' ').1?.parse_digits(8) else panic("expected a mode")
  names = between(rest, "(", ")") else panic("expected the names of bits")
  expect Int(mask) == names.split_text(", ").sum(name => match name.cut(' ') {
    ("sticky", _) => 0o1000
    ("set-group-ID", _) => 0o2000
    ("set-user-ID", _) => 0o4000
    (who, right) => (if who == "owner" { 0o100 } else if who == "group" { 0o10 } else { 1 })
      * (if right == "read" { 4 } else if right == "write" { 2 } else { 1 })
  })

  Int(mask)
}

fn read_names(subject: Str, spot: Spot, is_missing: Bool) -> Reading {
  name = spot.path.cut_last('/').1 else spot.path
  (had, lacks) = if is_missing { (spot.source, spot.copied) } else { (spot.copied, spot.source) }
  is_about = if subject == "entry inside a {if is_missing { "missing" } else { "new" }} folder" {
    spot.is_in_lone_folder
  } else if spot.is_in_lone_folder or spot.path == "." {
    false
  } else if between(subject, "entry named ") is some(wanted) {
    name == wanted
  } else if between(subject, "entry whose name matches ") is some(pattern) {
    (start, some(end)) = pattern.cut('*') else panic("expected a pattern")
    name.starts_with(start) and name.ends_with(end)
  } else if subject == "hidden entry in the top folder" {
    name.starts_with(".") and spot.path == name
  } else if subject == "empty folder" {
    spot.is_empty_folder
  } else if subject == "dangling link" {
    spot.dangles == true
  } else {
    expect ["file", "folder", "link", "pipe"].has(subject)
    subject == if spot.is_target == true { "link" } else { had.kind() }
  }

  reading("names", is_about and had is not :absent, lacks is :absent)
}

fn read_kinds(predicate: Str, spot: Spot) -> Reading {
  answer = match predicate {
    "was replaced by its target" => spot.is_target
    "was replaced by a file that holds its target's name" => spot.holds_name
    else => panic("expected a way to replace a link")
  }

  // A link that leads to what replaced it can count against a cause, but never for one.
  if spot.leads_here and answer == true { return reading("kinds", false, true) }

  is_still_link = spot.source.kind() == "link" and spot.copied.kind() == "link"
  is_lost = spot.source.kind() == "link" and spot.copied is :absent and not spot.is_in_lone_folder
  reading("kinds", is_still_link or is_lost or answer is not none, answer == true)
}

fn read_contents(sentence: Str, source: Node, copied: Node) -> Reading {
  (:file(before), :file(after)) =
    (source.shape, copied.shape) else return reading("contents", false, false)
  (is_text, as_lf) = (not before.has('\0'), before.replace("\r\n", "\n"))
  as_crlf = as_lf.replace("\n", "\r\n")
  match sentence {
    "Every file was emptied" => reading("contents", true, after == "")
    "Every text file had its LF line endings turned into CR LF" =>
      reading("contents", is_text and as_crlf != before, after == as_crlf)
    "Every text file had its CR LF line endings turned into LF" =>
      reading("contents", is_text and as_lf != before, after == as_lf)
    else => {
      size = number(between(sentence, "Every file of over ", " byte") else "")
      reading("contents", before.size > size, after == before.first_bytes(size))
    }
  }
}

fn read_modes(predicate: Str, before: Int, after: Int) -> Reading {
  if between(predicate, "had its mode set to ") is some(mode) {
    return reading("modes", true, after.to_radix(8, 4) == mode)
  }

  (stripped, given) = (bits_after(predicate, "stripped of "), bits_after(predicate, "given "))
  expect stripped + given > 0
  if (after & stripped) != 0 or (~after & given) != 0 { return reading("modes", true, false) }

  // If other bits changed too, the sentence is true, but doesn't account for the difference.
  reading("modes", ((before ^ after) & ~stripped & ~given) == 0, true)
}

// `word` is "owner" or "group".
fn read_numbers(word: Str, predicate: Str, source: Node, copied: Node) -> Reading {
  (before, after) = (model.number_of(word, source), model.number_of(word, copied))
  (is_about, expected) = match predicate.words().list() {
    ["had", "its", _, "set", "to", to] => (true, number(to))
    ["whose", _, "was", from, "had", "that", "changed", "to", to] =>
      (before == number(from), number(to))
    ["had", "its", _, "raised", "by", amount] => (true, before + number(amount))
    ["had", "its", _, "lowered", "by", amount] => (true, before - number(amount))
    else => panic("expected a change of owner or group")
  }

  // A program that runs as someone else can count against a cause, but never for one.
  if after == expected and model.runs_as_its(word, copied) {
    return reading("{word}s", false, true)
  }

  reading("{word}s", is_about, after == expected)
}

fn read_times(predicate: Str, before: Int, after: Int) -> Reading {
  if between(predicate, "reset to between ", " and ") is some(first) {
    last = between(predicate, " and ") else ""
    return reading("times", true, after != before and nanos_at(first) <= after <= nanos_at(last))
  }

  if between(predicate, "reset to ") is some(stamp) {
    return reading("times", true, after == nanos_at(stamp))
  }

  var expected = before
  if between("{predicate},", "multiple of ", ",") is some(amount) {
    step = nanos_in(amount)
    (below, above) = (before / step * step, before.ceil_div(step) * step)
    expected = match between(predicate, "rounded ", " multiple") else "" {
      "down to a" => below
      "up to a" => above
      "to the nearest" => if before - below < above - before { below } else { above }
      else => panic("expected a way to round")
    }
  }

  if between(predicate, "moved ", " later") is some(amount) { expected += nanos_in(amount) }
  if between(predicate, "moved ", " earlier") is some(amount) { expected -= nanos_in(amount) }
  reading("times", true, after == expected)
}

fn read_targets(sentence: Str, source: Node, copied: Node) -> Reading {
  (:link(before), :link(after)) =
    (source.shape, copied.shape) else return reading("link targets", false, false)
  from = between(sentence, "Every link whose target starts with ", " had that") else ""
  to = between(sentence, " had that changed to ")
    else between(sentence, "Every link had ", " put before")
  start = to else panic("expected a new start for targets")
  rest = before.strip_prefix(from)
  reading("link targets", rest is not none, after == "{start.trim_chars("\"")}{rest else ""}")
}

// It's for the caller to ask whether the aspect could be read at this spot.
pub fn read(sentence: Str, spot: Spot, all: [Spot]) -> Reading {
  if between(sentence, "Every ", " was left out") is some(subject) {
    return read_names(subject, spot, true)
  }

  if between(sentence, "Every ", " was added") is some(subject) {
    return read_names(subject, spot, false)
  }

  if sentence == "Every name that shared a file was given a file of its own" {
    (before, after) = spot.twins(all)
    return reading("shared files", not before.is_empty(), after.is_empty())
  }

  if sentence == "Every link that doesn't dangle was replaced by its target" {
    if spot.dangles != false { return reading("kinds", false, false) }
    return read_kinds("was replaced by its target", spot)
  }

  (subject, some(predicate)) =
    sentence.trim_prefix("Every ").cut(' ') else panic("expected a sentence")
  if subject == "link" and predicate.starts_with("was replaced") {
    return read_kinds(predicate, spot)
  }

  (:shown(source), :shown(copied)) =
    (spot.source, spot.copied) else return reading("kinds", false, false)
  if predicate.contains(" target") { return read_targets(sentence, source, copied) }
  word = between(predicate, "had its ", " ") else between(predicate, "whose ", " ") else ""
  if word is not "owner" | "group" | "time" and not predicate.contains(" mode ") {
    return read_contents(sentence, source, copied)
  }

  expect ["entry", "file", "folder", "link"].has(subject)
  if subject != "entry" and subject != source.kind() { return reading("kinds", false, false) }
  if predicate.contains(" mode ") { return read_modes(predicate, source.mode, copied.mode) }
  if word != "time" { return read_numbers(word, predicate, source, copied) }
  read_times(predicate, source.nanos, copied.nanos)
}
