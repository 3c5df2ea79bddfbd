// Puts a cause into words.
import ./causes { Cause, Effect }
import ./conversions { Conversion }
import ./pairs { Mode }
import ./spelling

const bit_names: List<Text> = [
  "other execute", "other write", "other read", "group execute", "group write", "group read",
  "owner execute", "owner write", "owner read", "sticky", "set-group-ID", "set-user-ID",
]

fn bits(mask: Mode) -> Text {
  var names = List<Text>()
  for position, name in reverse bit_names {
    if (mask & (1 << position)) != 0 { names.push(name) }
  }

  "{if names.size == 1 { "bit" } else { "bits" }} {spelling.mode(mask)} ({names.join(", ")})"
}

fn shift(seconds: Int) -> Text {
  parts = [(seconds / 3600, "h"), (seconds / 60 % 60, "min"), (seconds % 60, "s")]
  amount = parts.filter(((count, _)) => count != 0).map(((count, unit)) => "{count.abs()} {unit}")
  "moved {amount.join(" ")} {if seconds < 0 { "earlier" } else { "later" }}"
}

fn converted(conversion: Conversion) -> Text {
  if conversion.unit is :nanosecond { return shift(conversion.shift_seconds) }
  direction = match conversion.rounding {
    :down => "down to a"
    :up => "up to a"
    :nearest => "to the nearest"
  }

  rounded = "rounded {direction} multiple of {conversion.unit.title}"
  if conversion.shift_seconds == 0 {
    rounded
  } else {
    "{rounded}, and {shift(conversion.shift_seconds)}"
  }
}

table noun(effect: Effect) -> Str {
  :cut_to(_)                             => "file"
  :lf_to_crlf or :crlf_to_lf             => "text file"
  :hard_link_broken                      => "name that shared a file"
  :target_rewritten(_, _)                => "link"
  :link_followed or :link_stored_as_text => "link"
  else                                   => "entry"
}

fn subject(cause: Cause) -> Text {
  match cause.scope {
    :everything => noun(cause.effect)
    :of_kind(kind) | :originally(kind) => spelling.kind(kind)
    :dangling_link => "dangling link"
    :live_link => "link that doesn't dangle"
    :empty_folder => "empty folder"
    :named(name) => "entry named {spelling.name(name)}"
    :starting_with(prefix) => "entry whose name matches {spelling.name("{prefix}*")}"
    :ending_with(suffix) => "entry whose name matches {spelling.name("*{suffix}")}"
    :hidden_at_top => "hidden entry in the top folder"
    :inside_lone_folder =>
      "entry inside a {if cause.effect is :added { "new" } else { "missing" }} folder"
  }
}

pub fn sentence(cause: Cause) -> Text {
  predicate: Text = match cause.effect {
    :left_out => "was left out"
    :added => "was added"
    :link_followed => "was replaced by its target"
    :link_stored_as_text => "was replaced by a file that holds its target's name"
    :cut_to(0) => "was emptied"
    :cut_to(size) => "of over {size.with_noun("byte", "bytes")} was cut off there"
    :lf_to_crlf => "had its LF line endings turned into CR LF"
    :crlf_to_lf => "had its CR LF line endings turned into LF"
    :bits_changed(stripped, 0) => "was stripped of mode {bits(stripped)}"
    :bits_changed(0, added) => "was given mode {bits(added)}"
    :bits_changed(stripped, added) =>
      "was stripped of mode {bits(stripped)}, and given {bits(added)}"
    :hard_link_broken => "was given a file of its own"
    :target_rewritten([], to) => "had {spelling.target(to)} put before its target"
    :target_rewritten(from, to) =>
      "whose target starts with {spelling.target(from)} had that changed to {spelling.target(to)}"
    :mode_forced(mode) => "had its mode set to {spelling.mode(mode)}"
    :number_set(role, to) => "had its {role.name} set to {to}"
    :renumbered(role, from, to) => "whose {role.name} was {from} had that changed to {to}"
    :number_shifted(role, amount) =>
      "had its {role.name} {if amount < 0 { "lowered" } else { "raised" }} by {amount.abs()}"
    :time_converted(conversion) => "had its time {converted(conversion)}"
    :time_reset(first, last) if first == last => "had its time reset to {spelling.moment(first)}"
    :time_reset(first, last) =>
      "had its time reset to between {spelling.moment(first)} and {spelling.moment(last)}"
  }

  "Every {subject(cause)} {predicate}"
}
