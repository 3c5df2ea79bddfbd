// Puts a cause into words.
import ./causes { Cause, Scope }
import ./pairs { Mode }
import ./spelling

const bit_names: List<Text> = [
  "other execute", "other write", "other read", "group execute", "group write", "group read",
  "owner execute", "owner write", "owner read", "sticky", "set-group-ID", "set-user-ID",
]

fn bits(mask: Mode) -> Text {
  var names = List<Text>()
  for position, name in reverse bit_names {
    if (mask & (1 << position)) != 0 { names.push(name) }
  }

  "{if names.size == 1 { "bit" } else { "bits" }} {spelling.mode(mask)} ({names.join(", ")})"
}

fn subject(scope: Scope) -> Text {
  match scope {
    :everything => "entry"
    :of_kind(kind) => spelling.kind(kind)
  }
}

pub fn sentence(cause: Cause) -> Text {
  predicate: Text = match cause.effect {
    :bits_changed(stripped, 0) => "was stripped of mode {bits(stripped)}"
    :bits_changed(0, added) => "was given mode {bits(added)}"
    :bits_changed(stripped, added) =>
      "was stripped of mode {bits(stripped)}, and given {bits(added)}"
    :mode_forced(mode) => "had its mode set to {spelling.mode(mode)}"
  }

  "Every {subject(cause.scope)} {predicate}"
}
