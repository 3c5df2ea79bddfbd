// What the report says of an entry that took a link's place.
import system { FakeDisk }
import ./grades
import ./pairs { Aspect }
import ./results { exit_code, findings, listed, row }
import ./trees { level_times, make_file, make_folder, make_link, set_mode, set_owner }
import ./walk { walk }

with Fs, Disk, FileInfo, FileControl = FakeDisk.new()

test "a link that was replaced by its target has the target's owner compared" {
  for path in ["s/f", "c/f", "c/l"] {
    make_file(path)
    set_owner(path, 1001)
  }

  make_link("s/l", "f")
  level_times()
  expect row("owners") == "3 0 0 preserved"

  set_owner("c/l", 0)
  expect findings()
    == ["Leftovers (2)", "l: link became a file that matches its target", "l: owner 1001 became 0"]
}

test "a file in place of a link whose target can't be read is unknown" {
  (locked, text) = each(("out/a", "wrong"), ("out", "../out/a"))
  make_file("out/a")
  make_link("s/l", "../out/a")
  make_file("c/l", text)
  level_times()
  set_mode(locked, 0)

  expect [row("names"), row("kinds"), row("contents")]
    == ["2 0 0 preserved", "1 1 0 partly preserved", "0 0 1 unknown"]
  expect ["modes", "owners", "groups", "times"].all(title => row(title) == "1 0 1 unknown")
  expect findings().last_items(2)
    == ["Unknown (1)", "l: can't read the link's target in the source: access is denied"]
  expect listed() == "l\0".bytes and exit_code() == 1
}

test "an unreadable file in place of a link is unknown" {
  make_file("out/a")
  make_link("s/l", "../out/a")
  make_file("c/l")
  level_times()
  set_mode("c/l", 0)

  expect row("contents") == "0 0 1 unknown"
  expect ["modes", "owners", "groups", "times"].all(title => row(title) == "1 0 1 unknown")
  expect findings() == [
    "Leftovers (1)",
    "l: link became a file",
    "Unknown (1)",
    "l: can't read the file in the copy: access is denied",
  ]

  expect listed() == "l\0".bytes and exit_code() == 1
}

test "a target that's of another kind than what replaced the link adds no unknown" {
  make_file("out/a")
  make_link("s/l", "../out/a")
  make_folder("c/l")
  level_times()
  set_mode("out/a", 0)
  expect findings() == ["Leftovers (1)", "l: link became a folder that doesn't match its target"]
  expect Aspect.all.all(aspect => grades.tally(walk("s", "c"), aspect).unknown == 0)
}
