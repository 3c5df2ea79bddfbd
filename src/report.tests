// Checks the printed report against a model, on generated trees.
import io
import sim
import system { FakeDisk }
import time
import ./conversions { Unit }
import ./damage { Damage, damaged }
import ./mounts { Mounts }
import ./results {
  check_report_on, exit_code, findings, listed, printed, report_lines, report_on, row,
}
import ./samples
import ./sentences
import ./trees {
  level_times, make_file, make_folder, make_link, make_twins, set_mode, set_owner, set_time,
}
import ./walk { walk }
import ./worlds { World }

with Fs, Disk, FileInfo, FileControl = FakeDisk.new()

table Body | text: Str {
  empty    | ""
  unix     | "a\n"
  windows  | "a\r\n"
}

// With so few values, many entries differ alike, and so have a cause.
type Shape = absent | file(Body) | link(is_absolute: Bool) | folder(has_child: Bool)
type Node { shape: Shape, is_private: Bool, is_late: Bool }

fn make(path: Str, shape: Shape) {
  match shape {
    :absent => {}
    :file(body) => make_file(path, body.text)
    :link(is_absolute) => make_link(path, if is_absolute { "/nowhere" } else { "nowhere" })
    :folder(has_child) => if has_child { make_file("{path}/child") } else { make_folder(path) }
  }
}

fn make_trees(nodes: [(Node, Node)]) {
  var placed = List<(Text, Node)>()
  for at, (source, copied) in nodes { placed += [("s/n{at}", source), ("c/n{at}", copied)] }
  for top in ["s", "c"] { make_folder(top) }
  for (path, node) in placed { make(path, node.shape) }
  level_times()
  for (path, node) in placed {
    if node.is_private and node.shape is :file(_) | :folder(_) { set_mode(path, 0o700) }
    if node.is_late and node.shape is not :absent { set_time(path, 3600) }
  }
}

// Each difference, as its path and a phrase that its line has.
fn model(name: Str, source: Node, copied: Node) -> List<(Text, Text)> {
  var expected = List<(Text, Text)>()
  (had_child, has_child) = (source.shape == :folder(true), copied.shape == :folder(true))
  if had_child != has_child {
    expected.push(("{name}/child", if had_child { "is missing" } else { "is only in" }))
  }

  match (source.shape, copied.shape) {
    (:absent, :absent) => {}
    (_, :absent) => expected.push((name, "is missing"))
    (:absent, _) => expected.push((name, "is only in"))
    (:file(_), :file(_)) | (:link(_), :link(_)) | (:folder(_), :folder(_)) => {
      is_changed = source.shape != copied.shape
      is_link = source.shape is :link(_)
      if is_changed and source.shape is :file(_) { expected.push((name, ": contents")) }
      if is_changed and is_link { expected.push((name, ": target")) }
      if source.is_private != copied.is_private and not is_link { expected.push((name, ": mode")) }
      if source.is_late != copied.is_late { expected.push((name, ": time")) }
    }
    else => expected.push((name, "became a "))
  }

  expected
}

test "the full report has each difference once, and no others" (nodes: List<(Node, Node)>) {
  make_trees(nodes)
  var expected = List<(Text, Text)>()
  for at, (source, copied) in nodes { expected += model("n{at}", source, copied) }

  lines = report_lines(true)
  expect lines[0] == if expected.is_empty() { "Verdict: identical" } else { "Verdict: different" }
  shown = lines.filter(line => line.starts_with("  ") and line.contains(": "))
  expect shown.size == expected.size
  for (path, phrase) in expected {
    expect shown.count(line => line.contains(" {path}: ") and line.contains(phrase)) == 1
  }
}

test "a cause is shown with its counts and a few examples" {
  for name in ["a", "b", "c", "d", "e", "f"] {
    make_file("s/{name}", "x")
    make_file("c/{name}", if name == "f" { "y" } else { "" })
  }

  level_times()
  expect report_lines(false).last_items(10).join("\n") == """
    Causes (1)
      Every file was emptied
        explains 5 differences, contradicted by 1 entry
          a: contents differ, and 1 byte became 0
          b: contents differ, and 1 byte became 0
          c: contents differ, and 1 byte became 0
          and 2 more (--all lists them)

    Leftovers (1)
      f: contents differ
    """
}

test "an undamaged copy of any source is identical" (seed: u64) {
  damaged(seed, [], share: 0.7).put_on_disk()
  expect report_lines(true)[0] == "Verdict: identical"
}

test "each blanket damage is given its own cause" {
  done = each(Damage.all.filter(damage => damage.sentence != ""))
  check_report_on(damaged(1, [done]))
  causes = report_lines(true).filter(line => line.starts_with("  Every "))
  expect causes.join("\n").contains("Every {done.sentence}")
}

test "the report is true of a copy that has any two kinds of damage" {
  set_time_limit(120s)
  first = each(0..Damage.all.size)
  second = each(first..Damage.all.size)
  damages = [Damage.all[first], Damage.all[second]]
  check_report_on(damaged(u64(first * 100 + second), damages, spared: 0.1))
}

test "the report is true of any mix of damage" (seed: u64, damages: List<Damage>) {
  (share, spared) = (sim.one_of([0.4, 0.7, 1.0]), sim.one_of([0.0, 0.1, 0.4]))
  check_report_on(damaged(seed, damages, share, spared))
}

// Places for a link in s to lead to, which are on the way to c/l, below it, or easily taken for it.
const places: List<(Text, worlds.Shape)> = [
  ("s", :folder),
  ("c", :folder),
  ("c/ll", :file("text")),
  ("out", :folder),
  ("out/l", :file("text")),
  ("out/via", :link("../c")),
  ("out/hop", :link("via/l")),
  ("c/l/d", :folder),
  ("c/l/d/l", :file("text")),
  ("c/l/away", :link("../../out/l")),
]

// The fake disk gives a pipe the wrong real path, so pipes are left to test/real_lists.sh.
test "wherever a replaced link leads, it's listed only if copying it would destroy nothing" {
  set_time_limit(120s)
  substitute = each(worlds.Shape.file("text"), :folder)
  start = each("../c/l", "../out/via/l", "../out/hop", "../c/ll", "../out/l", "../out/twin", "../c")
  target = start + each("", "/", "/.", "/d", "/d/l", "/d/..", "/gone", "/away", "/../ll")
  locked = each("", "out", "c/l", "c/l/d")

  var world = World {}
  for (path, shape) in places[..2] + [("s/l", :link(target)), ("c/l", substitute)] + places[2..] {
    if path.starts_with("c/l/") and substitute is not :folder { continue }
    mode = if path == locked { 0 } else { 0o755 }
    world.add(path, worlds.Node { shape, mode, nanos: 0, inode: 0 })
  }

  if substitute is :file(_) { world.nodes["out/twin"] = world.node("c/l") }
  check_report_on(world)
}

// The fake disk can't hold a device.
test "a device's contents are its numbers" {
  null = Entry { ..samples.entry(:char_device), device_numbers: (1, 3) }
  pair = samples.pair(null, Entry { ..null, device_numbers: (1, 5) })
  expect difference_line([pair], pair, :contents) == "a: device (1, 3) became (1, 5)"
}

test "the loss of any one mode bit is seen, and rightly named" {
  bit = 1 << each(0..12)
  var world = World {}
  for (top, mode) in [("s", 0o7777), ("c", 0o7777 - bit)] {
    world.add(top, worlds.Node { shape: :folder, mode: 0o700, nanos: 0, inode: 0 })
    for name in ["a", "b", "c"] {
      world.add("{top}/{name}", worlds.Node { shape: :pipe, mode, nanos: 0, inode: 0 })
    }
  }

  check_report_on(world)
  expect printed(true).contains("was stripped of mode bit {bit.to_radix(8, 4)} (")
}

test "each unit of time is as long as its title says" {
  unit = each(Unit.all)
  expect sentences.nanos_in(unit.title) == unit.nanos
}

test "folders on two devices are two folders, though their inode numbers agree" {
  make_twins(["a", "data/one", "data/two"])
  var disks = Mounts {}
  for (top, device) in [("s", 101), ("c", 102)] {
    disks.renumber(top, device, 2)
    disks.renumber("{top}/data", device, 12)
  }

  with FileInfo = take disks {
    expect report_lines(true)[0] == "Verdict: identical" and exit_code() == 0
  }
}

test "a report is the same if only their devices tell entries apart" (seed: u64) {
  world = damaged(seed, [:split_files, :join_files, :corrupt, :follow_links], spared: 0.4)
  world.put_on_disk()
  expected = printed(true)
  var disks = Mounts {}
  for path, node in world.nodes { disks.renumber(path, device: node.inode, inode: 2) }
  with FileInfo = take disks { expect printed(true) == expected }
}

test "a folder that's mounted in both trees is unknown, and nothing below it is counted" {
  make_twins(["a", "data/one", "data/two"])
  var one_data = Mounts {}
  for top in ["s", "c"] { one_data.renumber("{top}/data", 101, 2) }
  unknown = "\nUnknown (1)\n  data: is the same folder in both trees\n"

  with FileInfo = take one_data {
    expect exit_code() == 3
    expect printed(true).ends_with("ACLs.\n{unknown}")
    expect report_lines(true)[3..12].join("\n") == """
      names                  3           0           1  unknown
      kinds                  3           0           1  unknown
      contents               1           0           1  unknown
      modes                  3           0           1  unknown
      owners                 3           0           1  unknown
      groups                 3           0           1  unknown
      times                  3           0           1  unknown
      link targets           0           0           1  unknown
      shared files           0           0           1  unknown
      """

    make_file("c/a", "next")
    level_times()
    expect exit_code() == 1
    expect printed(true).ends_with("Leftovers (1)\n  a: contents differ\n{unknown}")
  }
}

// Makes three files, a link to each, and some dangling links.
fn make_linked_tree(top: Str, dangling: [Text]) {
  for number in 1..=3 {
    make_file("{top}/f{number}")
    make_link("{top}/live{number}", "f{number}")
  }

  for name in dangling { make_link("{top}/{name}", "nowhere") }
}

// Makes such a tree, and the copy that `cp -RLp` would.
fn make_followed_copy(dangling: [Text]) {
  make_linked_tree("s", dangling)
  for number in 1..=3 {
    for name in ["f", "live"] { make_file("c/{name}{number}") }
  }

  level_times()
}

const dead_links: List<Text> = ["dead1", "dead2", "dead3", "dead4"]
const dead_scripts: List<Text> = ["a.js", "b.js"]

test "a copy that follows links leaves out the dangling ones, whatever they're called" {
  dangling = each(dead_links, dead_scripts)
  make_followed_copy(dangling)
  expect exit_code() == 1
  expect findings() == [
    "Every dangling link was left out",
    "explains {dangling.size} differences, contradicted by 0 entries",
    "Every link that doesn't dangle was replaced by its target",
    "explains 3 differences, contradicted by 0 entries",
  ]
}

test "with no dangling links, every link was replaced" {
  make_followed_copy([])
  expect findings() == [
    "Every link was replaced by its target",
    "explains 3 differences, contradicted by 0 entries",
  ]
}

test "a link into a locked folder isn't unknown, and doesn't count as dangling" {
  make_file("locked/a")
  for top in ["s", "c"] {
    make_linked_tree(top, dead_links)
    make_link("{top}/barred", "../locked/a")
  }

  level_times()
  set_mode("locked", 0)
  expect exit_code() == 0 and findings() == []

  for number in 1..=3 { io.remove("c/dead{number}") }
  set_time("c", 0)
  expect findings()
    == ["Every dangling link was left out", "explains 3 differences, contradicted by 1 entry"]
  expect Aspect.all.all(aspect => grades.tally(walk("s", "c"), aspect).unknown == 0)
}

type Original = file | live_link | dangling_link | looping_link
type Fate = kept | lost | now_file
type Item { original: Original, fate: Fate, is_script: Bool }

fn make_item(top: Str, name: Str, original: Original) {
  match original {
    :file => make_file("{top}/{name}")
    :live_link => make_link("{top}/{name}", "../out/target")
    :dangling_link => make_link("{top}/{name}", "nowhere")
    :looping_link => make_link("{top}/{name}", name)
  }
}

// Makes the two trees, and returns the sentences of their causes.
fn causes_for(items: [Item]) -> List<Text> {
  make_file("out/target")
  for top in ["s", "c"] { make_folder(top) }
  for at, item in items {
    name = "n{at}{if item.is_script { ".js" } else { "" }}"
    make_item("s", name, item.original)
    if item.fate is :kept { make_item("c", name, item.original) }
    if item.fate is :now_file { make_item("c", name, :file) }
  }

  level_times()
  findings().filter(line => line.starts_with("Every "))
}

test "lost links go under the cause that fits best, in any order" (
  before: List<Item>,
  after: List<Item>,
) {
  lost = Item { original: :dangling_link, fate: :lost, is_script: each(false, true) }
  items = before + [lost, lost] + after

  // Of two that tie, the earlier wins.
  rivals = [
    ("link", items.filter(item => item.original is not :file)),
    ("dangling link", items.filter(item => item.original is :dangling_link)),
    ("entry whose name matches *.js", items.filter(item => item.is_script)),
    ("file", items.filter(item => item.original is :file)),
  ]

  scores =
    rivals.map(((_, covered)) => covered.sum(item => if item.fate is :lost { 1 } else { -1 }))
  first = causes_for(items).first() else ""
  if scores[1] > 0 and scores[1] == scores.max() {
    expect first == "Every {rivals[if scores[0] == scores[1] { 0 } else { 1 }].0} was left out"
  } else {
    expect first != "Every dangling link was left out"
  }
}

test "replaced links get the narrower cause only if fewer contradict it" (others: List<Item>) {
  replaced = Item { original: :live_link, fate: :now_file, is_script: false }
  items = others + [replaced, replaced]
  support = items.count(item => item.original is :live_link and item.fate is :now_file)
  unknown = items.count(item => item.original is :looping_link and item.fate is :now_file)
  against_all = items.count(item => item.original is not :file) - support - unknown
  against_live = items.count(item => item.original is :live_link) - support

  subject = if against_live < against_all { "link that doesn't dangle" } else { "link" }
  expect causes_for(items).filter(sentence => sentence.contains("replaced"))
    == if support > against_live { ["Every {subject} was replaced by its target"] } else { [] }
}

fn seconds_at(stamp: Str) -> Int { time.Timestamp.parse(stamp).to_parts().0 }

// Copies nine files from 2020, a second apart, and doesn't keep their times.
fn make_undated_copy() {
  (written, copied) = (seconds_at("2020-01-01T00:00:00Z"), seconds_at("2027-01-06T10:00:00Z"))
  for number in 1..=9 {
    for top in ["s", "c"] { make_file("{top}/f{number}") }
    set_time("s/f{number}", written + (number - 1) * 86_400)
    set_time("c/f{number}", copied + number)
  }

  set_time("s", written + 9 * 86_400)
  set_time("c", copied)
}

test "a span of time leaves out strays" {
  make_undated_copy()
  set_time("c/f8", seconds_at("2021-01-01T00:00:00Z"))
  set_time("c/f9", seconds_at("2099-01-01T00:00:00Z"))
  expect findings() == [
    "Every entry had its time reset to between 2027-01-06T10:00:00Z and 2027-01-06T10:00:07Z",
    "explains 8 differences, contradicted by 2 entries",
    "Leftovers (2)",
    "f8: time 2020-01-08T00:00:00Z became 2021-01-01T00:00:00Z",
    "f9: time 2020-01-09T00:00:00Z became 2099-01-01T00:00:00Z",
  ]
}

test "a copy that took two passes has one span" {
  make_undated_copy()
  for number in 5..=9 {
    set_time("c/f{number}", seconds_at("2027-01-09T10:00:00Z") + number)
  }

  expect findings() == [
    "Every entry had its time reset to between 2027-01-06T10:00:00Z and 2027-01-09T10:00:09Z",
    "explains 10 differences, contradicted by 0 entries",
  ]
}

fn give(top: Str, names: [Text], owner: Int, group: Int = 0) {
  for name in names {
    set_owner(if name == "." { "{top}" } else { "{top}/{name}" }, owner, group)
  }
}

const all_to_root: List<Text> = [
  "Every entry had its owner set to 0",
  "explains 5 differences, contradicted by 0 entries",
  "Every entry had its group set to 0",
  "explains 5 differences, contradicted by 0 entries",
]

test "a copy that lost every owner and group isn't identical" {
  names: List<Text> = [".", "a", "b", "c", "l"]
  make_twins(["a", "b", "c", "l -> nowhere"])
  give("s", names, 1001, 50)
  expect [row("owners"), row("groups")] == ["0 5 0 lost", "0 5 0 lost"] and exit_code() == 1
  expect findings() == all_to_root

  give("c", names, 1001, 50)
  expect [row("owners"), row("groups")] == ["5 0 0 preserved", "5 0 0 preserved"]
  expect exit_code() == 0
}

test "a link that was replaced by its target has the target's owner compared" {
  for path in ["s/f", "c/f", "c/l"] {
    make_file(path)
    set_owner(path, 1001)
  }

  make_link("s/l", "f")
  level_times()
  expect row("owners") == "3 0 0 preserved"

  set_owner("c/l", 0)
  expect findings()
    == ["Leftovers (2)", "l: link became a file that matches its target", "l: owner 1001 became 0"]
}

test "the owner of what can't be read is still compared" {
  make_twins(["d/", "f"])
  for top in ["s", "c"] {
    give(top, ["d", "f"], 1001)
    for name in ["d", "f"] { set_mode("{top}/{name}", 0) }
  }

  Fs.user = 1001
  expect row(each("owners", "groups", "times")) == "3 0 1 unknown" and exit_code() == 3

  Fs.user = 0
  set_owner("c/f", 1002)
  Fs.user = 1001
  expect findings()[..2] == ["Leftovers (1)", "f: owner 1001 became 1002"]
  expect row("contents") == "0 0 2 unknown" and exit_code() == 1
}

test "only a regular file whose copy has the bit is said to be set-user-ID or set-group-ID" {
  (shape, kind) = each((worlds.Shape.file("x"), "file"), (:folder, "folder"), (:pipe, "pipe"))
  (before, after) = (each(0o755, 0o6755), each(0o755, 0o2745, 0o4755, 0o7755))
  var world = World {}
  for (top, mode, owner, group) in [("s", before, 1001, 50), ("c", after, 0, 0)] {
    world.add(top, worlds.Node { shape: :folder, mode: 0o700, nanos: 0, inode: 0 })
    world.add("{top}/a", worlds.Node { shape, mode, nanos: 0, inode: 0, owner, group })
  }

  check_report_on(world)
  expect findings().has("a: owner 1001 became 0, and the copy is set-user-ID")
    == (kind == "file" and after is 0o4755 | 0o7755)
  expect findings().has("a: group 50 became 0, and the copy is set-group-ID")
    == (kind == "file" and after is 0o2745 | 0o7755)
}

test "two owners that were swapped are two causes" {
  (first, second): (List<Text>, List<Text>) = (["a1", "a2", "a3", "a4"], ["b1", "b2", "b3"])
  make_twins(first + second)
  give("s", first, 1001)
  give("s", second, 1002)
  give("c", first[..3], 1002)
  give("c", second + ["a4"], 1001)
  expect row("owners") == "2 6 0 partly preserved"
  expect findings() == [
    "Every entry whose owner was 1002 had that changed to 1001",
    "explains 3 differences, contradicted by 0 entries",
    "Every entry whose owner was 1001 had that changed to 1002",
    "explains 3 differences, contradicted by 1 entry",
  ]
}

test "a move into a container raises every owner, and one out of it lowers them" {
  (host, container, moved) = each(("s", "c", "raised"), ("c", "s", "lowered"))
  make_twins(["a", "b", "c"])
  for (name, owner) in [(".", 0), ("a", 0), ("b", 33), ("c", 1001)] {
    give(host, [name], owner)
    give(container, [name], owner + 100_000)
  }

  expect findings() == [
    "Every entry had its owner {moved} by 100000",
    "explains 4 differences, contradicted by 0 entries",
  ]
}

test "a program that now runs as someone else is left over" {
  names: List<Text> = [".", "a", "b", "d", "sg", "su"]
  make_twins(["a", "b", "d/", "sg", "su"])
  give("s", names, 1001, 50)
  for top in ["s", "c"] {
    for (name, mode) in [("su", 0o4755), ("sg", 0o2755), ("d", 0o2775)] {
      set_mode("{top}/{name}", mode)
    }
  }

  expect findings()
    == all_to_root + [
      "Leftovers (2)",
      "sg: group 50 became 0, and the copy is set-group-ID",
      "su: owner 1001 became 0, and the copy is set-user-ID",
    ]

  set_mode("c/su", 0o755)
  expect findings() == [
    "Every entry had its owner set to 0",
    "explains 6 differences, contradicted by 0 entries",
    "Every entry had its group set to 0",
    "explains 5 differences, contradicted by 0 entries",
    "Leftovers (2)",
    "sg: group 50 became 0, and the copy is set-group-ID",
    "su: mode 4755 became 0755",
  ]
}

test "only links lost their owners" {
  names: List<Text> = [".", "a", "b", "c", "l1", "l2"]
  make_twins(["a", "b", "c", "l1 -> nowhere", "l2 -> nowhere"])
  give("s", names, 1001)
  give("c", names[..4], 1001)
  expect findings()
    == ["Every link had its owner set to 0", "explains 2 differences, contradicted by 0 entries"]
}

test "one user's new number wins a tie with every file's" {
  names: List<Text> = ["a", "b", "c"]
  make_twins(names)
  give("s", names, 1001)
  give("c", names, 2001)
  expect findings() == [
    "Every entry whose owner was 1001 had that changed to 2001",
    "explains 3 differences, contradicted by 0 entries",
  ]
}

test "a file in place of a link whose target can't be read is unknown" {
  (locked, text) = each(("out/a", "wrong"), ("out", "../out/a"))
  make_file("out/a")
  make_link("s/l", "../out/a")
  make_file("c/l", text)
  level_times()
  set_mode(locked, 0)

  expect [row("names"), row("kinds"), row("contents")]
    == ["2 0 0 preserved", "1 1 0 partly preserved", "0 0 1 unknown"]
  expect ["modes", "owners", "groups", "times"].all(title => row(title) == "1 0 1 unknown")
  expect findings().last_items(2)
    == ["Unknown (1)", "l: can't read the link's target in the source: access is denied"]
  expect listed() == "l\0".bytes and exit_code() == 1
}

test "an unreadable file in place of a link is unknown" {
  make_file("out/a")
  make_link("s/l", "../out/a")
  make_file("c/l")
  level_times()
  set_mode("c/l", 0)

  expect row("contents") == "0 0 1 unknown"
  expect ["modes", "owners", "groups", "times"].all(title => row(title) == "1 0 1 unknown")
  expect findings() == [
    "Leftovers (1)",
    "l: link became a file",
    "Unknown (1)",
    "l: can't read the file in the copy: access is denied",
  ]

  expect listed() == "l\0".bytes and exit_code() == 1
}

test "a target that's of another kind than what replaced the link adds no unknown" {
  make_file("out/a")
  make_link("s/l", "../out/a")
  make_folder("c/l")
  level_times()
  set_mode("out/a", 0)
  expect findings() == ["Leftovers (1)", "l: link became a folder that doesn't match its target"]
  expect Aspect.all.all(aspect => grades.tally(walk("s", "c"), aspect).unknown == 0)
}

test "a thousand causes are counted with a comma" {
  set_time_limit(120s)
  var found = List<Pair>()
  for user in 1..=1000 {
    (old_file, new_file) = (
      Entry { ..samples.entry(), owner: u32(user) },
      Entry { ..samples.entry(), owner: u32(5000 - user) },
    )
    for number in 0..30 {
      found.push(samples.pair(old_file, new_file, "{user}-{number}"))
    }
  }

  expect report_on(found, false).contains("\nCauses (1,000)\n")
}
