// Checks the printed report against a model, on generated trees.
import sim
import system { FakeDisk }
import ./damage { Damage, damaged }
import ./results { check_report_on, printed, report_lines }
import ./trees { level_times, make_file, make_folder, make_link, set_mode, set_time }
import ./worlds { World }

with Fs, Disk, FileInfo, FileControl = FakeDisk.new()

table Body | text: Str {
  empty    | ""
  unix     | "a\n"
  windows  | "a\r\n"
}

// With so few values, many entries differ alike, and so have a cause.
type Shape = absent | file(Body) | link(is_absolute: Bool) | folder(has_child: Bool)
type Node { shape: Shape, is_private: Bool, is_late: Bool }

fn make(path: Str, shape: Shape) {
  match shape {
    :absent => {}
    :file(body) => make_file(path, body.text)
    :link(is_absolute) => make_link(path, if is_absolute { "/nowhere" } else { "nowhere" })
    :folder(has_child) => if has_child { make_file("{path}/child") } else { make_folder(path) }
  }
}

fn make_trees(nodes: [(Node, Node)]) {
  var placed = List<(Text, Node)>()
  for at, (source, copied) in nodes { placed += [("s/n{at}", source), ("c/n{at}", copied)] }
  for top in ["s", "c"] { make_folder(top) }
  for (path, node) in placed { make(path, node.shape) }
  level_times()
  for (path, node) in placed {
    if node.is_private and node.shape is :file(_) | :folder(_) { set_mode(path, 0o700) }
    if node.is_late and node.shape is not :absent { set_time(path, 3600) }
  }
}

// Each difference, as its path and a phrase that its line has.
fn model(name: Str, source: Node, copied: Node) -> List<(Text, Text)> {
  var expected = List<(Text, Text)>()
  (had_child, has_child) = (source.shape == :folder(true), copied.shape == :folder(true))
  if had_child != has_child {
    expected.push(("{name}/child", if had_child { "is missing" } else { "is only in" }))
  }

  match (source.shape, copied.shape) {
    (:absent, :absent) => {}
    (_, :absent) => expected.push((name, "is missing"))
    (:absent, _) => expected.push((name, "is only in"))
    (:file(_), :file(_)) | (:link(_), :link(_)) | (:folder(_), :folder(_)) => {
      is_changed = source.shape != copied.shape
      is_link = source.shape is :link(_)
      if is_changed and source.shape is :file(_) { expected.push((name, ": contents")) }
      if is_changed and is_link { expected.push((name, ": target")) }
      if source.is_private != copied.is_private and not is_link { expected.push((name, ": mode")) }
      if source.is_late != copied.is_late { expected.push((name, ": time")) }
    }
    else => expected.push((name, "became a "))
  }

  expected
}

test "the full report has each difference once, and no others" (nodes: List<(Node, Node)>) {
  make_trees(nodes)
  var expected = List<(Text, Text)>()
  for at, (source, copied) in nodes { expected += model("n{at}", source, copied) }

  lines = report_lines(true)
  expect lines[0] == if expected.is_empty() { "Verdict: identical" } else { "Verdict: different" }
  shown = lines.filter(line => line.starts_with("  ") and line.contains(": "))
  expect shown.size == expected.size
  for (path, phrase) in expected {
    expect shown.count(line => line.contains(" {path}: ") and line.contains(phrase)) == 1
  }
}

test "an undamaged copy of any source is identical" (seed: u64) {
  damaged(seed, [], share: 0.7).put_on_disk()
  expect report_lines(true)[0] == "Verdict: identical"
}

test "each blanket damage is given its own cause" {
  done = each(Damage.all.filter(damage => damage.sentence != ""))
  check_report_on(damaged(1, [done]))
  causes = report_lines(true).filter(line => line.starts_with("  Every "))
  expect causes.join("\n").contains("Every {done.sentence}")
}

test "the report is true of a copy that has any two kinds of damage" {
  set_time_limit(120s)
  first = each(0..Damage.all.size)
  second = each(first..Damage.all.size)
  damages = [Damage.all[first], Damage.all[second]]
  check_report_on(damaged(u64(first * 100 + second), damages, spared: 0.1))
}

test "the report is true of any mix of damage" (seed: u64, damages: List<Damage>) {
  (share, spared) = (sim.one_of([0.4, 0.7, 1.0]), sim.one_of([0.0, 0.1, 0.4]))
  check_report_on(damaged(seed, damages, share, spared))
}

// Places for a link in s to lead to, which are on the way to c/l, below it, or easily taken for it.
const places: List<(Text, worlds.Shape)> = [
  ("s", :folder),
  ("c", :folder),
  ("c/ll", :file("text")),
  ("out", :folder),
  ("out/l", :file("text")),
  ("out/via", :link("../c")),
  ("out/hop", :link("via/l")),
  ("c/l/d", :folder),
  ("c/l/d/l", :file("text")),
  ("c/l/away", :link("../../out/l")),
]

// The fake disk gives a pipe the wrong real path, so pipes are left to test/real_lists.sh.
test "wherever a replaced link leads, it's listed only if copying it would destroy nothing" {
  set_time_limit(120s)
  substitute = each(worlds.Shape.file("text"), :folder)
  start = each("../c/l", "../out/via/l", "../out/hop", "../c/ll", "../out/l", "../out/twin", "../c")
  target = start + each("", "/", "/.", "/d", "/d/l", "/d/..", "/gone", "/away", "/../ll")
  locked = each("", "out", "c/l", "c/l/d")

  var world = World {}
  for (path, shape) in places[..2] + [("s/l", :link(target)), ("c/l", substitute)] + places[2..] {
    if path.starts_with("c/l/") and substitute is not :folder { continue }
    mode = if path == locked { 0 } else { 0o755 }
    world.add(path, worlds.Node { shape, mode, nanos: 0, inode: 0 })
  }

  if substitute is :file(_) { world.nodes["out/twin"] = world.node("c/l") }
  check_report_on(world)
}

test "the loss of any one mode bit is seen, and rightly named" {
  bit = 1 << each(0..12)
  var world = World {}
  for (top, mode) in [("s", 0o7777), ("c", 0o7777 - bit)] {
    world.add(top, worlds.Node { shape: :folder, mode: 0o700, nanos: 0, inode: 0 })
    for name in ["a", "b", "c"] {
      world.add("{top}/{name}", worlds.Node { shape: :pipe, mode, nanos: 0, inode: 0 })
    }
  }

  check_report_on(world)
  expect printed(true).contains("was stripped of mode bit {bit.to_radix(8, 4)} (")
}
