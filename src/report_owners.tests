// What the report says of owners, groups and set-ID programs.
import system { FakeDisk }
import ./results { check_report_on, exit_code, findings, row }
import ./trees { make_twins, set_mode, set_owner }
import ./worlds { World }

with Fs, Disk, FileInfo, FileControl = FakeDisk.new()

fn give(top: Str, names: [Text], owner: Int, group: Int = 0) {
  for name in names {
    set_owner(if name == "." { "{top}" } else { "{top}/{name}" }, owner, group)
  }
}

const all_to_root: List<Text> = [
  "Every entry had its owner set to 0",
  "explains 5 differences, contradicted by 0 entries",
  "Every entry had its group set to 0",
  "explains 5 differences, contradicted by 0 entries",
]

test "a copy that lost every owner and group isn't identical" {
  names: List<Text> = [".", "a", "b", "c", "l"]
  make_twins(["a", "b", "c", "l -> nowhere"])
  give("s", names, 1001, 50)
  expect [row("owners"), row("groups")] == ["0 5 0 lost", "0 5 0 lost"] and exit_code() == 1
  expect findings() == all_to_root

  give("c", names, 1001, 50)
  expect [row("owners"), row("groups")] == ["5 0 0 preserved", "5 0 0 preserved"]
  expect exit_code() == 0
}

test "the owner of what can't be read is still compared" {
  make_twins(["d/", "f"])
  for top in ["s", "c"] {
    give(top, ["d", "f"], 1001)
    for name in ["d", "f"] { set_mode("{top}/{name}", 0) }
  }

  Fs.user = 1001
  expect row(each("owners", "groups", "times")) == "3 0 1 unknown" and exit_code() == 3

  Fs.user = 0
  set_owner("c/f", 1002)
  Fs.user = 1001
  expect findings()[..2] == ["Leftovers (1)", "f: owner 1001 became 1002"]
  expect row("contents") == "0 0 2 unknown" and exit_code() == 1
}

test "only a regular file whose copy has the bit is said to be set-user-ID or set-group-ID" {
  (shape, kind) = each((worlds.Shape.file("x"), "file"), (:folder, "folder"), (:pipe, "pipe"))
  (before, after) = (each(0o755, 0o6755), each(0o755, 0o2745, 0o4755, 0o7755))
  var world = World {}
  for (top, mode, owner, group) in [("s", before, 1001, 50), ("c", after, 0, 0)] {
    world.add(top, worlds.Node { shape: :folder, mode: 0o700, nanos: 0, inode: 0 })
    world.add("{top}/a", worlds.Node { shape, mode, nanos: 0, inode: 0, owner, group })
  }

  check_report_on(world)
  expect findings().has("a: owner 1001 became 0, and the copy is set-user-ID")
    == (kind == "file" and after is 0o4755 | 0o7755)
  expect findings().has("a: group 50 became 0, and the copy is set-group-ID")
    == (kind == "file" and after is 0o2745 | 0o7755)
}

test "two owners that were swapped are two causes" {
  (first, second): (List<Text>, List<Text>) = (["a1", "a2", "a3", "a4"], ["b1", "b2", "b3"])
  make_twins(first + second)
  give("s", first, 1001)
  give("s", second, 1002)
  give("c", first[..3], 1002)
  give("c", second + ["a4"], 1001)
  expect row("owners") == "2 6 0 partly preserved"
  expect findings() == [
    "Every entry whose owner was 1002 had that changed to 1001",
    "explains 3 differences, contradicted by 0 entries",
    "Every entry whose owner was 1001 had that changed to 1002",
    "explains 3 differences, contradicted by 1 entry",
  ]
}

test "a move into a container raises every owner, and one out of it lowers them" {
  (host, container, moved) = each(("s", "c", "raised"), ("c", "s", "lowered"))
  make_twins(["a", "b", "c"])
  for (name, owner) in [(".", 0), ("a", 0), ("b", 33), ("c", 1001)] {
    give(host, [name], owner)
    give(container, [name], owner + 100_000)
  }

  expect findings() == [
    "Every entry had its owner {moved} by 100000",
    "explains 4 differences, contradicted by 0 entries",
  ]
}

test "a program that now runs as someone else is left over" {
  names: List<Text> = [".", "a", "b", "d", "sg", "su"]
  make_twins(["a", "b", "d/", "sg", "su"])
  give("s", names, 1001, 50)
  for top in ["s", "c"] {
    for (name, mode) in [("su", 0o4755), ("sg", 0o2755), ("d", 0o2775)] {
      set_mode("{top}/{name}", mode)
    }
  }

  expect findings()
    == all_to_root + [
      "Leftovers (2)",
      "sg: group 50 became 0, and the copy is set-group-ID",
      "su: owner 1001 became 0, and the copy is set-user-ID",
    ]

  set_mode("c/su", 0o755)
  expect findings() == [
    "Every entry had its owner set to 0",
    "explains 6 differences, contradicted by 0 entries",
    "Every entry had its group set to 0",
    "explains 5 differences, contradicted by 0 entries",
    "Leftovers (2)",
    "sg: group 50 became 0, and the copy is set-group-ID",
    "su: mode 4755 became 0755",
  ]
}

test "owners that only links lost get a cause about links" {
  names: List<Text> = [".", "a", "b", "c", "l1", "l2"]
  make_twins(["a", "b", "c", "l1 -> nowhere", "l2 -> nowhere"])
  give("s", names, 1001)
  give("c", names[..4], 1001)
  expect findings()
    == ["Every link had its owner set to 0", "explains 2 differences, contradicted by 0 entries"]
}

test "one user's new number wins a tie with every file's" {
  names: List<Text> = ["a", "b", "c"]
  make_twins(names)
  give("s", names, 1001)
  give("c", names, 2001)
  expect findings() == [
    "Every entry whose owner was 1001 had that changed to 2001",
    "explains 3 differences, contradicted by 0 entries",
  ]
}
