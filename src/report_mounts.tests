// What the report says of trees that have mounts in them.
import system { FakeDisk }
import ./damage { damaged }
import ./mounts { Mounts }
import ./results { exit_code, printed, report_lines }
import ./trees { level_times, make_file, make_twins }

with Fs, Disk, FileInfo, FileControl = FakeDisk.new()

test "folders on two devices are two folders, though their inode numbers agree" {
  make_twins(["a", "data/one", "data/two"])
  var disks = Mounts {}
  for (top, device) in [("s", 101), ("c", 102)] {
    disks.renumber(top, device, 2)
    disks.renumber("{top}/data", device, 12)
  }

  with FileInfo = take disks {
    expect report_lines(true)[0] == "Verdict: identical" and exit_code() == 0
  }
}

test "a report is the same if only their devices tell entries apart" (seed: u64) {
  world = damaged(seed, [:split_files, :join_files, :corrupt, :follow_links], spared: 0.4)
  world.put_on_disk()
  expected = printed(true)
  var disks = Mounts {}
  for path, node in world.nodes { disks.renumber(path, device: node.inode, inode: 2) }
  with FileInfo = take disks { expect printed(true) == expected }
}

test "a folder that's mounted in both trees is unknown, and nothing below it is counted" {
  make_twins(["a", "data/one", "data/two"])
  var one_data = Mounts {}
  for top in ["s", "c"] { one_data.renumber("{top}/data", 101, 2) }
  unknown = "\nUnknown (1)\n  data: is the same folder in both trees\n"

  with FileInfo = take one_data {
    expect exit_code() == 3
    expect printed(true).ends_with("ACLs.\n{unknown}")
    expect report_lines(true)[3..12].join("\n") == """
      names                  3           0           1  unknown
      kinds                  3           0           1  unknown
      contents               1           0           1  unknown
      modes                  3           0           1  unknown
      owners                 3           0           1  unknown
      groups                 3           0           1  unknown
      times                  3           0           1  unknown
      link targets           0           0           1  unknown
      shared files           0           0           1  unknown
      """

    make_file("c/a", "next")
    level_times()
    expect exit_code() == 1
    expect printed(true).ends_with("Leftovers (1)\n  a: contents differ\n{unknown}")
  }
}
