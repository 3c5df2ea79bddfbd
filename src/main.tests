// Runs the real main on a simulated machine, to test its arguments and exit codes. The files named
// main_*.tests have the other subjects, and share this one's fixture.
import server/scenarios { CommandResult, main_host, run_command, write_file }
import ./trees { level_times, make_folder, make_twins }

// Runs a scene once `make` has filled the trees s and c. All their times start out the same.
pub fn with_trees(make: fn(), scene: fn()) {
  scenarios.run(main, autostart: false, () => {
    main_host().run_function(() => {
      for top in ["s", "c"] { make_folder(top) }
      make()
      level_times()
    })

    scene()
  })
}

pub fn with_twins(scene: fn()) { with_trees(() => make_twins(["a", "b"]), scene) }

pub const identical_report = """
  Verdict: identical

                      kept   different     unknown  grade
  names                  3           0           0  preserved
  kinds                  3           0           0  preserved
  contents               2           0           0  preserved
  modes                  3           0           0  preserved
  owners                 3           0           0  preserved
  groups                 3           0           0  preserved
  times                  3           0           0  preserved
  link targets           0           0           0  none to compare
  shared files           0           0           0  none to compare
  Not compared: access times, extended attributes and ACLs.

  """

test "identical trees get the whole table, and an exit of 0" with scenarios {
  with_twins(() => {
    expect run_command("s c") == CommandResult { stdout: identical_report }
  })
}

test "a difference is printed" with scenarios {
  with_twins(() => {
    write_file("c/b", "longer")
    run = run_command("s c")
    expect run.exit_code == 1
    expect run.stdout.starts_with("Verdict: different\n")
    expect run.stdout.contains("\n  b: contents differ, and 4 bytes became 6\n")
  })
}

test "--all lists every difference under its cause" with scenarios {
  with_twins(() => {
    for name in ["w", "x", "y", "z"] { write_file("s/{name}.log", "1") }
    last = "      z.log: file is missing from the copy\n"
    expect not run_command("s c").stdout.contains(last)
    expect run_command("--all s c").stdout.contains(last)
    expect run_command("-a s c") == run_command("--all s c")
  })
}

test "--help prints the usage" with scenarios {
  with_twins(() => {
    run = run_command("--help")
    expect (run.exit_code, run.stdout.lines()[0]) == (0, "usage: faithful [options] SOURCE COPY")
  })
}

test "an unreadable entry prevents a verdict of identical" with scenarios {
  with_twins(() => {
    main_host().edit_disk(disk => disk.denied = ["c/b"])
    run = run_command("s c")
    expect run.exit_code == 3
    expect run.stdout.starts_with("Verdict: unknown.")
    expect run.stdout.lines().last_items(2)
      == ["Unknown (1)", "  b: can't read the entry in the copy: access is denied"]
  })
}

test "there's no verdict without two folders" with scenarios {
  with_twins(() => {
    expect run_command("s x")
      == CommandResult { exit_code: 2, stderr: "faithful: \"x\": no such file or folder\n" }
    expect run_command("s ./s/")
      == CommandResult { exit_code: 2, stderr: "faithful: SOURCE and COPY are the same folder\n" }
    expect run_command("s/a c/a").exit_code == 2
    expect run_command("s").exit_code == 2
  })
}
