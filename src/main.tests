// These tests run the real main on a simulated machine.
import server/scenarios { CommandResult, main_host, run_command, write_file }

fn with_trees(scene: fn()) {
  files: List<(Str, [u8])> = [("s/a", "1"), ("s/b", "2"), ("c/a", "1"), ("c/b", "2")]
  scenarios.run(main, autostart: false, files: files, scene)
}

const identical_report = """
  Verdict: identical

                      kept   different     unknown  grade
  names                  3           0           0  preserved
  kinds                  3           0           0  preserved
  contents               2           0           0  preserved
  modes                  3           0           0  preserved
  owners                 3           0           0  preserved
  groups                 3           0           0  preserved
  times                  3           0           0  preserved
  link targets           0           0           0  none to compare
  shared files           0           0           0  none to compare
  Not compared: access times, extended attributes and ACLs.

  """

test "identical trees" with scenarios {
  with_trees(() => {
    expect run_command("s c") == CommandResult { stdout: identical_report }
  })
}

test "a difference is printed" with scenarios {
  with_trees(() => {
    write_file("c/b", "22")
    run = run_command("s c")
    expect run.exit_code == 1
    expect run.stdout.starts_with("Verdict: different\n")
    expect run.stdout.contains("\n  b: contents differ, and 1 byte became 2\n")
  })
}

test "--all lists every difference under its cause" with scenarios {
  with_trees(() => {
    for name in ["w", "x", "y", "z"] { write_file("s/{name}.log", "1") }
    last = "      z.log: file is missing from the copy\n"
    expect not run_command("s c").stdout.contains(last)
    expect run_command("--all s c").stdout.contains(last)
  })
}

test "an unreadable entry prevents a verdict of identical" with scenarios {
  with_trees(() => {
    main_host().edit_disk(disk => disk.denied = ["c/b"])
    run = run_command("s c")
    expect run.exit_code == 3
    expect run.stdout.starts_with("Verdict: unknown.")
    expect run.stdout.lines().last_items(2)
      == ["Unknown (1)", "  b: can't read the entry in the copy: access is denied"]
  })
}

test "there's no verdict without two folders" with scenarios {
  with_trees(() => {
    expect run_command("s x")
      == CommandResult { exit_code: 2, stderr: "faithful: \"x\": no such file or folder\n" }
    expect run_command("s ./s/")
      == CommandResult { exit_code: 2, stderr: "faithful: SOURCE and COPY are the same folder\n" }
    expect run_command("s/a c/a").exit_code == 2
    expect run_command("s").exit_code == 2
  })
}
