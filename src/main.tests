// These tests run the real main on a simulated machine.
import file_details
import io
import sim
import system
import server/scenarios {
  CommandResult, check_all_or_nothing, check_concurrent, main_host, read_file, read_file_bytes,
  run_command, set_disk_fault, start_command, wait, write_file,
}
import ./results { findings_in }
import ./trees {
  level_times, make_file, make_folder, make_hard_link, make_link, make_twins, set_mode, set_owner,
  set_time, switch_link,
}

// Runs a scene once `make` has filled the trees s and c. All their times start out the same.
fn with_trees(make: fn(), scene: fn()) {
  scenarios.run(main, autostart: false, () => {
    main_host().run_function(() => {
      for top in ["s", "c"] { make_folder(top) }
      make()
      level_times()
    })

    scene()
  })
}

fn with_twins(scene: fn()) { with_trees(() => make_twins(["a", "b"]), scene) }

const identical_report = """
  Verdict: identical

                      kept   different     unknown  grade
  names                  3           0           0  preserved
  kinds                  3           0           0  preserved
  contents               2           0           0  preserved
  modes                  3           0           0  preserved
  owners                 3           0           0  preserved
  groups                 3           0           0  preserved
  times                  3           0           0  preserved
  link targets           0           0           0  none to compare
  shared files           0           0           0  none to compare
  Not compared: access times, extended attributes and ACLs.

  """

test "identical trees" with scenarios {
  with_twins(() => {
    expect run_command("s c") == CommandResult { stdout: identical_report }
  })
}

test "a difference is printed" with scenarios {
  with_twins(() => {
    write_file("c/b", "longer")
    run = run_command("s c")
    expect run.exit_code == 1
    expect run.stdout.starts_with("Verdict: different\n")
    expect run.stdout.contains("\n  b: contents differ, and 4 bytes became 6\n")
  })
}

test "--all lists every difference under its cause" with scenarios {
  with_twins(() => {
    for name in ["w", "x", "y", "z"] { write_file("s/{name}.log", "1") }
    last = "      z.log: file is missing from the copy\n"
    expect not run_command("s c").stdout.contains(last)
    expect run_command("--all s c").stdout.contains(last)
    expect run_command("-a s c") == run_command("--all s c")
  })
}

test "--help prints the usage" with scenarios {
  with_twins(() => {
    run = run_command("--help")
    expect (run.exit_code, run.stdout.lines()[0]) == (0, "usage: faithful [options] SOURCE COPY")
  })
}

test "an unreadable entry prevents a verdict of identical" with scenarios {
  with_twins(() => {
    main_host().edit_disk(disk => disk.denied = ["c/b"])
    run = run_command("s c")
    expect run.exit_code == 3
    expect run.stdout.starts_with("Verdict: unknown.")
    expect run.stdout.lines().last_items(2)
      == ["Unknown (1)", "  b: can't read the entry in the copy: access is denied"]
  })
}

test "there's no verdict without two folders" with scenarios {
  with_twins(() => {
    expect run_command("s x")
      == CommandResult { exit_code: 2, stderr: "faithful: \"x\": no such file or folder\n" }
    expect run_command("s ./s/")
      == CommandResult { exit_code: 2, stderr: "faithful: SOURCE and COPY are the same folder\n" }
    expect run_command("s/a c/a").exit_code == 2
    expect run_command("s").exit_code == 2
  })
}

// Checks the list and the exit code, and that --list changes nothing that's printed.
fn expect_list(list: [u8], exit_code: Int, operands: Str = "s c") {
  run = run_command("--list todo {operands}")
  expect run == run_command(operands) and run.exit_code == exit_code
  expect read_file_bytes("todo") == copy list
}

test "the list has all that's under a cause, with or without --all" with scenarios {
  with_trees(
    () => {
      make_twins(["a", "b", "c", "d", "e", "f"])
      for name in ["a", "b", "c", "d", "e"] { set_mode("s/{name}", 0o664) }
    },
    () => {
      expect run_command("s c").stdout.contains("and 2 more (--all lists them)")
      expect_list("a\0b\0c\0d\0e\0", 1, each("s c", "--all s c"))
    },
  )
}

test "the list has each of the source's paths that differs, once" with scenarios {
  with_trees(
    () => {
      make_twins(["a", "k"])
      for path in ["s/d.txt", "s/d/x", "s/d/y", "c/extra"] { make_file(path) }
      set_mode("c", 0o700)
      set_mode("c/a", 0o604)
      set_owner("c/a", 1001)
    },
    () => expect_list(".\0a\0d\0d.txt\0d/x\0d/y\0", 1),
  )
}

test "an old list is emptied if there's nothing to copy" with scenarios {
  has_extra = each(false, true)
  with_trees(
    () => {
      make_twins(["a"])
      if has_extra { make_file("c/extra") }
    },
    () => {
      write_file("todo", "earlier")
      expect_list("", if has_extra { 1 } else { 0 })
    },
  )
}

test "the list has split files and a replaced link, but nothing below that" with scenarios {
  with_trees(
    () => {
      make_twins(["d/x", "h1"])
      make_link("s/l", "d")
      make_hard_link("s/h2", "s/h1")
      for path in ["c/h2", "c/l/x"] { make_file(path) }
      set_mode("c/l/x", 0o600)
    },
    () => expect_list("h1\0h2\0l\0", 1),
  )
}

test "the list has names as their raw bytes" with scenarios {
  with_trees(
    () => {
      for name in ["Z", "a b", "n\nl", system.decode_file_name([0xff])] { make_file("s/{name}") }
    },
    () => expect_list(concat(["Z\0a b\0n\nl\0", [0xff, 0]]), 1),
  )
}

test "an unreadable file is listed only if it's known to differ" with scenarios {
  with_trees(
    () => {
      make_twins(["f"])
      for path in ["s/f", "c/f"] { set_mode(path, 0) }
    },
    () => {
      expect_list("", 3)
      main_host().run_function(() => set_time("c/f", 60))
      expect_list("f\0", 1)
    },
  )
}

test "a list that can't be saved is no verdict" with scenarios {
  with_twins(() => {
    expect run_command("--list nowhere/todo s c") == CommandResult {
      exit_code: 2,
      stdout: identical_report,
      stderr: "faithful: the list wasn't saved: \"nowhere/todo\": no such file or folder\n",
    }
  })
}

test "the old list stays if an operand is refused" with scenarios {
  with_twins(() => {
    write_file("todo", "earlier")
    expect run_command("--list todo {each("x c", "s x", "s s", "s/a c", "s")}").exit_code == 2
    expect read_file("todo") == "earlier"
  })
}

test "the list is never saved in a tree" with scenarios {
  with_twins(() => {
    (file, tree) = each(("s/a", "source"), ("c/a", "copy"))
    expect run_command("--list {file} s c") == CommandResult {
      exit_code: 2,
      stdout: identical_report,
      stderr: "faithful: the list wasn't saved: FILE is inside the {tree}\n",
    }

    expect read_file(file) == "text"
  })
}

test "a disk that's full leaves the old list, and is no verdict" with scenarios {
  with_twins(() => {
    for path in ["todo", "s/missing"] { write_file(path, "earlier") }
    set_disk_fault(:full)
    run = run_command("--list todo s c")
    expect (run.exit_code, run.stderr)
      == (2, "faithful: the list wasn't saved: \"todo\": the disk is full\n")
    expect read_file("todo") == "earlier"
  })
}

test "whatever fails, the list is the old one or all of the new one" with scenarios {
  with_twins(() => {
    write_file("todo", "earlier")
    check_all_or_nothing("--list todo s c")
  })
}

test "two runs that save one FILE leave one's whole list" with scenarios {
  with_twins(() => {
    for path in ["s/x", "c/y"] { write_file(path, "1") }
    check_concurrent("--list todo s c", "--list todo c s")
  })
}

test "a link to the file that replaced it isn't listed" with scenarios {
  with_trees(
    () => {
      make_file("c/f")
      make_link("via", "c")
      make_link("s/f", each("../c/f", "/here/c/f", "../via/f"))
    },
    () => {
      expect_list("", 1)
      expect findings_in(run_command("s c").stdout)
        == ["Leftovers (1)", "f: link became the file that it leads to"]
      main_host().run_function(() => set_mode("c/f", 0))
      expect_list("", 1)
    },
  )
}

test "links to what replaced them are left over, beside others that were followed" with scenarios {
  (target, against) = each(("../c/d", "0 entries"), ("../c/d/x", "1 entry"))
  with_trees(
    () => {
      for path in ["s/t", "c/f", "c/d/x"] { make_file(path) }
      for name in ["k", "l"] { make_link("s/{name}", "t") }
      for name in ["k", "l", "t"] { make_hard_link("c/{name}", "s/t") }
      make_link("s/f", "../c/f")
      make_link("s/d", target)
    },
    () => {
      expect_list("k\0l\0", 1)
      extra: List<Text> = if target == "../c/d" { [] } else { ["d/x: file is only in the copy"] }
      cause: List<Text> = [
        "Every link was replaced by its target",
        "explains 2 differences, contradicted by {against}",
        "Leftovers ({extra.size + 2})",
      ]

      expect findings_in(run_command("s c").stdout)
        == cause + extra + [
          "d: link became the folder that it leads into",
          "f: link became the file that it leads to",
        ]
    },
  )
}

test "a link to another path in the copy is listed" with scenarios {
  with_trees(
    () => {
      make_twins(["t"])
      make_link("s/l", "../c/t")
      if each(false, true) { make_hard_link("c/l", "c/t") } else { make_file("c/l") }
    },
    () => {
      expect_list("l\0", 1)
      expect findings_in(run_command("s c").stdout)
        == ["Leftovers (1)", "l: link became a file that matches its target"]
    },
  )
}

test "a link that only passes through the folder that replaced it is listed" with scenarios {
  with_trees(
    () => {
      make_file("out/a")
      make_link("s/d", "../c/d/x")
      make_link("c/d/x", "../../out/a")
    },
    () => {
      expect_list("d\0", 1)
      expect findings_in(run_command("s c").stdout) == [
        "Leftovers (2)",
        "d/x: link is only in the copy",
        "d: link became a folder that doesn't match its target",
      ]
    },
  )
}

test "two spellings of an accent are two names" with scenarios {
  (composed, decomposed) = ("caf\u{e9}", "cafe\u{301}")
  with_trees(
    () => {
      make_file("s/{composed}")
      make_file("c/{decomposed}")
    },
    () => {
      expect_list("{composed}\0", 1)
      expect findings_in(run_command("s c").stdout) == [
        "Leftovers (2)",
        "{decomposed}: file is only in the copy",
        "{composed}: file is missing from the copy",
      ]
    },
  )
}

// Runs a command, and has `meddle` run just before its nth file operation. It also returns whether
// the command got that far.
fn run_meddled(arguments: Str, n: Int, meddle: concurrent fn()) -> (CommandResult, Bool) {
  (run, meddled) = sim.pause_at_file_operation(
    n,
    1m,
    () => run_command(arguments),
    _ => main_host().run_function(meddle),
  )
  (run, meddled is not none)
}

test "a link that's switched during the run doesn't lead the list into a tree" with scenarios {
  tree = each("s", "c")
  (first, second) = each(("out", tree), (tree, "out"))
  operation = each(1..=80)
  with_trees(
    () => {
      make_file("s/a")
      make_folder("out")
      make_link("sw", first)
    },
    () => {
      (run, was_switched) =
        run_meddled("--list sw/q s c", operation, () => switch_link("sw", second))
      if operation == 80 { expect not was_switched }  // So no operation was left out.
      expect read_file("{tree}/q") is none
      if run.exit_code == 1 or (first == "out" and not was_switched) {
        expect (run.exit_code, read_file("out/q")) == (1, "a\0")
      } else {
        expect run.exit_code == 2 and run.stderr.starts_with("faithful: the list wasn't saved: ")
      }
    },
  )
}

// When each of the source's folders last changed. Even a file that came and went would show.
fn change_times() -> List<system.FileTime?> {
  folders: List<Path> = ["s", "s/d", "s/d/inner"]
  main_host().run_function(() => folders.map(path => file_details.metadata(path, false)?.changed))
}

test "whichever link changes, and whenever, nothing is made in a tree" with scenarios {
  (file, link, target) = each(
    ("out/q", "out/q", "../s/q"),
    ("last", "last", "s/q"),
    ("last", "sw", "s"),
    ("sw/q", "sw", "s/d/inner"),
    ("sw/../q", "sw", "s/d"),
    ("/dev/../here/sw/q", "sw", "s"),
    ("s/d/inner/q", "top", "out"),
  )

  operation = each(20..=100)  // The tops have been opened by then.
  with_trees(
    () => {
      make_folder("s/d/inner")
      make_file("out/q")
      for (path, to) in [("sw", "out"), ("last", "sw/q"), ("top", "s")] { make_link(path, to) }
    },
    () => {
      main_host().run_function(() => set_mode("s/d", 0o300))  // The walk can't go in.
      before = change_times()
      (run, was_switched) =
        run_meddled("--list {file} top c", operation, () => switch_link(link, target))
      if operation == 100 { expect not was_switched }
      expect change_times() == before
      expect run.exit_code == if run.stderr == "" { 1 } else { 2 }
    },
  )
}

// Holds a run up at s/a/big, when it has looked up all that's in the tops, for `meddle` to run.
fn run_held_up(meddle: fn()) -> CommandResult {
  set_disk_fault(:stalled("s/a/big"))
  process = start_command("--list todo s c")
  wait(1s)
  main_host().run_function(meddle)
  set_disk_fault(:ok)
  exit_code = process.wait_for_exit(1m) else panic("the run never ended")
  CommandResult { exit_code, stdout: process.stdout(), stderr: process.stderr() }
}

test "a passing file doesn't hide a lost one" with scenarios {
  with_trees(
    () => {
      make_twins(["a/big"])
      make_file("s/z/sub/lost")
      make_folder("c/z/sub")
    },
    () => {
      run = run_held_up(() => {
        make_file("s/z/tmp")
        io.remove("s/z/tmp")
      })

      expect run == run_command("s c") and run.exit_code == 1
      expect read_file("todo") == "z\0z/sub/lost\0"
    },
  )
}

// Folders that a run reaches after a/big.
table Later        | path: Str {
  in_source        | "s/z"
  in_copy          | "c/z"
  deeper           | "s/z/sub"
  missing          | "s/missing"
  extra            | "c/extra"
  link_target      | "out"
  in_place_of_link | "c/l"
}

fn make_later_folders() {
  make_twins(["a/big"])
  for folder in Later.all {
    for name in ["kept", "spare"] { make_file("{folder.path}/{name}") }
  }

  make_link("s/l", "../out")
}

type Change = add_file | remove_file | add_folder | set_mode | set_owner | set_time

test "folders that change before their turn are compared as they are then" (
  changes: List<(Later, Change)>,
) with scenarios {
  with_trees(
    () => make_later_folders(),
    () => {
      run = run_held_up(() => {
        for (folder, change) in changes {
          match change {
            :add_file => make_file("{folder.path}/added")
            :remove_file => io.Folder.open_to_edit(".").remove("{folder.path}/spare")
            :add_folder => make_file("{folder.path}/more/added")
            :set_mode => set_mode(folder.path, 0o700)
            :set_owner => set_owner(folder.path, 1001, 50)
            :set_time => set_time(folder.path, 60)
          }
        }
      })

      expect run == run_command("--list again s c") and read_file("todo") == read_file("again")
    },
  )
}

test "so is one that's locked or unlocked before its turn" with scenarios {
  (folder, (before, after)) = (each("s/z", "c/z"), each((0o755, 0), (0, 0o755)))
  with_trees(
    () => make_later_folders(),
    () => {
      main_host().run_function(() => set_mode(folder, before))
      expect run_held_up(() => set_mode(folder, after)) == run_command("s c")
    },
  )
}

test "a folder that has vanished or been replaced by its turn is unknown" with scenarios {
  (folder, tree) = each(("s/z", "source"), ("c/z", "copy"))
  successor = each("nothing", "folder", "file", "link")
  with_trees(
    () => make_later_folders(),
    () => {
      run = run_held_up(() => {
        io.Folder.open_to_edit(".").rename(folder, "away")
        if successor == "folder" { make_file("{folder}/other") }
        if successor == "file" { make_file(folder) }
        if successor == "link" { make_link(folder, "../away") }
      })

      [line] = run.stdout.lines().map(text => text.trim()).filter(text => text.starts_with("z"))
        else panic("expected one line")
      expect line.starts_with("z: can't read the folder in the {tree}: ")
    },
  )
}

test "the list isn't saved where a stream goes, even if a link is switched to there"
    with scenarios {
  (name, stream) = each(("stdout", "standard output"), ("stderr", "standard error"))
  operation = each(1..=80)
  with_trees(
    () => {
      make_folder("out")
      make_file("logs/q", "printed")
      make_link("sw", "out")
    },
    () => {
      // The fake disk has no such link of its own.
      main_host().run_function(() => file_details.make_symlink("/here/logs/q", "/dev/{name}"))

      (run, was_switched) =
        run_meddled("--list sw/q s c", operation, () => switch_link("sw", "logs"))
      if operation == 80 { expect not was_switched }
      expect read_file("logs/q") == "printed" and run.stdout.starts_with("Verdict: identical")
      refusal = "faithful: the list wasn't saved: FILE is where {stream} goes\n"
      expect (run.exit_code, run.stderr)
        == if read_file("out/q") is none { (2, refusal) } else { (0, "") }
    },
  )
}
