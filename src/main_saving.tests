// Where --list saves its FILE, and what happens if the disk fails or a link changes meanwhile.
import file_details
import sim
import system
import server/scenarios {
  CommandResult, check_all_or_nothing, check_concurrent, main_host, read_file, run_command,
  set_disk_fault, write_file,
}
import ./main { identical_report, with_trees, with_twins }
import ./trees { make_file, make_folder, make_link, set_mode, switch_link }

test "a list that can't be saved is no verdict" with scenarios {
  with_twins(() => {
    expect run_command("--list nowhere/todo s c") == CommandResult {
      exit_code: 2,
      stdout: identical_report,
      stderr: "faithful: the list wasn't saved: \"nowhere/todo\": no such file or folder\n",
    }
  })
}

test "the old list stays if an operand is refused" with scenarios {
  with_twins(() => {
    write_file("todo", "earlier")
    expect run_command("--list todo {each("x c", "s x", "s s", "s/a c", "s")}").exit_code == 2
    expect read_file("todo") == "earlier"
  })
}

test "the list is never saved in a tree" with scenarios {
  with_twins(() => {
    (file, tree) = each(("s/a", "source"), ("c/a", "copy"))
    expect run_command("--list {file} s c") == CommandResult {
      exit_code: 2,
      stdout: identical_report,
      stderr: "faithful: the list wasn't saved: FILE is inside the {tree}\n",
    }

    expect read_file(file) == "text"
  })
}

test "a disk that's full leaves the old list, and is no verdict" with scenarios {
  with_twins(() => {
    for path in ["todo", "s/missing"] { write_file(path, "earlier") }
    set_disk_fault(:full)
    run = run_command("--list todo s c")
    expect (run.exit_code, run.stderr)
      == (2, "faithful: the list wasn't saved: \"todo\": the disk is full\n")
    expect read_file("todo") == "earlier"
  })
}

test "whatever fails, the list is the old one or all of the new one" with scenarios {
  with_twins(() => {
    write_file("todo", "earlier")
    check_all_or_nothing("--list todo s c")
  })
}

test "two runs that save one FILE leave one's whole list" with scenarios {
  with_twins(() => {
    for path in ["s/x", "c/y"] { write_file(path, "1") }
    check_concurrent("--list todo s c", "--list todo c s")
  })
}

// Runs a command, and has `meddle` run just before its nth file operation. It also returns whether
// the command got that far.
fn run_meddled(arguments: Str, n: Int, meddle: concurrent fn()) -> (CommandResult, Bool) {
  (run, meddled) = sim.pause_at_file_operation(
    n,
    1m,
    () => run_command(arguments),
    _ => main_host().run_function(meddle),
  )
  (run, meddled is not none)
}

test "a link that's switched during the run doesn't lead the list into a tree" with scenarios {
  tree = each("s", "c")
  (first, second) = each(("out", tree), (tree, "out"))
  operation = each(1..=80)
  with_trees(
    () => {
      make_file("s/a")
      make_folder("out")
      make_link("sw", first)
    },
    () => {
      (run, was_switched) =
        run_meddled("--list sw/q s c", operation, () => switch_link("sw", second))
      if operation == 80 { expect not was_switched }  // So no operation was left out.
      expect read_file("{tree}/q") is none
      if run.exit_code == 1 or (first == "out" and not was_switched) {
        expect (run.exit_code, read_file("out/q")) == (1, "a\0")
      } else {
        expect run.exit_code == 2 and run.stderr.starts_with("faithful: the list wasn't saved: ")
      }
    },
  )
}

// When each of the source's folders last changed. Even a file that came and went would show.
fn change_times() -> List<system.FileTime?> {
  folders: List<Path> = ["s", "s/d", "s/d/inner"]
  main_host().run_function(() => folders.map(path => file_details.metadata(path, false)?.changed))
}

test "whichever link changes, and whenever, nothing is made in a tree" with scenarios {
  (file, link, target) = each(
    ("out/q", "out/q", "../s/q"),
    ("last", "last", "s/q"),
    ("last", "sw", "s"),
    ("sw/q", "sw", "s/d/inner"),
    ("sw/../q", "sw", "s/d"),
    ("/dev/../here/sw/q", "sw", "s"),
    ("s/d/inner/q", "top", "out"),
  )

  operation = each(20..=100)  // The tops have been opened by then.
  with_trees(
    () => {
      make_folder("s/d/inner")
      make_file("out/q")
      for (path, to) in [("sw", "out"), ("last", "sw/q"), ("top", "s")] { make_link(path, to) }
    },
    () => {
      main_host().run_function(() => set_mode("s/d", 0o300))  // The walk can't go in.
      before = change_times()
      (run, was_switched) =
        run_meddled("--list {file} top c", operation, () => switch_link(link, target))
      if operation == 100 { expect not was_switched }
      expect change_times() == before
      expect run.exit_code == if run.stderr == "" { 1 } else { 2 }
    },
  )
}

test "the list isn't saved where a stream goes, even if a link is switched to there"
    with scenarios {
  (name, stream) = each(("stdout", "standard output"), ("stderr", "standard error"))
  operation = each(1..=80)
  with_trees(
    () => {
      make_folder("out")
      make_file("logs/q", "printed")
      make_link("sw", "out")
    },
    () => {
      // The fake disk has no such link of its own.
      main_host().run_function(() => file_details.make_symlink("/here/logs/q", "/dev/{name}"))

      (run, was_switched) =
        run_meddled("--list sw/q s c", operation, () => switch_link("sw", "logs"))
      if operation == 80 { expect not was_switched }
      expect read_file("logs/q") == "printed" and run.stdout.starts_with("Verdict: identical")
      refusal = "faithful: the list wasn't saved: FILE is where {stream} goes\n"
      expect (run.exit_code, run.stderr)
        == if read_file("out/q") is none { (2, refusal) } else { (0, "") }
    },
  )
}
