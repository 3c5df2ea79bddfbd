// Which paths --list saves, when the real main runs on a simulated machine.
import system
import server/scenarios { main_host, read_file_bytes, run_command, write_file }
import ./main { with_trees }
import ./results { findings_in }
import ./trees { make_file, make_hard_link, make_link, make_twins, set_mode, set_owner, set_time }

// Checks the list and the exit code, and that --list changes nothing that's printed.
fn expect_list(list: [u8], exit_code: Int, operands: Str = "s c") {
  run = run_command("--list todo {operands}")
  expect run == run_command(operands) and run.exit_code == exit_code
  expect read_file_bytes("todo") == copy list
}

test "the list has all that's under a cause, with or without --all" with scenarios {
  with_trees(
    () => {
      make_twins(["a", "b", "c", "d", "e", "f"])
      for name in ["a", "b", "c", "d", "e"] { set_mode("s/{name}", 0o664) }
    },
    () => {
      expect run_command("s c").stdout.contains("and 2 more (--all lists them)")
      expect_list("a\0b\0c\0d\0e\0", 1, each("s c", "--all s c"))
    },
  )
}

test "the list has each of the source's paths that differs, once" with scenarios {
  with_trees(
    () => {
      make_twins(["a", "k"])
      for path in ["s/d.txt", "s/d/x", "s/d/y", "c/extra"] { make_file(path) }
      set_mode("c", 0o700)
      set_mode("c/a", 0o604)
      set_owner("c/a", 1001)
    },
    () => expect_list(".\0a\0d\0d.txt\0d/x\0d/y\0", 1),
  )
}

test "an old list is emptied if there's nothing to copy" with scenarios {
  has_extra = each(false, true)
  with_trees(
    () => {
      make_twins(["a"])
      if has_extra { make_file("c/extra") }
    },
    () => {
      write_file("todo", "earlier")
      expect_list("", if has_extra { 1 } else { 0 })
    },
  )
}

test "the list has split files and a replaced link, but nothing below that" with scenarios {
  with_trees(
    () => {
      make_twins(["d/x", "h1"])
      make_link("s/l", "d")
      make_hard_link("s/h2", "s/h1")
      for path in ["c/h2", "c/l/x"] { make_file(path) }
      set_mode("c/l/x", 0o600)
    },
    () => expect_list("h1\0h2\0l\0", 1),
  )
}

test "the list has names as their raw bytes" with scenarios {
  with_trees(
    () => {
      for name in ["Z", "a b", "n\nl", system.decode_file_name([0xff])] { make_file("s/{name}") }
    },
    () => expect_list(concat(["Z\0a b\0n\nl\0", [0xff, 0]]), 1),
  )
}

test "two spellings of an accent are two names" with scenarios {
  (composed, decomposed) = ("caf\u{e9}", "cafe\u{301}")
  with_trees(
    () => {
      make_file("s/{composed}")
      make_file("c/{decomposed}")
    },
    () => {
      expect_list("{composed}\0", 1)
      expect findings_in(run_command("s c").stdout) == [
        "Leftovers (2)",
        "{decomposed}: file is only in the copy",
        "{composed}: file is missing from the copy",
      ]
    },
  )
}

test "an unreadable file is listed only if it's known to differ" with scenarios {
  with_trees(
    () => {
      make_twins(["f"])
      for path in ["s/f", "c/f"] { set_mode(path, 0) }
    },
    () => {
      expect_list("", 3)
      main_host().run_function(() => set_time("c/f", 60))
      expect_list("f\0", 1)
    },
  )
}

test "a link to the file that replaced it isn't listed" with scenarios {
  with_trees(
    () => {
      make_file("c/f")
      make_link("via", "c")
      make_link("s/f", each("../c/f", "/here/c/f", "../via/f"))
    },
    () => {
      expect_list("", 1)
      expect findings_in(run_command("s c").stdout)
        == ["Leftovers (1)", "f: link became the file that it leads to"]
      main_host().run_function(() => set_mode("c/f", 0))
      expect_list("", 1)
    },
  )
}

test "links to what replaced them are left over, beside others that were followed" with scenarios {
  (target, against) = each(("../c/d", "0 entries"), ("../c/d/x", "1 entry"))
  with_trees(
    () => {
      for path in ["s/t", "c/f", "c/d/x"] { make_file(path) }
      for name in ["k", "l"] { make_link("s/{name}", "t") }
      for name in ["k", "l", "t"] { make_hard_link("c/{name}", "s/t") }
      make_link("s/f", "../c/f")
      make_link("s/d", target)
    },
    () => {
      expect_list("k\0l\0", 1)
      extra: List<Text> = if target == "../c/d" { [] } else { ["d/x: file is only in the copy"] }
      cause: List<Text> = [
        "Every link was replaced by its target",
        "explains 2 differences, contradicted by {against}",
        "Leftovers ({extra.size + 2})",
      ]

      expect findings_in(run_command("s c").stdout)
        == cause + extra + [
          "d: link became the folder that it leads into",
          "f: link became the file that it leads to",
        ]
    },
  )
}

test "a link to another path in the copy is listed" with scenarios {
  with_trees(
    () => {
      make_twins(["t"])
      make_link("s/l", "../c/t")
      if each(false, true) { make_hard_link("c/l", "c/t") } else { make_file("c/l") }
    },
    () => {
      expect_list("l\0", 1)
      expect findings_in(run_command("s c").stdout)
        == ["Leftovers (1)", "l: link became a file that matches its target"]
    },
  )
}

test "a link that only passes through the folder that replaced it is listed" with scenarios {
  with_trees(
    () => {
      make_file("out/a")
      make_link("s/d", "../c/d/x")
      make_link("c/d/x", "../../out/a")
    },
    () => {
      expect_list("d\0", 1)
      expect findings_in(run_command("s c").stdout) == [
        "Leftovers (2)",
        "d/x: link is only in the copy",
        "d: link became a folder that doesn't match its target",
      ]
    },
  )
}
