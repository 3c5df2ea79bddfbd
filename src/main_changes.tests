// What a run reports when folders change while it walks the trees.
import io
import server/scenarios {
  CommandResult, main_host, read_file, run_command, set_disk_fault, start_command, wait,
}
import ./main { with_trees }
import ./trees { make_file, make_folder, make_link, make_twins, set_mode, set_owner, set_time }

// Holds a run up at s/a/big, when it has looked up all that's in the tops, for `meddle` to run.
fn run_held_up(meddle: fn()) -> CommandResult {
  set_disk_fault(:stalled("s/a/big"))
  process = start_command("--list todo s c")
  wait(1s)
  main_host().run_function(meddle)
  set_disk_fault(:ok)
  exit_code = process.wait_for_exit(1m) else panic("the run never ended")
  CommandResult { exit_code, stdout: process.stdout(), stderr: process.stderr() }
}

test "a passing file doesn't hide a lost one" with scenarios {
  with_trees(
    () => {
      make_twins(["a/big"])
      make_file("s/z/sub/lost")
      make_folder("c/z/sub")
    },
    () => {
      run = run_held_up(() => {
        make_file("s/z/tmp")
        io.remove("s/z/tmp")
      })

      expect run == run_command("s c") and run.exit_code == 1
      expect read_file("todo") == "z\0z/sub/lost\0"
    },
  )
}

// Folders that a run reaches after a/big.
table Later        | path: Str {
  in_source        | "s/z"
  in_copy          | "c/z"
  deeper           | "s/z/sub"
  missing          | "s/missing"
  extra            | "c/extra"
  link_target      | "out"
  in_place_of_link | "c/l"
}

fn make_later_folders() {
  make_twins(["a/big"])
  for folder in Later.all {
    for name in ["kept", "spare"] { make_file("{folder.path}/{name}") }
  }

  make_link("s/l", "../out")
}

type Change = add_file | remove_file | add_folder | set_mode | set_owner | set_time

test "folders that change before their turn are compared as they are then" (
  changes: List<(Later, Change)>,
) with scenarios {
  with_trees(
    () => make_later_folders(),
    () => {
      run = run_held_up(() => {
        for (folder, change) in changes {
          match change {
            :add_file => make_file("{folder.path}/added")
            :remove_file => io.Folder.open_to_edit(".").remove("{folder.path}/spare")
            :add_folder => make_file("{folder.path}/more/added")
            :set_mode => set_mode(folder.path, 0o700)
            :set_owner => set_owner(folder.path, 1001, 50)
            :set_time => set_time(folder.path, 60)
          }
        }
      })

      expect run == run_command("--list again s c") and read_file("todo") == read_file("again")
    },
  )
}

test "a folder that's locked or unlocked before its turn is compared as it is then" with scenarios {
  (folder, (before, after)) = (each("s/z", "c/z"), each((0o755, 0), (0, 0o755)))
  with_trees(
    () => make_later_folders(),
    () => {
      main_host().run_function(() => set_mode(folder, before))
      expect run_held_up(() => set_mode(folder, after)) == run_command("s c")
    },
  )
}

test "a folder that has vanished or been replaced by its turn is unknown" with scenarios {
  (folder, tree) = each(("s/z", "source"), ("c/z", "copy"))
  successor = each("nothing", "folder", "file", "link")
  with_trees(
    () => make_later_folders(),
    () => {
      run = run_held_up(() => {
        io.Folder.open_to_edit(".").rename(folder, "away")
        if successor == "folder" { make_file("{folder}/other") }
        if successor == "file" { make_file(folder) }
        if successor == "link" { make_link(folder, "../away") }
      })

      [line] = run.stdout.lines().map(text => text.trim()).filter(text => text.starts_with("z"))
        else panic("expected one line")
      expect line.starts_with("z: can't read the folder in the {tree}: ")
    },
  )
}
