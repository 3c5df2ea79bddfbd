import io
import system { FakeDisk }
import tasks
import ./entries
import ./pairs { Problem, Tree }
import ./trees { make_file, make_hard_link }

with Fs, Disk, FileInfo, FileControl = FakeDisk.new()

fn make_shared_files() {
  for tree in Tree.all {
    make_file("files/{tree.title}", "a")
    make_hard_link("files/other {tree.title}", "files/{tree.title}")
  }
}

fn input(tree: Tree) -> Input {
  file = io.open("files/{tree.title}")
  entry = entries.describe(file)
  Input { tree, file, entry }
}

test "a file that's written between two of its names is compared again" {
  make_shared_files()
  var memo = Memo.new()
  expect memo.compare(input(:source), input(:copied)).contents == :same

  _ = tasks.sleep(1s)
  io.open_to_write("files/{each(Tree.all).title}").write_at(0, "b")
  expect memo.compare(input(:source), input(:copied)).contents == :different
}

test "a file that couldn't be read isn't taken as read under its next name" {
  make_shared_files()
  var memo = Memo.new()
  for _ in 0..2 {
    Disk.read_at_yielding.answer_next(:failed(:other))
    expect memo.check_readable(input(:source)) fails Problem { tree: :source, reason: :other }
  }
}
