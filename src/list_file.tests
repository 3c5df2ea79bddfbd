import system { FakeDisk }
import ./mounts { Mounts }
import ./trees { make_file, make_folder, make_hard_link, make_link, make_twins, set_mode }
import ./walk { walk }

with Fs, Disk, FileInfo, FileControl = FakeDisk.new()

fn save_as(file: Path) {
  pairs = walk("s", "c")
  save(file, "list", WalkedTrees { source_top: "s", copied_top: "c", pairs })
}

fn expect_refusal(file: Path, tree: Tree) {
  before = copy Fs.files
  expect save_as(file) fails InTree { tree }
  expect Fs.files == before
}

test "a file outside the trees is made or replaced" {
  make_twins(["d/a"])
  make_file("out/a")
  files: List<Path> = ["todo", "s.todo", "out/a", "s/../todo"]
  file = each(files)
  save_as(file)
  expect io.read_text(file) == "list"
}

test "a file in a tree is refused, however it's named" {
  make_twins(["d/a"])
  make_file("out/a")
  make_link("out/folder", "../s/d")
  make_link("out/live", "../c/d/a")
  make_link("out/dangling", "../c/new")
  make_link("out/chain", "dangling")
  in_source: List<Path> = ["s", "s/todo", "s/d/a", "c/../s/todo", "out/folder/../todo"]
  in_copy: List<Path> = ["c/todo", "out/live", "out/dangling", "out/chain"]
  for file in in_source { expect_refusal(file, :source) }
  for file in in_copy { expect_refusal(file, :copied) }
}

test "a file is refused in a part of a tree that the walk couldn't enter" {
  make_twins(["d/a"])
  make_file("out/a")
  make_folder("s/d/inner")
  set_mode("s/d", 0o300)
  expect_refusal("s/d/inner/todo", :source)
}

test "a file is refused in a tree's folder that's mounted elsewhere too" {
  make_twins(["d/a"])
  make_file("out/a")
  (folder, tree) = each(("s", Tree.source), ("s/d", Tree.source), ("c/d", Tree.copied))
  var twice = Mounts {}
  for path in [folder, "out"] { twice.renumber(path, device: 101, inode: 2) }
  make_link("lists/plain", "../out/todo")
  make_link("lists/dotted", ".././out/./todo")
  files: List<Path> = ["out/todo", "lists/plain", "lists/dotted"]
  with FileInfo = take twice { expect_refusal(each(files), tree) }
}

test "what a link leads to outside the source isn't part of it" {
  make_twins(["d/a"])
  make_file("out/a")
  for path in ["out/inner/b", "c/l/inner/b"] { make_file(path) }
  make_link("s/l", "../out")
  files: List<Path> = ["out/todo", "out/inner/todo", "s/l/todo"]
  file = each(files)
  save_as(file)
  expect io.read_text(file) == "list"
}

test "a tree's file is left alone when another of its names is replaced" {
  make_twins(["d/a"])
  make_file("out/a")
  make_hard_link("out/twin", "s/d/a")
  save_as("out/twin")
  expect (io.read_text("out/twin"), io.read_text("s/d/a")) == ("list", "text")
}

test "a file is saved in a folder that can't be listed or synced" {
  make_twins(["d/a"])
  make_file("out/a")
  if each(false, true) { set_mode("out", 0o300) } else { Fs.can_sync_folders = false }
  save_as("out/todo")
  expect io.read_text("out/todo") == "list"
}

test "a file that was saved outlives a power cut" {
  make_twins(["d/a"])
  make_file("out/a")
  io.sync_tree(".")
  save_as("out/a")
  Disk.restart(each(0..10))
  expect io.read_text("out/a") == "list"
}

test "a save that fails leaves no draft" {
  make_twins(["d/a"])
  make_file("out/a")
  Fs.free_bytes = 0
  expect save_as("out/a") fails io.Error { reason: :full, .. }
  expect io.list_names("out") == ["a"]
}
