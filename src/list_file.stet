// Saves the FILE of --list, but never in either tree or over what's printed. This is the only way
// that the program writes a file.
import file_details
import io
import ./entries
import ./output_streams
import ./pairs { Tree }
import ./pinned_file { PinnedFile }
import ./walked_trees { WalkedTrees }

// Saving the file would have changed this tree.
pub data InTree { tree: Tree }

// A device or a descriptor can't be replaced, so it mustn't be another name for a tree's file.
fn write_in_place(target: Path, bytes: [u8], trees: WalkedTrees) {
  if entries.resolve(target) is some(entry) {
    if trees.has_entry(:source, entry.id) { fail InTree { tree: :source } }
    if trees.has_entry(:copied, entry.id) { fail InTree { tree: :copied } }
  }

  io.save(target, bytes)
}

// A link may have changed since `target` was checked, so the checks are made again on its folder,
// once that's held open.
fn replace_whole(target: Path, bytes: [u8], trees: WalkedTrees) {
  pinned = PinnedFile.open(target)
  output_streams.check_apart(pinned.occupant())
  if trees.has_folder_of(:source, pinned) { fail InTree { tree: :source } }
  if trees.has_folder_of(:copied, pinned) { fail InTree { tree: :copied } }
  pinned.save(bytes)
}

// Whether this is where `file` was found to lead, and was then outside both tops.
spec fn is_checked(path: Path, file: Path, trees: WalkedTrees) -> Bool {
  file_details.resolve_link(file) returned path
    and io.is_within(path, trees.source_top) returned false
    and io.is_within(path, trees.copied_top) returned false
}

// It also fails if it can't tell where the file is.
pub fn save(file: Path, bytes: [u8], trees: WalkedTrees) {
  claim never uses files except [files.read, io.save, PinnedFile.open, PinnedFile.save]
  claim before io.save(path, _, _) { is_checked(path, file, trees) }
  claim before PinnedFile.open(path) { is_checked(path, file, trees) }

  // A path may lead somewhere else each time it's followed. So none is written to, unless it's a
  // name such as /dev/null, whose links are the system's own.
  claim before io.save(path, _, _) {
    path.parent()?.display() is some("/dev" | "/dev/fd" | "/dev/pts")
  }

  claim before PinnedFile.save(pinned, _) {
    WalkedTrees.has_folder_of(trees, :source, pinned) returned false
      and WalkedTrees.has_folder_of(trees, :copied, pinned) returned false
  }

  claim before io.save(_, _, _) {
    any file_details.metadata(path, follows) returned found {
      path == file and follows and output_streams.check_apart(found) returned _
    }
  }

  claim before PinnedFile.save(pinned, _) {
    any PinnedFile.occupant(asked) returned found {
      asked == pinned and output_streams.check_apart(found) returned _
    }
  }

  claim if succeeds {
    any PinnedFile.save(_, saved) returned _ { saved == bytes }
      or any io.save(_, saved, is_durable) returned _ { saved == bytes and is_durable }
  }

  output_streams.check_apart(file_details.metadata(file, true))

  // A save follows a link even if it dangles, and `has_path` doesn't.
  target = file_details.resolve_link(file)
  if trees.has_path(:source, target) { fail InTree { tree: :source } }
  if trees.has_path(:copied, target) { fail InTree { tree: :copied } }

  if target.parent()?.display() is some("/dev" | "/dev/fd" | "/dev/pts") {
    write_in_place(target, bytes, trees)
  } else {
    replace_whole(target, bytes, trees)
  }
}
