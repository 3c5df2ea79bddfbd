// Saves a file, but never in either tree or over what's printed. This is the only way that the
// program writes one.
import file_details
import io
import system
import ./entries
import ./output_streams
import ./pairs { FileId, Pair, Tree }
import ./pinned_file { PinnedFile }
import ./real_paths

// Saving the file would have changed this tree.
pub data InTree { tree: Tree }

// Whether the walk met this entry in a tree. What's behind a source's link may be anywhere.
fn was_met(pairs: [Pair], tree: Tree, id: FileId) -> Bool {
  pairs.any(pair => {
    is_borrowed = tree is :source and (pair.is_followed_link() or pair.is_behind_link)
    not is_borrowed and pair.side(tree) is :present(entry) and entry.id == id
  })
}

// Whether the file is in a folder that the walk met, as a second mount of one is, or anywhere below
// the top. That's the top that was walked, wherever its path leads by now.
fn is_in_tree(pinned: PinnedFile, tree: Tree, top: Path, pairs: [Pair]) -> Bool {
  if was_met(pairs, tree, entries.describe(pinned.folder).id) { return true }

  top_id = match pairs[0].side(tree) {
    :present(entry) => entry.id
    :absent | :unreadable => entries.resolve(top)?.id else fail io.error(top, :missing)
  }

  folder = real_paths.real_path_of(pinned.folder, pinned.path.display())
  real_paths.steps("{folder}/{system.decode_file_name(pinned.name)}")
    .any(step => step.is_in(top_id, () => io.real_path(top)))
}

// Whether this is where `file` was found to lead, and was then outside both tops.
spec fn is_checked(path: Path, file: Path, source_top: Path, copied_top: Path) -> Bool {
  file_details.resolve_link(file) returned path
    and io.is_within(path, source_top) returned false
    and io.is_within(path, copied_top) returned false
}

// `pairs` is what the walk of the two tops found. It fails if it can't tell where the file is.
pub fn save(file: Path, bytes: [u8], source_top: Path, copied_top: Path, pairs: [Pair]) {
  claim never uses files except [files.read, io.save, PinnedFile.open, PinnedFile.save]
  claim before io.save(path, _, _) { is_checked(path, file, source_top, copied_top) }
  claim before PinnedFile.open(path) { is_checked(path, file, source_top, copied_top) }

  // A path may lead somewhere else each time it's followed. So none is written to, unless it's a
  // name such as /dev/null, whose links are the system's own.
  claim before io.save(path, _, _) {
    path.parent()?.display() is some("/dev" | "/dev/fd" | "/dev/pts")
  }

  claim before PinnedFile.save(pinned, _) {
    is_in_tree(pinned, :source, source_top, pairs) returned false
      and is_in_tree(pinned, :copied, copied_top, pairs) returned false
  }

  claim before io.save(_, _, _) {
    any file_details.metadata(path, follows) returned found {
      path == file and follows and output_streams.check_apart(found) returned _
    }
  }

  claim before PinnedFile.save(pinned, _) {
    any PinnedFile.occupant(asked) returned found {
      asked == pinned and output_streams.check_apart(found) returned _
    }
  }

  claim if succeeds {
    any PinnedFile.save(_, saved) returned _ { saved == bytes }
      or any io.save(_, saved, is_durable) returned _ { saved == bytes and is_durable }
  }

  output_streams.check_apart(file_details.metadata(file, true))

  // A save follows a link even if it dangles, and `is_within` doesn't.
  target = file_details.resolve_link(file)
  if io.is_within(target, source_top) { fail InTree { tree: :source } }
  if io.is_within(target, copied_top) { fail InTree { tree: :copied } }

  // A device or a descriptor is written in place, so it mustn't be another name for a tree's file.
  if target.parent()?.display() is some("/dev" | "/dev/fd" | "/dev/pts") {
    if entries.resolve(target) is some(entry) {
      for tree in Tree.all {
        if was_met(pairs, tree, entry.id) { fail InTree { tree } }
      }
    }

    return io.save(target, bytes)
  }

  // A link may have changed since those checks, so they're made again on the open folder.
  pinned = PinnedFile.open(target)
  output_streams.check_apart(pinned.occupant())
  if is_in_tree(pinned, :source, source_top, pairs) { fail InTree { tree: :source } }
  if is_in_tree(pinned, :copied, copied_top, pairs) { fail InTree { tree: :copied } }
  pinned.save(bytes)
}
