// Saves a file, but never in either tree. This is the only module that writes one.
import file_details
import io
import ./entries
import ./pairs { FileId, Pair, Tree }

// Saving the file would have changed this tree.
pub data InTree { tree: Tree }

// Whether the walk met this folder in a tree. What's behind a source's link may be anywhere.
fn has_folder(pairs: [Pair], tree: Tree, id: FileId) -> Bool {
  pairs.any(pair => {
    is_borrowed = tree is :source and (pair.is_followed_link() or pair.is_behind_link)
    not is_borrowed and pair.side(tree).of_kind(:folder)?.id == id
  })
}

// `pairs` is what the walk of the two tops found. It fails if it can't tell where the file is.
pub fn save(file: Path, bytes: [u8], source_top: Path, copied_top: Path, pairs: [Pair]) {
  claim never uses files except [files.read, io.save]
  claim before io.save(path, _, _) {
    file_details.resolve_link(file) returned path
      and io.is_within(path, source_top) returned false
      and io.is_within(path, copied_top) returned false
  }

  // A path may lead somewhere else each time it's followed. So none is written to, unless it's a
  // name such as /dev/null, whose links are the system's own.
  claim before io.save(path, _, _) { path.parent()?.display() is some("/dev" | "/dev/fd") }

  claim if succeeds {
    any io.save(_, saved, is_durable) returned _ { saved == bytes and is_durable }
  }

  // A save follows a link even if it dangles, and `is_within` doesn't.
  target = file_details.resolve_link(file)
  if io.is_within(target, source_top) { fail InTree { tree: :source } }
  if io.is_within(target, copied_top) { fail InTree { tree: :copied } }

  // A folder that's mounted in two places has two paths, so its numbers are compared too.
  if entries.resolve(target.parent() else ".") is some(folder) {
    for tree in Tree.all {
      if has_folder(pairs, tree, folder.id) { fail InTree { tree } }
    }
  }

  io.save(target, bytes)
}
