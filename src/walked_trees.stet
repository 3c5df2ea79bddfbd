// Tells whether a file is in one of the trees. There are three ways to ask, and each catches
// something that the other two miss.
import io
import system
import ./entries
import ./pairs { FileId, Pair, Tree }
import ./pinned_file { PinnedFile }
import ./real_paths

// The two tops, and what the walk of them found.
pub data WalkedTrees { source_top: Path, copied_top: Path, pairs: [Pair] }

fn WalkedTrees.top(self, tree: Tree) -> Path {
  match tree {
    :source => @source_top
    :copied => @copied_top
  }
}

// By path, which needs nothing to be opened. Only this catches the top itself, a folder that can't
// be opened, and a device that the walk didn't meet. A link may change as soon as it has answered.
pub fn WalkedTrees.has_path(self, tree: Tree, path: Path) -> Bool { io.is_within(path, @top(tree)) }

// By device and inode number. Only this catches another name for something that the walk met, such
// as a second mount of a subfolder, or a descriptor for a file.
pub fn WalkedTrees.has_entry(self, tree: Tree, id: FileId) -> Bool {
  @pairs.any(pair => {
    // What's behind a source's link may be anywhere.
    is_borrowed = tree is :source and (pair.is_followed_link() or pair.is_behind_link)
    not is_borrowed and pair.side(tree) is :present(entry) and entry.id == id
  })
}

// By the folders above an open one. Only this catches a folder that the walk didn't reach, if the
// way to it is a second mount of the top, or a link that was switched after `has_path` answered.
fn WalkedTrees.is_above(self, tree: Tree, file: PinnedFile) -> Bool {
  top_id = @top_id(tree)
  folder = real_paths.real_path_of(file.folder, file.path.display())
  real_paths.steps("{folder}/{system.decode_file_name(file.name)}")
    .any(step => step.is_in(top_id, () => io.real_path(@top(tree))))
}

// This is the top that was walked, wherever its path leads by now.
fn WalkedTrees.top_id(self, tree: Tree) -> FileId {
  tops = @pairs.first_where(pair => pair.is_top()) else panic("every walk has a pair for the tops")
  match tops.side(tree) {
    :present(entry) => entry.id
    :absent | :unreadable =>
      entries.resolve(@top(tree))?.id else fail io.error(@top(tree), :missing)
  }
}

// Asks in the two ways that go by the open folder, which no link can mislead.
pub fn WalkedTrees.has_folder_of(self, tree: Tree, file: PinnedFile) -> Bool {
  @has_entry(tree, entries.describe(file.folder).id) or @is_above(tree, file)
}
