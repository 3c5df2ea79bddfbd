// Compares which names share one file. Inode numbers mean nothing from one tree to the other, so it
// compares the groups of names.
import ./pairs { FileId, Pair, Sharing, Tree }

// A name that's missing or has changed kind is a difference already. It's left out here, so that it
// doesn't make another for each name that it shared a file with.
// So is one behind a link, which the source doesn't really have.
fn shared_file(pair: Pair, tree: Tree) -> FileId? {
  if pair.is_behind_link { return none }
  :present(entry) = pair.side(tree) else return none
  if entry.has_other_names and pair.outcome(:kinds) is :kept { entry.id } else { none }
}

// Numbers the file that each pair names in one tree, by the position of that file's first name.
fn number_files(pairs: [Pair], tree: Tree) -> List<Size> {
  var first_names = Map<FileId, Size>(), numbers = List<Size>()
  for at, pair in pairs {
    numbers.push(
      if shared_file(pair, tree) is some(id) { first_names.get_or_insert(id, at) } else { at }
    )
  }

  numbers
}

type Group {
  size: Size = 0,
  stray: Size? = none,  // a name that the other tree doesn't keep with the group's first
}

fn group_names(files: [Size], other_files: [Size]) -> List<Group> {
  var groups = List.filled(files.size, Group {})
  for at, first in files {
    groups[first].size += 1
    if other_files[at] != other_files[first] { groups[first].stray = at }
  }

  groups
}

// Returns a name in the group that the other tree doesn't keep with the name `at`.
fn Group.stray_from(self, at: Size, first: Size, other_files: [Size]) -> Size? {
  if other_files[at] != other_files[first] { first } else { @stray }
}

// Fills in the `sharing` of every pair.
pub fn compare(edit pairs: List<Pair>) {
  (sources, copies) = (number_files(pairs, :source), number_files(pairs, :copied))
  (source_groups, copied_groups) = (group_names(sources, copies), group_names(copies, sources))
  for at in 0..pairs.size {
    (source, copied) = (source_groups[sources[at]], copied_groups[copies[at]])
    pairs[at].sharing = Sharing {
      names_in_source: source.size,
      names_in_copy: copied.size,
      parted_from: source.stray_from(at, sources[at], copies),
      joined_to: copied.stray_from(at, copies[at], sources),
    }
  }
}
