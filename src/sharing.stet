// Compares which names share one file. Inode numbers mean nothing from one tree to the other, so it
// compares the groups of names.
import ./pairs { FileId, Pair, Sharing, Tree }

// A name that's missing or has changed kind is a difference already. It's left out here, so that it
// doesn't make another for each name that it shared a file with.
// So is one behind a link, which the source doesn't really have.
fn shared_file(pair: Pair, tree: Tree) -> FileId? {
  if pair.is_behind_link { return none }
  :present(entry) = pair.side(tree) else return none
  if entry.has_other_names and pair.outcome(:kinds) is :kept { entry.id } else { none }
}

// Whether the names at two positions lead to one file in this tree.
spec fn are_joined(pairs: [Pair], tree: Tree, a: Int, b: Int) -> Bool {
  if not (0 <= a < pairs.size and 0 <= b < pairs.size) { return false }
  a == b
    or (shared_file(pairs[a], tree) is not none
      and shared_file(pairs[a], tree) == shared_file(pairs[b], tree))
}

spec fn names_for(pairs: [Pair], tree: Tree, at: Int) -> Int {
  range_list(0, pairs.size).count(name => are_joined(pairs, tree, at, name))
}

// Whether `stray` is a name that shares a file with `at` in one tree and not in the other, or is
// none because there's no such name.
spec fn is_stray(stray: Size?, pairs: [Pair], at: Int, one: Tree, other: Tree) -> Bool {
  if stray is some(name) {
    return are_joined(pairs, one, at, name) and not are_joined(pairs, other, at, name)
  }

  every name in 0..pairs.size {
    if are_joined(pairs, one, at, name) { are_joined(pairs, other, at, name) }
  }
}

// Numbers the file that each pair names in one tree, by the position of that file's first name.
fn number_files(pairs: [Pair], tree: Tree) -> List<Size> {
  claim result.size == pairs.size
  claim every at, first in result { first <= at and result[first] == first }
  claim every a in 0..pairs.size, b in 0..pairs.size {
    (result[a] == result[b]) == are_joined(pairs, tree, a, b)
  }

  var first_names = Map<FileId, Size>(), numbers = List<Size>()
  for at, pair in pairs {
    invariant every id, first in first_names {
      first < at and shared_file(pairs[first], tree) == id
    }

    invariant every done in 0..at {
      if shared_file(pairs[done], tree) is some(id) {
        first_names.get(id) == numbers[done]
      } else {
        numbers[done] == done
      }
    }

    invariant every done, first in numbers { first <= done }

    numbers.push(
      if shared_file(pair, tree) is some(id) { first_names.get_or_insert(id, at) } else { at }
    )
  }

  numbers
}

type Group {
  size: Size = 0,
  stray: Size? = none,  // a name that the other tree doesn't keep with the group's first
}

fn group_names(files: [Size], other_files: [Size]) -> List<Group> {
  proved require other_files.size == files.size and every first in files { first < files.size }
  claim result.size == files.size
  claim every first, group in result { group.size == files.count(file => file == first) }
  claim every first, group in result {
    if group.stray is some(name) {
      name < files.size and files[name] == first and other_files[name] != other_files[first]
    }
  }

  claim every at, first in files {
    if result[first].stray is none { other_files[at] == other_files[first] }
  }

  var groups = List.filled(files.size, Group {})
  for at, first in files {
    groups[first].size += 1
    if other_files[at] != other_files[first] { groups[first].stray = at }
  }

  groups
}

// Returns a name in the group that the other tree doesn't keep with the name `at`.
fn Group.stray_from(self, at: Size, first: Size, other_files: [Size]) -> Size? {
  if other_files[at] != other_files[first] { first } else { @stray }
}

// Fills in the `sharing` of every pair.
pub fn compare(edit pairs: List<Pair>) {
  claim pairs.size == (old pairs).size
  claim every at, pair in pairs {
    pair == Pair { ..(old pairs)[at], sharing: pair.sharing }
      and is_stray(pair.sharing.parted_from, old pairs, at, :source, :copied)
      and is_stray(pair.sharing.joined_to, old pairs, at, :copied, :source)
  }

  claim every at, pair in pairs {
    pair.sharing.names_in_source == names_for(old pairs, :source, at)
      and pair.sharing.names_in_copy == names_for(old pairs, :copied, at)
  }

  (sources, copies) = (number_files(pairs, :source), number_files(pairs, :copied))
  (source_groups, copied_groups) = (group_names(sources, copies), group_names(copies, sources))
  for at in 0..pairs.size {
    (source, copied) = (source_groups[sources[at]], copied_groups[copies[at]])
    pairs[at].sharing = Sharing {
      names_in_source: source.size,
      names_in_copy: copied.size,
      parted_from: source.stray_from(at, sources[at], copies),
      joined_to: copied.stray_from(at, copies[at], sources),
    }
  }
}
