// What's true of a pair, for claims to use. None of this calls the code that it judges, so that it
// can't share a mistake with it.
import ./pairs { Aspect, Pair }

spec fn matches(aspect: Aspect, pair: Pair) -> Bool {
  :present(source) = pair.source else return false
  :present(copied) = pair.copied else return false
  match aspect {
    :names => true
    :kinds => source.kind == copied.kind and pair.replacement?.is_target != :yes
    :contents if source.kind == :file => pair.contents is :same
    :contents => source.device_numbers == copied.device_numbers
    :modes => source.mode == copied.mode
    :owners => source.owner == copied.owner
    :groups => source.group == copied.group
    :times => source.modified == copied.modified
    :targets => source.target == copied.target
    :sharing => pair.sharing.parted_from is none and pair.sharing.joined_to is none
  }
}

// Whether this is an aspect that the entry has, in both trees.
spec fn applies(aspect: Aspect, pair: Pair) -> Bool {
  :present(source) = pair.source else return false
  :present(copied) = pair.copied else return false
  is_same_kind = source.kind == copied.kind
  match aspect {
    :names | :kinds => true
    :contents => is_same_kind and source.kind is not :folder | :link | :pipe | :socket
    :modes => is_same_kind and source.kind != :link
    :owners | :groups | :times => is_same_kind
    :targets => is_same_kind and source.kind == :link
    :sharing => is_same_kind and (pair.sharing.names_in_source > 1 or not matches(aspect, pair))
  }
}

pub spec fn is_unread(aspect: Aspect, pair: Pair) -> Bool {
  if aspect is :names or pair.source is :absent or pair.copied is :absent { return false }
  :present(source) = pair.source else return true
  :present(copied) = pair.copied else return true
  if source.kind != copied.kind and pair.replacement?.is_target == :untold {
    has_contents = copied.kind is :file | :char_device | :block_device
    return aspect is :modes | :owners | :groups | :times or (aspect is :contents and has_contents)
  }

  aspect is :contents
    and applies(aspect, pair)
    and (source.kind == :unknown or (source.kind == :file and pair.contents is :unread))
}

pub spec fn is_kept(aspect: Aspect, pair: Pair) -> Bool {
  if aspect is :names {
    return pair.source is not :absent and pair.copied is not :absent
  }

  applies(aspect, pair) and not is_unread(aspect, pair) and matches(aspect, pair)
}

pub spec fn is_changed(aspect: Aspect, pair: Pair) -> Bool {
  if aspect is :names { return pair.source is :absent or pair.copied is :absent }
  applies(aspect, pair) and not is_unread(aspect, pair) and not matches(aspect, pair)
}

// Whether the copy is a file that runs as its owner, or as its group, whichever the aspect is.
spec fn is_set_id(aspect: Aspect, pair: Pair) -> Bool {
  :present(copied) = pair.copied else return false
  copied.kind == :file and match aspect {
    :owners => (copied.mode & 0o4000) != 0
    :groups => (copied.mode & 0o2000) != 0
    else => false
  }
}

// Whether a difference in this aspect is for the user to see, whatever cause would have made it.
pub spec fn is_singled_out(aspect: Aspect, pair: Pair) -> Bool {
  is_set_id(aspect, pair) or (aspect is :kinds and pair.replacement?.leads_here == :yes)
}

// Whether emptying the source's folder here would empty the copy's. What replaced a link is left
// out, since the source has only the link, and that differs already.
pub spec fn is_only_copy(pair: Pair) -> Bool {
  :present(source) = pair.source else return false
  :present(copied) = pair.copied else return false
  source.kind == :folder
    and source.id.device == copied.id.device
    and source.id.inode == copied.id.inode
    and pair.replacement?.is_target != :yes
    and not pair.is_behind_link
}

// Whether there may be a folder here that wasn't listed.
pub spec fn is_unlisted(pair: Pair) -> Bool {
  if is_only_copy(pair) { return true }
  source_failed = pair.problems.any(problem => problem.tree is :source)
  copy_failed = pair.problems.any(problem => problem.tree is :copied)
  match (pair.source, pair.copied) {
    (:unreadable, _) | (_, :unreadable) => true
    (:present(source), :absent) => source.kind == :folder and source_failed
    (:absent, :present(copied)) => copied.kind == :folder and copy_failed
    (:present(source), :present(copied)) => {
      has_folder = source.kind == :folder or copied.kind == :folder
      has_folder
        and ((source_failed and source.kind is :folder | :link)
          or (copy_failed and copied.kind is :folder | :link))
    }
    (:absent, :absent) => false
  }
}

pub spec fn is_in_doubt(aspect: Aspect, pair: Pair) -> Bool {
  is_unread(aspect, pair) or is_unlisted(pair)
}
