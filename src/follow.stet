// Finds out whether what the copy has in place of a link is that link's target, and which links
// dangle. This is the only module that follows a link, and the target may be outside the source, as
// it was for the copying tool.
import file_details
import io
import system
import ./contents { Input }
import ./entries { reading }
import ./memo { Memo }
import ./pairs { Entry, Pair }

// A path that leads through the links at and above `below`. `Path.any_links` wouldn't do, since it
// keeps a path inside its folder if a name has two dots next to a backslash.
pub fn path_through(source_top: Path, below: Str) -> Path {
  path = source_top.inside(below) else panic("a path from listings is a safe relative one")
  system.any_path(path.display())
}

// What the copy has in a link's place.
pub data Substitute { folder: read io.Folder, name: Str, entry: Entry }

// Some tools store a link as a file that holds the target's name.
fn Substitute.holds_text(self, text: [u8]) -> Bool {
  @entry.kind is :file
    and @entry.size == text.size
    and reading(:copied, () => @folder.read(@name, text.size)) == text
}

// Sizes settle nothing, since a target in /proc or /sys reports a wrong one. A file that matches is
// evidence about line endings too, so this notes those in the pair.
fn Substitute.matches_file(
  self,
  edit pair: Pair,
  path: Path,
  target: Entry,
  edit memo: Memo,
) -> Bool {
  source = Input {
    tree: :source,
    file: reading(:source, () => file_details.open_regular_file(path)),
    entry: target,
  }

  copied = Input { tree: :copied, file: reading(:copied, () => @folder.open(@name)), entry: @entry }
  found = memo.compare(source, copied)
  if found.contents is not :same { return false }
  (pair.contents, pair.source_endings) = (found.contents, found.source_endings)
  true
}

// What's in the two folders is compared later, entry by entry. This only tells a copy of the target
// from an unrelated folder.
fn Substitute.matches_folder(self, path: Path) -> Bool {
  source_names = Set.of(reading(:source, () => io.list_names(path)))
  copied_names = Set.of(reading(:copied, () => @folder.list_names(@name)))
  source_names == copied_names or source_names.has_any(copied_names)
}

fn Substitute.matches(self, edit pair: Pair, path: Path, target: Entry, edit memo: Memo) -> Bool {
  target.kind == @entry.kind and match target.kind {
    :file => @matches_file(edit pair, path, target, edit memo)
    :folder => @matches_folder(path)
    else => target.device_numbers == @entry.device_numbers
  }
}

// This and `check_target` each answer one question about a pair whose source is a link, or fail
// with a Problem. This comes first, since the other may put the target in the link's place.
pub fn check_name(edit pair: Pair, substitute: Substitute) {
  link = pair.source.of_kind(:link) else panic("only a link has a target's name")
  pair.replacement.holds_name = substitute.holds_text(link.target)
}

pub fn check_target(edit pair: Pair, source_top: Path, substitute: Substitute, edit memo: Memo) {
  path = path_through(source_top, pair.path)
  if reading(:source, () => entries.resolve(path)) is some(target)
      and substitute.matches(edit pair, path, target, edit memo) {
    pair.replacement.is_target = true
    pair.source = :present(target)
  } else {
    pair.replacement.is_target = false
  }
}

fn is_lost_or_followed(pair: Pair) -> Bool {
  pair.is_followed_link()
    or (pair.source.has_kind(:link) and pair.copied is :absent and not pair.is_in_lone_folder)
}

// Fills in `dangles`, which only causes use, so a failure here is no Problem.
pub fn find_dangling(edit pairs: List<Pair>, source_top: Path) {
  claim pairs.size == (old pairs).size
  claim every at, pair in pairs { pair == Pair { ..(old pairs)[at], dangles: pair.dangles } }

  // A link may lead to a mount that hangs, so none is followed unless a cause could come of it.
  if not pairs.any(pair => is_lost_or_followed(pair)) { return }

  for edit pair in pairs {
    if pair.is_followed_link() {
      pair.dangles = false
    } else if pair.source.of_kind(:link) is some(link) and not pair.is_in_lone_folder {
      path = path_through(source_top, pair.path)
      pair.dangles = entries.is_dangling(path, link) catch _ { continue }
    }
  }
}
