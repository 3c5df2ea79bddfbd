// Finds out whether what the copy has in place of a link is that link's target, whether the link
// leads to it, and which links dangle. This is the only module that follows a tree's links, and the
// target may be outside the source, as it was for the copying tool.
import file_details
import io
import system
import ./contents { Input }
import ./entries { reading }
import ./memo { Memo }
import ./pairs { Entry, Pair }
import ./places

// Linux takes more links than this on one path for a loop.
const max_links = 40

// A path that leads through the links at and above `below`. `Path.any_links` wouldn't do, since it
// keeps a path inside its folder if a name has two dots next to a backslash.
pub fn path_through(source_top: Path, below: Str) -> Path {
  path = source_top.inside(below) else panic("a path from listings is a safe relative one")
  system.any_path(path.display())
}

// Returns the real path of what a path leads to. If a name on the way is missing or can't be looked
// up, it's that of the last entry before it. A loop of links has none.
fn last_reached(start: Str) -> Text? {
  io.real_path(system.any_path(start)) catch _ {
    io.real_path(system.any_path(try follow_by_name(start)))
  }
}

fn names_last_first(path: Str) -> List<Text> {
  path.split('/').filter(name => name is not "" | ".").map(name => "{name}").reversed()
}

// Follows a path a name at a time, and returns a path to where that ends.
fn follow_by_name(start: Str) -> Text? {
  var reached: Text = if start.starts_with("/") { "/" } else { "." }
  var names_left = names_last_first(start), links = 0
  while names_left.pop() is some(name) {
    next = system.any_path("{reached.trim_suffix("/")}/{name}")
    found = file_details.metadata(next, false) catch io.Error { reason: :denied, .. } { break }
    if found is none { break }
    if found?.kind != :link {
      reached = next.display()
      continue
    }

    links += 1
    if links > max_links { return none }

    // A link in /proc may be there, and yet not be readable.
    target = system.decode_file_name(
      file_details.link_target(next)
    ) catch io.Error { reason: :denied, .. } {
      break
    }

    if target.starts_with("/") { reached = "/" }
    names_left.append(names_last_first(target))
  }

  reached
}

// What the copy has in a link's place, and the target that the link names.
pub data Substitute { folder: read io.Folder, name: Str, entry: Entry, link_target: List<u8> }

// Some tools store a link as a file that holds the target's name.
fn Substitute.holds_text(self, text: [u8]) -> Bool {
  @entry.kind is :file
    and @entry.size == text.size
    and reading(:copied, () => @folder.read(@name, text.size)) == text
}

// Whether the link at `path` leads to this very entry, or below it. Another name for the same file
// doesn't count, since the file would outlive this one.
fn Substitute.is_reached_by(self, path: Path) -> Bool {
  // An absolute target can be followed even if the link's own path is too long.
  target = system.decode_file_name(@link_target)
  reached =
    last_reached(if target.starts_with("/") { target } else { path.display() }) else return false
  places.steps(reached).any(step => {
    step.name == @name
      and step.is_in(
        entries.describe(@folder).id,
        () => places.real_path_of(@folder.handle, @folder.name),
      )
  })
}

// Sizes settle nothing, since a target in /proc or /sys reports a wrong one. A file that matches is
// evidence about line endings too, so this notes those in the pair.
fn Substitute.matches_file(
  self,
  edit pair: Pair,
  path: Path,
  target: Entry,
  edit memo: Memo,
) -> Bool {
  source = Input {
    tree: :source,
    file: reading(:source, () => file_details.open_regular_file(path)),
    entry: target,
  }

  copied = Input { tree: :copied, file: reading(:copied, () => @folder.open(@name)), entry: @entry }
  found = memo.compare(source, copied)
  if found.contents is not :same { return false }
  (pair.contents, pair.source_endings) = (found.contents, found.source_endings)
  true
}

// What's in the two folders is compared later, entry by entry. This only tells a copy of the target
// from an unrelated folder.
fn Substitute.matches_folder(self, path: Path) -> Bool {
  source_names = Set.of(reading(:source, () => io.list_names(path)))
  copied_names = Set.of(reading(:copied, () => @folder.list_names(@name)))
  source_names == copied_names or source_names.has_any(copied_names)
}

fn Substitute.matches(self, edit pair: Pair, path: Path, target: Entry, edit memo: Memo) -> Bool {
  target.kind == @entry.kind and match target.kind {
    :file => @matches_file(edit pair, path, target, edit memo)
    :folder => @matches_folder(path)
    else => target.device_numbers == @entry.device_numbers
  }
}

// This and `check_target` each answer one question about a pair whose source is a link, or fail
// with a Problem.
pub fn check_name(edit pair: Pair, substitute: Substitute) {
  pair.replacement.holds_name = substitute.holds_text(substitute.link_target)
}

pub fn check_target(edit pair: Pair, source_top: Path, substitute: Substitute, edit memo: Memo) {
  path = path_through(source_top, pair.path)
  if reading(:source, () => entries.resolve(path)) is some(target)
      and substitute.matches(edit pair, path, target, edit memo) {
    pair.replacement.is_target = true
    pair.source = :present(target)
  } else {
    pair.replacement.is_target = false
  }
}

// Finds out whether the link leads to what replaced it. This comes after `check_target`.
pub fn check_lead(edit pair: Pair, source_top: Path, substitute: Substitute) {
  // A target that was read and is another file is elsewhere, which saves following it again.
  if pair.source.of_kind(:file) is some(target) and target.id != substitute.entry.id { return }

  pair.replacement.lead = :untold  // It stays so if the rest fails.
  path = path_through(source_top, pair.path)
  leads_here = reading(:source, () => substitute.is_reached_by(path))
  pair.replacement.lead = if leads_here { :here } else { :elsewhere }
}

fn is_lost_or_followed(pair: Pair) -> Bool {
  pair.is_followed_link()
    or (pair.source.has_kind(:link) and pair.copied is :absent and not pair.is_in_lone_folder)
}

// Fills in `dangles`, which only causes use, so a failure here is no Problem.
pub fn find_dangling(edit pairs: List<Pair>, source_top: Path) {
  claim pairs.size == (old pairs).size
  claim every at, pair in pairs { pair == Pair { ..(old pairs)[at], dangles: pair.dangles } }

  // A link may lead to a mount that hangs, so none is followed unless a cause could come of it.
  if not pairs.any(pair => is_lost_or_followed(pair)) { return }

  for edit pair in pairs {
    if pair.is_followed_link() {
      pair.dangles = false
    } else if pair.source.of_kind(:link) is some(link) and not pair.is_in_lone_folder {
      path = path_through(source_top, pair.path)
      pair.dangles = entries.is_dangling(path, link) catch _ { continue }
    }
  }
}
