// Judges what the copy has in place of a link: whether it's that link's target, whether it holds
// the target's name, and whether the link leads to it.
import file_details
import io
import system
import ./contents { Input }
import ./entries { reading }
import ./follow { last_reached, path_through }
import ./memo { Memo }
import ./pairs { Entry, Pair }
import ./places

// What the copy has in a link's place, and the target that the link names.
pub data Substitute { folder: read io.Folder, name: Str, entry: Entry, link_target: List<u8> }

// Some tools store a link as a file that holds the target's name.
fn Substitute.holds_text(self, text: [u8]) -> Bool {
  @entry.kind is :file
    and @entry.size == text.size
    and reading(:copied, () => @folder.read(@name, text.size)) == text
}

// Whether the link at `path` leads to this very entry, or below it. Another name for the same file
// doesn't count, since the file would outlive this one.
fn Substitute.is_reached_by(self, path: Path) -> Bool {
  // An absolute target can be followed even if the link's own path is too long.
  target = system.decode_file_name(@link_target)
  reached =
    last_reached(if target.starts_with("/") { target } else { path.display() }) else return false
  places.steps(reached).any(step => {
    step.name == @name
      and step.is_in(
        entries.describe(@folder).id,
        () => places.real_path_of(@folder.handle, @folder.name),
      )
  })
}

// Sizes settle nothing, since a target in /proc or /sys reports a wrong one. A file that matches is
// evidence about line endings too, so this notes those in the pair.
fn Substitute.matches_file(
  self,
  edit pair: Pair,
  path: Path,
  target: Entry,
  edit memo: Memo,
) -> Bool {
  source = Input {
    tree: :source,
    file: reading(:source, () => file_details.open_regular_file(path)),
    entry: target,
  }

  copied = Input { tree: :copied, file: reading(:copied, () => @folder.open(@name)), entry: @entry }
  found = memo.compare(source, copied)
  if found.contents is not :same { return false }
  (pair.contents, pair.source_endings) = (found.contents, found.source_endings)
  true
}

// What's in the two folders is compared later, entry by entry. This only tells a copy of the target
// from an unrelated folder.
fn Substitute.matches_folder(self, path: Path) -> Bool {
  source_names = Set.of(reading(:source, () => io.list_names(path)))
  copied_names = Set.of(reading(:copied, () => @folder.list_names(@name)))
  source_names == copied_names or source_names.has_any(copied_names)
}

fn Substitute.matches(self, edit pair: Pair, path: Path, target: Entry, edit memo: Memo) -> Bool {
  target.kind == @entry.kind and match target.kind {
    :file => @matches_file(edit pair, path, target, edit memo)
    :folder => @matches_folder(path)
    else => target.device_numbers == @entry.device_numbers
  }
}

// This and `check_target` each answer one question about a pair whose source is a link, or fail
// with a Problem.
pub fn check_name(edit pair: Pair, substitute: Substitute) {
  pair.replacement.holds_name = substitute.holds_text(substitute.link_target)
}

pub fn check_target(edit pair: Pair, source_top: Path, substitute: Substitute, edit memo: Memo) {
  path = path_through(source_top, pair.path)
  if reading(:source, () => entries.resolve(path)) is some(target)
      and substitute.matches(edit pair, path, target, edit memo) {
    pair.replacement.is_target = true
    pair.source = :present(target)
  } else {
    pair.replacement.is_target = false
  }
}

// Finds out whether the link leads to what replaced it. This comes after `check_target`.
pub fn check_lead(edit pair: Pair, source_top: Path, substitute: Substitute) {
  // A target that was read and is another file is elsewhere, which saves following it again.
  if pair.source.of_kind(:file) is some(target) and target.id != substitute.entry.id { return }

  pair.replacement.lead = :untold  // It stays so if the rest fails.
  path = path_through(source_top, pair.path)
  leads_here = reading(:source, () => substitute.is_reached_by(path))
  pair.replacement.lead = if leads_here { :here } else { :elsewhere }
}
