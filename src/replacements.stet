// Judges what the copy has in place of a link: whether it's that link's target, whether it holds
// the target's name, and whether the link leads to it.
import file_details
import io
import system
import ./contents { Comparison, Input }
import ./entries { reading }
import ./follow { last_reached, path_through }
import ./memo { Memo }
import ./pairs { Answer, Entry, Pair, Problem, Replacement }
import ./real_paths

// What the copy has in a link's place, and the target that the link names.
pub data Substitute { folder: read io.Folder, name: Str, entry: Entry, link_target: List<u8> }

// Some tools store a link as a file that holds the target's name.
fn Substitute.holds_name(self) -> Bool {
  @entry.kind is :file
    and @entry.size == @link_target.size
    and reading(:copied, () => @folder.read(@name, @link_target.size)) == @link_target
}

// Whether the link at `path` leads to this very entry, or below it. Another name for the same file
// doesn't count, since the file would outlive this one.
fn Substitute.is_reached_by(self, path: Path) -> Bool {
  // An absolute target can be followed even if the link's own path is too long.
  target = system.decode_file_name(@link_target)
  reached =
    last_reached(if target.starts_with("/") { target } else { path.display() }) else return false
  real_paths.steps(reached).any(step => {
    step.name == @name
      and step.is_in(
        entries.describe(@folder).id,
        () => real_paths.real_path_of(@folder.handle, @folder.name),
      )
  })
}

// Sizes settle nothing, since a target in /proc or /sys reports a wrong one.
fn Substitute.compare_with_file(self, path: Path, target: Entry, edit memo: Memo) -> Comparison {
  source = Input {
    tree: :source,
    file: reading(:source, () => file_details.open_regular_file(path)),
    entry: target,
  }

  copied = Input { tree: :copied, file: reading(:copied, () => @folder.open(@name)), entry: @entry }
  memo.compare(source, copied)
}

// What's in the two folders is compared later, entry by entry. This only tells a copy of the target
// from an unrelated folder.
fn Substitute.matches_folder(self, path: Path) -> Bool {
  source_names = Set.of(reading(:source, () => io.list_names(path)))
  copied_names = Set.of(reading(:copied, () => @folder.list_names(@name)))
  source_names == copied_names or source_names.has_any(copied_names)
}

// A link's target that the copy has in the link's place. A file's bytes have been compared.
data Match { target: Entry, bytes: Comparison? = none }

// Returns none if this isn't a copy of `target`, which is what `path` leads to.
fn Substitute.match_with(self, path: Path, target: Entry, edit memo: Memo) -> Match? {
  if target.kind != @entry.kind { return none }
  match target.kind {
    :file => {
      bytes = @compare_with_file(path, target, edit memo)
      if bytes.contents is :same { Match { target, bytes } } else { none }
    }
    :folder => if @matches_folder(path) { Match { target } } else { none }
    else => if target.device_numbers == @entry.device_numbers { Match { target } } else { none }
  }
}

// A question that fails is noted as a problem, and doesn't stop the others from being asked.
fn ask(edit pair: Pair, question: fn() -> Bool fails Problem) -> Answer {
  is_so = question() catch problem {
    pair.note(problem)
    return :untold
  }

  if is_so { :yes } else { :no }
}

// Records what replaced the pair's link. If that's the link's target, the target becomes the pair's
// source, so that the rest of the program compares it with the copy.
pub fn judge(edit pair: Pair, substitute: Substitute, source_top: Path, edit memo: Memo) {
  claim pair.replacement is not none and pair.copied == old pair.copied

  path = path_through(source_top, pair.path)
  holds_name = ask(edit pair, () => substitute.holds_name())

  var matched: Match? = none
  is_target = ask(edit pair, () => {
    target = reading(:source, () => entries.resolve(path)) else return false
    matched = substitute.match_with(path, target, edit memo)
    matched is not none
  })

  // A target that was read and is another file is elsewhere, which saves following the link again.
  is_other_file =
    matched is some(found) and found.target.kind is :file and found.target.id != substitute.entry.id
  leads_here = ask(edit pair, () => {
    not is_other_file and reading(:source, () => substitute.is_reached_by(path))
  })

  pair.replacement = Replacement { is_target, holds_name, leads_here }
  Match { target, bytes } = matched else return
  pair.source = :present(target)
  if bytes is some(same) {
    (pair.contents, pair.source_endings) = (same.contents, same.source_endings)
  }
}
