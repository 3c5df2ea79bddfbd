// Finds out which of the source's links dangle.
import file_details
import io
import ./entries
import ./follow { path_through }
import ./pairs { Entry, Pair }

// Whether the link that `link` describes leads to a name that doesn't exist. It fails if the link
// itself has gone or changed since.
fn is_dangling(path: Path, link: Entry) -> Bool {
  target = entries.resolve(path)
  metadata = file_details.metadata(path, false) else fail io.error(path, :changed)
  now = Entry { ..entries.entry_of(metadata), target: link.target }
  if now != link { fail io.error(path, :changed) }
  target is none
}

fn is_lost_or_followed(pair: Pair) -> Bool {
  pair.is_followed_link()
    or (pair.source.has_kind(:link) and pair.copied is :absent and not pair.is_in_lone_folder)
}

// Fills in `dangles`, which only causes use, so a failure here is no Problem.
pub fn find(edit pairs: List<Pair>, source_top: Path) {
  claim pairs.size == (old pairs).size
  claim every at, pair in pairs { pair == Pair { ..(old pairs)[at], dangles: pair.dangles } }

  // A link may lead to a mount that hangs, so none is followed unless a cause could come of it.
  if not pairs.any(pair => is_lost_or_followed(pair)) { return }

  for edit pair in pairs {
    if pair.is_followed_link() {
      pair.dangles = false
    } else if pair.source.of_kind(:link) is some(link) and not pair.is_in_lone_folder {
      path = path_through(source_top, pair.path)
      pair.dangles = is_dangling(path, link) catch _ { continue }
    }
  }
}
