// Makes the paths that lead through a tree's links, and finds where one ends. It may end outside
// the source, as it did for the copying tool. No other module can make such a path.
import file_details
import io
import system

// Linux takes more links than this on one path for a loop.
const max_links = 40

// A path that leads through the links at and above `below`. `Path.any_links` wouldn't do, since it
// keeps a path inside its folder if a name has two dots next to a backslash.
pub fn path_through(source_top: Path, below: Str) -> Path {
  path = source_top.inside(below) else panic("a path from listings is a safe relative one")
  system.any_path(path.display())
}

// Returns the real path of what a path leads to. If a name on the way is missing or can't be looked
// up, it's that of the last entry before it. A loop of links has none.
pub fn last_reached(start: Str) -> Text? {
  io.real_path(system.any_path(start)) catch _ {
    io.real_path(system.any_path(try follow_by_name(start)))
  }
}

fn names_last_first(path: Str) -> List<Text> {
  path.split('/').filter(name => name is not "" | ".").map(name => "{name}").reversed()
}

// Follows a path a name at a time, and returns a path to where that ends.
fn follow_by_name(start: Str) -> Text? {
  var reached: Text = if start.starts_with("/") { "/" } else { "." }
  var names_left = names_last_first(start), links = 0
  while names_left.pop() is some(name) {
    next = system.any_path("{reached.trim_suffix("/")}/{name}")
    found = file_details.metadata(next, false) catch io.Error { reason: :denied, .. } { break }
    if found is none { break }
    if found?.kind != :link {
      reached = next.display()
      continue
    }

    links += 1
    if links > max_links { return none }

    // A link in /proc may be there, and yet not be readable.
    target = system.decode_file_name(
      file_details.link_target(next)
    ) catch io.Error { reason: :denied, .. } {
      break
    }

    if target.starts_with("/") { reached = "/" }
    names_left.append(names_last_first(target))
  }

  reached
}
