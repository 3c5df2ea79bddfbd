// Reads one entry of one tree. A name is looked up in an open folder, so one that's swapped during
// the run can't lead elsewhere, and a tree can be of any depth. The tops and the targets of links
// have only a Path. That's followed anew each time, through any links, and its length is limited.
import file_details { Opened }
import io
import system { FileTime }
import unix { FileInfo, Metadata }
import ./pairs { Entry, FileId, Problem, Tree }

pub fn problem_in(tree: Tree, failure: io.Error) -> Problem {
  Problem { tree, reason: failure.reason }
}

// Runs a step that reads one tree, and turns its failure into a Problem.
pub fn reading<T: Owned>(tree: Tree, step: fn() -> T fails io.Error) -> T {
  step() catch e { fail problem_in(tree, e) }
}

pub fn entry_of(metadata: Metadata) -> Entry {
  Entry {
    kind: metadata.kind,
    mode: metadata.mode,
    owner: u32(metadata.user),
    group: u32(metadata.group),
    modified: metadata.modified,
    size: metadata.size,
    device_numbers: (metadata.major, metadata.minor),
    id: FileId { device: metadata.device, inode: metadata.inode },
    has_other_names: metadata.kind is not :folder and metadata.links > 1,
    changed: metadata.changed,
  }
}

pub fn describe(opened: any Opened) -> Entry { entry_of(file_details.metadata_of(opened)) }

// Describes what a path leads to, unless it's a dangling link.
pub fn resolve(path: Path) -> Entry? { entry_of(try file_details.metadata(path, true)) }

// Describes what should be a folder, even if it's locked. Opening it comes first, since that's what
// mounts one that's mounted on demand.
pub fn resolve_folder(path: Path) -> Entry? {
  describe(io.Folder.open_to_read(path)) catch io.Error { reason: :denied, .. } {
    return resolve(path)
  }
}

// Describes a name from the folder's listing, so it fails if the name has gone since.
pub fn look_up(folder: io.Folder, name: Str) -> Entry {
  metadata = file_details.metadata_in(folder, name) else fail folder.error(name, :changed)
  var entry = entry_of(metadata)
  if entry.kind is :unknown { fail folder.error(name, :unsupported) }
  if entry.kind is :link { entry.target = file_details.link_target_in(folder, name) }
  entry
}

// Fails unless what was read from the file so far belongs with `entry`.
pub fn check_unchanged(file: io.File, entry: Entry) {
  if describe(file) != entry { fail file.error(:changed) }
}

// How a folder is reached. Only a path's links are followed.
pub type Location = path(Path) | name_in(read io.Folder, Str)

pub fn Location.open(self) -> io.Folder {
  match self {
    :path(path) => io.Folder.open_to_read(path)
    :name_in(parent, name) => parent.subfolder(name)
  }
}

// It's false if the folder is locked, or the disk doesn't record when it was made.
fn Location.was_made_after(self, time: FileTime) -> Bool {
  folder = @open() catch io.Error { reason: :denied, .. } { return false }
  match FileInfo.id_of(folder.handle) {
    :ok(identity) => identity.created is some(nanos) and FileTime.from_nanos(nanos) > time
    :unsupported => false
    :failed(reason) => fail folder.error("", reason)
  }
}

// Describes a folder as it is now, unless it has vanished or another entry has taken its place.
pub fn Location.look_again(self, earlier: Entry) -> Entry? {
  now = match self {
    :path(path) => try resolve_folder(path)
    :name_in(parent, name) => entry_of(try file_details.metadata_in(parent, name))
  }

  if now.kind is not :folder or now.id != earlier.id { return none }

  // A folder that's made in another's place is often given the same inode number.
  if now != earlier and @was_made_after(earlier.changed) { return none }
  now
}

pub data Listing { folder: io.Folder, names: Set<Text> }

// Lists the folder that `entry` describes.
pub fn list(take folder: io.Folder, entry: Entry) -> Listing {
  names = Set.of(folder.list_names())
  if describe(folder) != entry { fail folder.error("", :changed) }
  Listing { folder, names }
}
