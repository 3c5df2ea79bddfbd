// Builds trees on a test's fake disk. Each path is below the working folder.
import file_details
import io
import system { FileTime }
import unix { FileControl }

fn here() -> io.Folder { io.Folder.open_to_edit(".") }

pub fn make_folder(path: Str) { here().make_folders(path, durable: false) }

fn make_parent(path: Str) {
  if path.cut_last('/') is (parent, some(_)) { make_folder(parent) }
}

pub fn make_file(path: Str, bytes: [u8] = "text") {
  make_parent(path)
  here().save(path, bytes, durable: false)
}

pub fn make_link(path: Str, target: Str) {
  make_parent(path)
  here().with_parent(path, (folder, name) => {
    expect FileControl.any_link_in(target, folder.handle, system.raw_name_bytes(name)) is :done
  })
}

pub fn switch_link(path: Str, target: Str) {
  here().remove(path, durable: false)
  make_link(path, target)
}

pub fn make_pipe(path: Str) {
  here().with_parent(path, (folder, name) => {
    expect FileControl.make_pipe_in(folder.handle, name, 0o644) is :done
  })
}

pub fn make_hard_link(path: Str, to: Str) { file_details.make_hard_link_in(here(), to, path) }

pub fn set_mode(path: Str, mode: Int) { file_details.set_metadata(here(), path, mode: mode) }

// This clears the set-ID bits, as chown does.
pub fn set_owner(path: Str, owner: Int, group: Int = 0) {
  file_details.set_metadata(here(), path, user: owner, group: group)
}

pub fn set_time(path: Str, seconds: Int, nanos: Int = 0) {
  file_details.set_metadata(here(), path, modified: FileTime.from_seconds(seconds, nanos))
}

// Gives everything the same time, so that times differ only where a test says so.
pub fn level_times() {
  for entry in here().walk(enter: _ => true) { set_time(entry.name, 0) }
}

// Gives the trees s and c the same entries, and levels the times. An entry is written as "file",
// "folder/" or "link -> target".
pub fn make_twins(entries: [Text]) {
  for top in ["s", "c"] {
    for entry in entries {
      if entry.cut_text(" -> ") is (name, some(target)) {
        make_link("{top}/{name}", target)
      } else if entry.strip_suffix("/") is some(name) {
        make_folder("{top}/{name}")
      } else {
        make_file("{top}/{entry}")
      }
    }
  }

  level_times()
}
