// Tells which folders a real path goes through. Such a path is absolute, and has no link in it.
import io
import system { OpenFile }
import unix { FileInfo }
import ./entries
import ./pairs { FileId }

// `name` is what a failure calls it.
pub fn real_path_of(handle: OpenFile, name: Str) -> Text {
  match FileInfo.real_path_of(handle) {
    :ok(real_path) => real_path
    :failed(reason) => fail io.Error { path: name, reason }
  }
}

// One name on a real path, and the real path of the folder that it's in.
pub data Step { folder: Str, name: Str }

pub fn steps(real_path: Str) -> List<Step> {
  var found = List<Step>(), rest = real_path
  while rest.cut_last('/') is (above, some(name)) {
    found.push(Step { folder: if above == "" { "/" } else { above }, name })
    rest = above
  }

  found
}

// A folder is known by its numbers, since one that's mounted twice has two real paths. But below a
// folder that can't be searched, its own real path is all that there is to go by.
pub fn Step.is_in(self, id: FileId, real_path: fn() -> Text fails io.Error) -> Bool {
  root: Path = "/"
  path = if @folder == "/" {
    root
  } else {
    root.inside(@folder[1..]) else panic("a real path has only plain names")
  }

  found = entries.resolve(path) catch io.Error { reason: :denied, .. } {
    return @folder == real_path()
  }

  found?.id == id
}
