// Saves a file in a folder that's held open, so that no link can change where it goes. An io.Folder
// would do, but one can't be opened on a folder that may be written and not listed.
import io
import system { OpenFile }
import unix { FileInfo, Metadata }

// The last name of `path`, in the folder that the rest of it led to when this was opened.
pub type PinnedFile {
  pub readonly folder: OpenFile,
  pub readonly name: List<u8>,
  pub readonly path: Path,
}

pub fn PinnedFile.open(path: Path) -> PinnedFile {
  claim before Disk.open_to_change(at) { at is :path(opened) and opened == path }
  claim if succeeds { path.name()?.bytes == result.name }

  name = path.name() else fail io.error(path, :invalid)
  if path.display().ends_with("/") { fail io.error(path, :invalid) }
  match Disk.open_to_change(:path(path)) {
    :ok(folder) => PinnedFile { folder, name: name.bytes, path }
    :failed(reason) => fail io.error(path, reason)
  }
}

// Describes what a save would replace, if anything.
pub fn PinnedFile.occupant(self) -> Metadata? {
  match FileInfo.stat(@folder.entry(@name), false) {
    :ok(metadata) => metadata
    :failed(:missing) => none
    :failed(reason) => fail io.error(@path, reason)
  }
}

// Replaces the file whole or not at all, as `io.save` does. It fails if the name is a link.
pub fn PinnedFile.save(self, bytes: [u8]) {
  claim before Disk.draft(folder, name, _, _) { folder == @folder and name == @name }
  claim before Disk.publish(_, _, _) {
    any io.File.add(_, added) returned _ { added == bytes }
      and after io.File.add(_, _) returned _ { io.File.sync returned _ }
  }

  claim io.File.add.calls.size <= 1
  claim if succeeds { Disk.publish returned :done }
  claim after Disk.publish(_, _, _) returned _ {
    if succeeds { Disk.sync returned :done or io.File.sync returned _ }
  }

  draft = match Disk.draft(@folder, @name, :writable, none) {
    :ok(handle) => io.File.of(handle, @path.display())
    :failed(reason) => fail io.error(@path, reason)
  }

  {
    draft.add(bytes)
    draft.sync()
    publish(draft)
  } catch e {
    _ = Disk.unlink(draft.handle)  // If this fails too, the next save removes the draft.
    fail e
  }

  @sync_name(draft)
}

fn publish(draft: io.File) {
  match Disk.publish(draft.handle, even_if_canceled: false, stays_open: true) {
    :done => {}
    :failed(reason) => fail draft.error(reason)
    :timed_out | :canceled | :malformed => fail draft.error(:busy)
  }
}

// Where a folder can't be synced, syncing the renamed file is the best that can be done.
fn PinnedFile.sync_name(self, file: io.File) {
  match Disk.sync(@folder, whole: true) {
    :done => {}
    :failed(:unsupported | :invalid) => file.sync()
    :failed(reason) => fail file.error(reason)
  }
}
