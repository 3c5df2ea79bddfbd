// Gives entries the device and inode numbers that mounts would, which the fake disk can't do.
import file_details
import io
import system { At, OpenFile }
import unix { FileInfo, Metadata }

// Maps an inode of the fake disk to the device and inode numbers that are reported for it.
pub data Mounts { numbers: Map<Int, (Int, Int)> = Map() }

pub fn Mounts.renumber(edit self, path: Str, device: Int, inode: Int) {
  metadata = file_details.metadata_in(io.Folder.open_to_read("."), path) else panic("no such entry")
  @numbers[metadata.inode] = (device, inode)
}

fn Mounts.renumbered(self, metadata: Metadata) -> Metadata {
  (device, inode) = @numbers.get(metadata.inode) else return metadata
  Metadata { ..metadata, device, inode }
}

pub Mounts is FileInfo {
  fn stat(self, at: At, follow: Bool) -> FileInfo.stat {
    answer = FileInfo.stat(at, follow)
    if answer is :ok(metadata) { :ok(@renumbered(metadata)) } else { answer }
  }

  fn stat_of(self, file: OpenFile) -> FileInfo.stat_of {
    answer = FileInfo.stat_of(file)
    if answer is :ok(metadata) { :ok(@renumbered(metadata)) } else { answer }
  }

  forward id_of, open_parent, read_folder, read_names, read_link_in, disk_space, get_attribute
  forward read_attributes, check_access, has_writer_in, real_path_of, take_cause, forget_causes
  forward are_new_files_private
}
