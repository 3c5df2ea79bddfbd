import system { FakeDisk }
import ./trees { level_times, make_file }

with Fs, Disk, FileInfo, FileControl = FakeDisk.new()

fn source() -> io.Folder {
  make_file("s/d/a")
  level_times()
  io.Folder.open_to_read("s")
}

test "a name that has gone since its folder was listed is unknown, and not missing" {
  expect look_up(source(), "gone") fails io.Error { reason: :changed, .. }
}

test "a folder that changes once its turn has come is unknown" {
  top = source()
  entry = look_up(top, "d")
  expect list(top.subfolder("d"), entry).names.keys() == ["a"]
  make_file("s/d/b")
  expect list(top.subfolder("d"), entry) fails io.Error { reason: :changed, .. }
}

test "a file that was swapped for its like since it was looked up is unknown" {
  folder = source().subfolder("d")
  entry = look_up(folder, "a")
  expect check_unchanged(folder.open("a"), entry) succeeds
  make_file("s/d/a")
  level_times()
  expect check_unchanged(folder.open("a"), entry) fails io.Error { reason: :changed, .. }
}

// The fake disk can't hold a device.
test "a device is described by both its numbers" {
  metadata = Metadata {
    ..file_details.metadata_of(source()),
    kind: :block_device,
    major: 8,
    minor: 1,
  }

  expect entry_of(metadata).device_numbers == (8, 1)
}

test "a folder with the same numbers is another one if it was made since" {
  top = source()
  earlier = look_up(top, "d")
  make_file("s/d/b")
  nanos_later = each(-1, 0, 1)
  created = earlier.changed.seconds * 1_000_000_000 + earlier.changed.subsecond_nanos + nanos_later
  FileInfo.id_of.answer_next(:ok(unix.FileIdentity { mount: 1, created }))
  expect (Location.name_in(top, "d").look_again(earlier) is none) == (nanos_later > 0)
}
