import system { FakeDisk }
import ./trees { make_file }

with Fs, Disk, FileInfo, FileControl = FakeDisk.new()

fn input(tree: Tree, bytes: [u8]) -> Input {
  make_file("files/{tree.title}", bytes)
  file = io.open("files/{tree.title}")
  entry = entries.describe(file)
  Input { tree, file, entry }
}

test "a file that's written during the run is unknown, even if it now matches" {
  (source, copied) = (input(:source, "ab"), input(:copied, "a"))
  io.open_to_write("files/copy").add("b")
  expect compare(source, copied) fails pairs.Problem { tree: :copied, reason: :changed }
}
