import system { FakeDisk }
import ./trees { make_file }

with Fs, Disk, FileInfo, FileControl = FakeDisk.new()

fn input(tree: Tree, bytes: [u8]) -> Input {
  make_file("files/{tree.title}", bytes)
  file = io.open("files/{tree.title}")
  entry = entries.describe(file)
  Input { tree, file, entry }
}

test "a file that's written during the run is unknown, even if it now matches" {
  (source, copied) = (input(:source, "ab"), input(:copied, "a"))
  io.open_to_write("files/copy").add("b")
  expect compare(source, copied) fails pairs.Problem { tree: :copied, reason: :changed }
}

test "a source that's written during the run is unknown, even if it's only read through" {
  (source, copied) = (input(:source, "a"), input(:copied, "ab"))
  io.open_to_write("files/source").add("b")
  expect compare(source, copied) fails pairs.Problem { tree: :source, reason: :changed }
  expect source.check_readable() fails pairs.Problem { tree: :source, reason: :changed }
}

fn compared(source: [u8], copied: [u8]) -> Contents {
  compare(input(:source, source), input(:copied, copied)).contents
}

test "how two files differ is found wherever a chunk ends" {
  start = "x".repeat(each(0, chunk_size - 2, chunk_size - 1, chunk_size))
  expect compared("{start}ab", start) == :cut_short
  expect compared(start, "{start}ab") == :different
  expect compared("{start}\r\na\n\r", "{start}\r\na\r\n\r") == :now_crlf
  expect compared("{start}\r\na\n\r", "{start}\na\n\r") == :now_lf
  expect compared("{start}\na", "{start}\r\nb") == :different
  expect compared("{start}\n", "{start}\r\nmore") == :different
}

test "a text file may have either line ending or both, and a binary file has neither" {
  expect line_endings("a\n") == LineEndings { has_lf: true }
  expect line_endings("a\r\n") == LineEndings { has_crlf: true }
  expect line_endings("a\r\n\n") == LineEndings { has_lf: true, has_crlf: true }
  expect line_endings("a\n\0") == LineEndings {}
}

test "just the first 8,000 bytes decide what line endings a file has" {
  expect line_endings("{"x".repeat(7999)}\n\0") == LineEndings { has_lf: true }
  expect line_endings("{"x".repeat(7998)}\n\0") == LineEndings {}
  expect line_endings("{"x".repeat(8000)}\n") == LineEndings {}
}
