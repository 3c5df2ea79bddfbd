// Compares the bytes of two open files.
import io
import ./entries { reading }
import ./pairs { Contents, Entry, Tree }

const chunk_size = 128 * 1024

// An open regular file. Its methods fail with a Problem, which says what tree it's in.
pub data Input { tree: Tree, file: io.File, entry: Entry }

// Returns `size` bytes, or fewer at the end of the file.
fn Input.read(self, at: Int, size: Int) -> List<u8> {
  var bytes = List.filled(size, u8(0))
  count = reading(@tree, () => @file.read_at(at, edit bytes))
  bytes.truncate(count)
  bytes
}

fn Input.check_unchanged(self) { reading(@tree, () => entries.check_unchanged(@file, @entry)) }

// Reads on to the end, since some file systems report a size that isn't the real one.
fn are_equal(source: Input, copied: Input) -> Bool {
  step = if source.entry.size < chunk_size { max(source.entry.size + 1, 512) } else { chunk_size }
  var at = 0
  loop {
    chunk = source.read(at, step)
    if chunk != copied.read(at, step) { return false }
    if chunk.size < step { return true }
    at += step
  }
}

pub fn compare(source: Input, copied: Input) -> Contents {
  contents: Contents = if are_equal(source, copied) { :same } else { :different }
  source.check_unchanged()
  copied.check_unchanged()
  contents
}
