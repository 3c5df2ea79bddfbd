// Compares the bytes of two open files.
import io
import ./entries { reading }
import ./pairs { Contents, Entry, LineEndings, Tree }

const chunk_size = 128 * 1024

// A file is taken for text if this much of it has no zero byte.
const text_sample_size = 8000

// An open regular file. Its methods fail with a Problem, which says what tree it's in.
pub data Input { tree: Tree, file: io.File, entry: Entry }

// Returns `size` bytes, or fewer at the end of the file.
fn Input.read(self, at: Int, size: Int) -> List<u8> {
  claim every held: List<u8> {
    if succeeds and io.holds(@file.name, held) and 0 <= at <= held.size {
      result == held[at..min(at + size, held.size)]
    }
  }

  var bytes = List.filled(size, u8(0))
  count = reading(@tree, () => @file.read_at(at, edit bytes))
  bytes.truncate(count)
  bytes
}

fn Input.check_unchanged(self) { reading(@tree, () => entries.check_unchanged(@file, @entry)) }

// A small file takes one read, into a buffer of about its size.
fn Input.step(self) -> Int {
  if @entry.size < chunk_size { max(@entry.size + 1, 512) } else { chunk_size }
}

// Reads the whole file, just to learn whether it can be read.
pub fn Input.check_readable(self) {
  reading(@tree, () => @file.read_with(_ => {}))
  @check_unchanged()
}

fn line_endings(start: [u8]) -> LineEndings {
  sample = start.first_items(text_sample_size)
  if sample.has(0) { return LineEndings {} }
  if not sample.has('\r') { return LineEndings { has_lf: sample.has('\n') } }
  LineEndings { has_lf: sample.replace("\r\n", "").has('\n'), has_crlf: sample.contains("\r\n") }
}

pub data Comparison { contents: Contents, source_endings: LineEndings }

spec fn is_true_of(contents: Contents, original: [u8], duplicate: [u8]) -> Bool {
  is_cut_short = duplicate.size < original.size and duplicate.is_prefix_of(original)
  (contents is :same) == (duplicate == original) and (contents is :cut_short) == is_cut_short
}

// Reads on to the end, since some file systems report a size that isn't the real one.
fn compare_bytes(source: Input, copied: Input) -> Comparison {
  claim never uses files except [files.read]
  claim every original: List<u8>, duplicate: List<u8> {
    if succeeds and io.holds(source.file.name, original) and io.holds(copied.file.name, duplicate) {
      is_true_of(result.contents, original, duplicate)
    }
  }

  step = source.step()
  var at = 0, source_endings = LineEndings {}
  loop {
    invariant every original: List<u8>, duplicate: List<u8> {
      if io.holds(source.file.name, original) and io.holds(copied.file.name, duplicate) {
        0 <= at <= min(original.size, duplicate.size) and original[..at] == duplicate[..at]
      }
    }

    (expected, found) = (source.read(at, step), copied.read(at, step))
    if at == 0 { source_endings = line_endings(expected) }
    if found != expected {
      contents: Contents = if expected.starts_with(found) { :cut_short } else { :different }
      return Comparison { contents, source_endings }
    }

    if expected.size < step { return Comparison { contents: :same, source_endings } }
    at += step
  }
}

// Whether the copy is just the source with every line given this ending.
fn is_converted(source: Input, copied: Input, ending: [u8]) -> Bool {
  step = source.step()
  var source_at = 0, copied_at = 0
  loop {
    var chunk = source.read(source_at, step)
    is_last = chunk.size < step
    if not is_last and chunk.ends_with("\r") { _ = chunk.pop() }  // Its LF may be in the next one.

    expected = chunk.replace("\r\n", "\n").replace("\n", ending)
    if is_last { return copied.read(copied_at, expected.size + 1) == expected }
    if copied.read(copied_at, expected.size) != expected { return false }
    source_at += chunk.size
    copied_at += expected.size
  }
}

// The answer is right, as long as nothing writes to either file meanwhile.
pub fn compare(source: Input, copied: Input) -> Comparison {
  claim never uses files except [files.read]
  claim every original: List<u8>, duplicate: List<u8> {
    if succeeds and io.holds(source.file.name, original) and io.holds(copied.file.name, duplicate) {
      is_true_of(result.contents, original, duplicate)
    }
  }

  var found = compare_bytes(source, copied)
  if found.contents is :different {
    has_grown = copied.entry.size > source.entry.size
    if has_grown and is_converted(source, copied, "\r\n") { found.contents = :now_crlf }
    if not has_grown and is_converted(source, copied, "\n") { found.contents = :now_lf }
  }

  source.check_unchanged()
  copied.check_unchanged()
  found
}
