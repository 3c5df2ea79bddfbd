// Keeps a saved file apart from what the program prints.
import file_details
import unix { Metadata }

pub table Stream | title: LogLine {
  output         | "standard output"
  errors         | "standard error"
}

table path_of(stream: Stream) -> Path {
  :output => "/dev/stdout"
  :errors => "/dev/stderr"
}

// Saving the file would have replaced this stream's text, or run on from it.
pub data InUse { stream: Stream }

// Fails if a stream goes to this file. A device, such as /dev/null or a terminal, may be shared.
pub fn check_apart(found: Metadata?) {
  file = found else return
  if file.kind is :char_device | :block_device { return }
  for stream in Stream.all {
    if file_details.metadata(path_of(stream), true) is some(other) and other.is_same_file(file) {
      fail InUse { stream }
    }
  }
}
