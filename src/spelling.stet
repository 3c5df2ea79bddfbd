// How names, modes and times are written in a report.
import system { FileKind, FileTime }
import time
import ./pairs { Mode }

// Names come from the trees, so one is quoted unless it's a plain word. It then can't pass for a
// line of the report or steer the terminal, and no two names are written alike.
pub fn name(text: Str) -> Text {
  var escaped = ""
  for char in text.chars {
    if char.is_unsafe_to_print() {
      for byte in system.raw_name_bytes("{char}") { escaped.add("\\x{Int(byte).hex(2)}") }
    } else {
      if char is '"' | '\\' { escaped.push('\\') }
      escaped.push_char(char)
    }
  }

  if escaped == text and not text.is_empty() and not text.has(' ') {
    escaped
  } else {
    "\"{escaped}\""
  }
}

pub fn target(bytes: [u8]) -> Text { name(system.decode_file_name(bytes)) }

pub fn mode(bits: Mode) -> Text { bits.to_radix(8, 4) }

// These are the seconds of the years 0 to 9999. A disk can hold times far outside them.
const first_dated_second = -62_167_219_200
const last_dated_second = 253_402_300_799

pub fn moment(at: FileTime) -> Text {
  nanos = at.subsecond_nanos
  if not (first_dated_second <= at.seconds <= last_dated_second) {
    return "{at.seconds} s + {nanos} ns from 1970"
  }

  whole = time.Timestamp.of(Moment.from_seconds(at.seconds)).format_fixed(0)
  if nanos == 0 { whole } else { "{whole.trim_suffix("Z")}.{nanos.zero_pad(9)}Z" }
}

pub table kind(of: FileKind) -> Str {
  :file         => "file"
  :folder       => "folder"
  :link         => "link"
  :pipe         => "pipe"
  :socket       => "socket"
  :char_device  => "character device"
  :block_device => "block device"
  :unknown      => "entry of an unknown kind"
}

expect name("d/café.txt") == "d/café.txt"
expect name("a b") == `"a b"`
expect name("a\n\"\\") == `"a\x0a\"\\"`
expect target([0xff, 0x1b]) == `"\xff\x1b"`
expect mode(0o644) == "0644"
expect moment(FileTime.from_seconds(86_400)) == "1970-01-02T00:00:00Z"
expect moment(FileTime.from_nanos(-1)) == "1969-12-31T23:59:59.999999999Z"
expect moment(FileTime.from_seconds(1 << 40)) == "1099511627776 s + 0 ns from 1970"
