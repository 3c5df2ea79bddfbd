// Entries and pairs for the tests that need no disk.
import system { FileKind, FileTime }
import ./pairs { Entry, FileId, Mode, Pair, Replacement }

pub fn entry(kind: FileKind = :file, mode: Mode = 0o644, nanos: Int = 0) -> Entry {
  Entry { kind, mode, owner: 0, group: 0, modified: FileTime.from_nanos(nanos) }
}

pub fn pair(source: Entry = entry(), copied: Entry = entry(), path: Str = "a") -> Pair {
  on_other_disk = Entry { ..copied, id: FileId { ..copied.id, device: copied.id.device + 1 } }
  Pair { path, source: :present(source), copied: :present(on_other_disk), contents: :same }
}

pub fn with_modes(source: Mode, copied: Mode, kind: FileKind = :file) -> Pair {
  pair(entry(kind, source), entry(kind, copied))
}

pub fn with_times(source_ms: Int, copied_ms: Int, kind: FileKind = :file) -> Pair {
  pair(entry(kind, nanos: source_ms * 1_000_000), entry(kind, nanos: copied_ms * 1_000_000))
}

pub fn kept(path: Str, kind: FileKind = :file) -> Pair { pair(entry(kind), entry(kind), path) }

pub fn missing(path: Str, kind: FileKind = :file) -> Pair {
  Pair { ..kept(path, kind), copied: :absent }
}

pub fn extra(path: Str) -> Pair { Pair { ..kept(path), source: :absent } }

// A link that was replaced by its target, which is of this kind.
pub fn followed(path: Str, kind: FileKind = :file) -> Pair {
  Pair {
    ..kept(path, kind),
    replacement: Replacement { is_target: :yes, holds_name: :no, leads_here: :no },
  }
}

pub fn with_targets(source: [u8], copied: [u8]) -> Pair {
  pair(Entry { ..entry(:link), target: source }, Entry { ..entry(:link), target: copied })
}
