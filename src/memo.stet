// Remembers what was read of files that have several names, so that the time taken follows the size
// of the trees and not their number of hard links.
import system { FileTime }
import ./contents { Comparison, Input }
import ./pairs { FileId }

// A file as it was at one time. One that's written during the run is read again for its next name.
type Version { id: FileId, size: Int, changed: FileTime }

fn version_of(input: Input) -> Version {
  Version { id: input.entry.id, size: input.entry.size, changed: input.entry.changed }
}

// A failure isn't remembered, so each name that it affects reports its own.
pub type Memo { comparisons: Map<(Version, Version), Comparison>, readable: Set<Version> }

pub fn Memo.new() -> Memo { Memo { comparisons: Map(), readable: Set() } }

pub fn Memo.compare(edit self, source: Input, copied: Input) -> Comparison {
  // A source with one name can still come up again, as the target of a link.
  if not copied.entry.has_other_names { return contents.compare(source, copied) }

  versions = (version_of(source), version_of(copied))
  if @comparisons.get(versions) is some(known) { return known }
  found = contents.compare(source, copied)
  @comparisons[versions] = found
  found
}

pub fn Memo.check_readable(edit self, input: Input) {
  if @readable.has(version_of(input)) { return }
  input.check_readable()
  if input.entry.has_other_names { @readable.add(version_of(input)) }
}
