// Makes the list of the paths to copy again.
import system { raw_name_bytes }
import ./facts { is_changed }
import ./grades
import ./pairs { Aspect, Pair }

// What the user asked to have listed. It doesn't use `Pair.outcome`, so that it can't share a
// mistake with it.
spec fn is_wanted(pair: Pair) -> Bool {
  pair.source is not :absent
    and not pair.is_behind_link
    and pair.replacement?.leads_here is none | some(:no)
    and any aspect in Aspect.all { is_changed(aspect, pair) }
}

// Copying a link again settles all that's behind it, which the source doesn't really have.
fn needs_copying(pair: Pair) -> Bool {
  claim result == is_wanted(pair)

  if pair.source is :absent or pair.is_behind_link { return false }

  // Copying a link over what it leads to would destroy that.
  if pair.replacement is some(found) and found.leads_here is not :no { return false }
  Aspect.all.any(aspect => pair.differs(aspect))
}

// Returns raw bytes, since a name that isn't UTF-8 would sort differently as text.
pub fn paths(pairs: [Pair]) -> List<List<u8>> {
  claim every pair in pairs {
    if is_wanted(pair) { result.has(raw_name_bytes(pair.path)) }
  }

  claim every path in result {
    any pair in pairs { is_wanted(pair) and path == raw_name_bytes(pair.path) }
  }

  // They're in order, and none is there twice.
  claim every later in 0..result.size, earlier in 0..later { result[earlier] < result[later] }

  var found = List<List<u8>>()
  for pair in pairs {
    if needs_copying(pair) { found.push(raw_name_bytes(pair.path)) }
  }

  found.sort()
  found.dedup()
  found
}

// The bytes that are saved. Each path ends with a zero, which no name can hold.
pub fn render(pairs: [Pair]) -> List<u8> {
  claim result == paths(pairs).flat_map(path => path + [0])

  paths(pairs).flat_map(path => path + [0])
}

// Nothing is left out whose loss would hurt: an entry that the copy lacks, or a damaged file.
pub proof fn lost_data_is_listed(pairs: [Pair], pair: Pair) {
  require pairs.has(pair) and pair.source is not :absent and not pair.is_behind_link
  require pair.replacement?.leads_here is none | some(:no)
  require pair.copied is :absent
    or (pair.source.has_kind(:file)
      and pair.copied.has_kind(:file)
      and pair.contents is not :same | :unread)
  claim paths(pairs).has(raw_name_bytes(pair.path))
}

// Nobody is told to copy a link over an entry that it leads to, or may.
pub proof fn only_copy_is_never_listed(pairs: [Pair], path: List<u8>) {
  require every pair in pairs {
    if raw_name_bytes(pair.path) == path { pair.replacement?.leads_here is some(:yes | :untold) }
  }

  claim not paths(pairs).has(path)
}

// Nobody is told to overwrite a copy in which no difference was found.
pub proof fn good_copy_is_left_alone(pairs: [Pair]) {
  require grades.verdict(pairs) is not :different
  claim render(pairs).is_empty()
}
