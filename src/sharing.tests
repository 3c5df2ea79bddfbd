import ./pairs { Entry }
import ./samples

type Few = Int where 0 <= it <= 1

// The file that one name leads to in each tree. There are so few that names often share one.
type Name { source: (Few, Few), copied: (Few, Few) }

fn file(id: (Few, Few)) -> Entry {
  Entry { ..samples.entry(), id: FileId { device: id.0, inode: id.1 }, has_other_names: true }
}

fn pair_for(name: Name) -> Pair { samples.pair(file(name.source), file(name.copied)) }

test "sharing is found just as by comparing every two names" (names: List<Name>) {
  var pairs = names.map(name => pair_for(name))
  compare(edit pairs)
  for at, name in names {
    parted = names.filter(other => other.source == name.source and other.copied != name.copied)
    joined = names.filter(other => other.source != name.source and other.copied == name.copied)
    found = pairs[at].sharing
    expect found.names_in_source == names.count(other => other.source == name.source)
    expect found.names_in_copy == names.count(other => other.copied == name.copied)
    expect if found.parted_from is some(other) {
      parted.has(names[other])
    } else {
      parted.is_empty()
    }

    expect if found.joined_to is some(other) { joined.has(names[other]) } else { joined.is_empty() }
    expect pairs[at].differs(:sharing) == (parted.size + joined.size > 0)
  }
}

test "a missing name isn't held against the names that shared its file" {
  both = pair_for(Name { source: (0, 0), copied: (0, 1) })
  var pairs: List<Pair> = [both, Pair { ..both, copied: :absent }]
  compare(edit pairs)
  expect pairs.all(pair => not pair.differs(:sharing))
}
