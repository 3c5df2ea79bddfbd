import ./samples { entry, pair }

fn differences(of: Pair) -> List<Aspect> { Aspect.all.filter(aspect => of.differs(aspect)) }

test "each aspect differs by itself" {
  expect differences(pair()) == []
  expect differences(Pair { ..pair(), contents: :different }) == [:contents]
  expect differences(pair(copied: entry(mode: 0o4644))) == [:modes]
  expect differences(pair(copied: Entry { ..entry(), owner: 1 })) == [:owners]
  expect differences(pair(copied: Entry { ..entry(), group: 1 })) == [:groups]
  expect differences(pair(copied: entry(nanos: 1))) == [:times]
  expect differences(pair(entry(:link), Entry { ..entry(:link), target: ['x'] })) == [:targets]

  device = entry(:char_device)
  expect differences(pair(device, Entry { ..device, device_numbers: (1, 3) })) == [:contents]
}

test "a missing name or a changed kind is one difference" {
  expect differences(Pair { ..pair(), copied: :absent }) == [:names]
  expect differences(Pair { ..pair(), source: :absent, copied: :unreadable }) == [:names]
  expect differences(pair(copied: entry(:folder, 0o755, 5))) == [:kinds]
  expect differences(pair(copied: Entry { ..entry(:folder), owner: 1, group: 1 })) == [:kinds]
}

test "what wasn't read is unknown" {
  expect Pair { ..pair(), contents: :unread }.outcome(:contents) == :unknown
  expect Pair { ..pair(), source: :unreadable }.outcome(:modes) == :unknown
}
