import ./pairs { Problem }
import ./samples { entry, pair }

const denied = Problem { tree: :copied, reason: :denied }

test "a grade follows from the counts of what's kept, different and unknown" {
  expect Tally { kept: 1, differing: 0, unknown: 0 }.grade() == :preserved
  expect Tally { kept: 9, differing: 1, unknown: 0 }.grade() == :mostly
  expect Tally { kept: 8, differing: 1, unknown: 0 }.grade() == :partly
  expect Tally { kept: 0, differing: 1, unknown: 0 }.grade() == :lost
  expect Tally { kept: 999, differing: 0, unknown: 1 }.grade() == :unknown
  expect Tally { kept: 0, differing: 0, unknown: 0 }.grade() == :not_applicable
}

test "a folder that can't be listed leaves every aspect in doubt" {
  pairs = [pair(), Pair { ..pair(entry(:folder), entry(:folder)), problems: [denied] }]
  expect tally(pairs, each(Aspect.all)).grade() == :unknown
  expect verdict(pairs) == :unknown
}

test "a known difference settles the verdict, whatever else is unknown" {
  unread = Pair { ..pair(), contents: :unread, problems: [denied] }
  expect verdict([pair()]) == :identical
  expect verdict([pair(), unread]) == :unknown
  expect verdict([unread, pair(copied: entry(nanos: 1))]) == :different
}

test "an unreadable file doesn't put the folder opposite it in doubt" {
  pairs = [pair(), Pair { ..pair(entry(:folder), entry(:file)), problems: [denied] }]
  expect tally(pairs, each(Aspect.all)).unknown == 0
}
