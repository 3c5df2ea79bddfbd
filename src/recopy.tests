import ./samples { extra, followed, kept, missing }

expect render([kept("."), kept("a"), extra("b")]) == []

test "the paths are sorted by their bytes, and not folder by folder" {
  found = [".", "d", "d/x", "d.txt", "-a", "Z"].map(path => missing(path))
  expect render(found) == "-a\0.\0Z\0d\0d.txt\0d/x\0".bytes
}

test "any names come back as their raw bytes, in order" (drawn: List<List<u8>>) {
  names = Set.of(drawn.filter(name => not name.is_empty() and not name.has(0))).keys()
  list = render(names.map(name => missing(system.decode_file_name(name))))
  expect list.split(0).map(name => copy name) == names.sorted() + [[]]
}

test "a byte that isn't UTF-8 sorts as that byte" {
  found = [missing("é"), missing(system.decode_file_name([0x80]))]
  expect render(found) == [0x80, 0, 0xc3, 0xa9, 0]
}

test "an entry that can't be looked up is listed only if the copy lacks it" {
  found = [kept("a"), missing("b")].map(pair => Pair { ..pair, source: :unreadable })
  expect render(found) == "b\0".bytes
}

test "a link that was replaced by its target is listed, but nothing below it is" {
  link = followed("l", :folder)
  expect render([link, Pair { ..missing("l/x"), is_behind_link: true }]) == "l\0".bytes
}
