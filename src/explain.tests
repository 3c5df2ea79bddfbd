import ./samples { entry, with_modes }

const no_group_write = Cause { effect: :bits_changed(0o020, 0) }
const all_644 = Cause { effect: :mode_forced(0o644) }

test "a difference that two causes explain goes to the first" {
  stripped = with_modes(0o664, 0o644)
  pairs = [stripped, with_modes(0o664, 0o664), stripped, with_modes(0o600, 0o644)]
  found = explain(pairs, :modes, [no_group_write, all_644])
  expect found.findings == [Finding { cause: no_group_write, explained: [0, 2], contradictions: 1 }]
  expect found.leftovers == [3]
}

test "a cause needs two differences, and more of them than contradictions" {
  (stripped, kept) = (with_modes(0o664, 0o644), with_modes(0o664, 0o664))
  expect explain([stripped], :modes, [no_group_write]).leftovers == [0]
  expect explain([stripped, stripped, kept, kept], :modes, [no_group_write]).leftovers == [0, 1]
  expect explain([], :modes, [no_group_write]).findings == []
}

test "a cause of modes takes no difference of times" {
  both = samples.pair(entry(mode: 0o664), entry(mode: 0o644, nanos: 1))
  expect explain([both, both], :times, [no_group_write]).leftovers == [0, 1]
}
