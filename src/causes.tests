import ./samples { entry, with_modes }

type Says = explained | contradicts | nothing

fn says(pair: Pair, effect: Effect, scope: Scope = :everything) -> Says {
  cause = Cause { effect, scope }
  if cause.explains(pair) { return :explained }
  if cause.is_contradicted_by(pair) { :contradicts } else { :nothing }
}

test "a stripped bit is contradicted by any copy that has it" {
  effect = Effect.bits_changed(0o020, 0)
  expect says(with_modes(0o664, 0o644), effect) == :explained
  expect says(with_modes(0o664, 0o664), effect) == :contradicts
  expect says(with_modes(0o644, 0o664), effect) == :contradicts
  expect says(with_modes(0o644, 0o644), effect) == :nothing
  expect says(with_modes(0o664, 0o600), effect) == :nothing
  expect says(with_modes(0o777, 0o777, :link), effect) == :nothing
  expect says(with_modes(0o775, 0o775, :folder), effect, :of_kind(:file)) == :nothing
  expect says(Pair { ..with_modes(0o664, 0o664), copied: :unreadable }, effect) == :nothing
}

test "an added bit or a forced mode is contradicted by a copy that lacks it" {
  expect says(with_modes(0o600, 0o604), :bits_changed(0, 0o004)) == :explained
  expect says(with_modes(0o600, 0o600), :bits_changed(0, 0o004)) == :contradicts
  expect says(with_modes(0o600, 0o777), :mode_forced(0o777)) == :explained
  expect says(with_modes(0o600, 0o600), :mode_forced(0o777)) == :contradicts
  expect says(with_modes(0o777, 0o777), :mode_forced(0o777)) == :nothing
}

test "a device with other numbers wasn't emptied, though its size is 0" {
  device = entry(:char_device)
  expect says(samples.pair(device, Entry { ..device, device_numbers: (1, 3) }), :cut_to(0))
    == :nothing
}
