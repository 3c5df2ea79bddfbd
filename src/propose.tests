import ./explain { explain }
import ./samples { with_modes }
import ./wording

fn times(count: Size, pair: Pair) -> List<Pair> { List.filled(count, pair) }

// Each cause that's found, with the number of entries for it and against it.
fn found(pairs: [Pair], aspect: Aspect) -> List<Text> {
  explain(pairs, aspect, propose(pairs, aspect)).findings.map(finding => {
    "{wording.sentence(finding.cause)} +{finding.explained.size} -{finding.contradictions}"
  })
}

test "one bit stripped" {
  pairs = times(3, with_modes(0o664, 0o644)) + [with_modes(0o664, 0o664)]
  expect found(pairs, :modes) == ["Every entry was stripped of mode bit 0020 (group write) +3 -1"]
}

test "a umask is one cause, though no entry shows all of it" {
  pairs = times(2, with_modes(0o660, 0o640)) + times(2, with_modes(0o757, 0o755))
  expect found(pairs, :modes)
    == ["Every entry was stripped of mode bits 0022 (group write, other write) +4 -0"]
}

test "files and folders each get one mode" {
  pairs = [
    with_modes(0o600, 0o644),
    with_modes(0o755, 0o644),
    with_modes(0o700, 0o755, :folder),
    with_modes(0o777, 0o755, :folder),
  ]
  expect found(pairs, :modes)
    == ["Every file had its mode set to 0644 +2 -0", "Every folder had its mode set to 0755 +2 -0"]
}
