import system { FileTime }
import ./explain { explain }
import ./pairs { Contents, Entry, LineEndings, Sharing }
import ./samples { entry, extra, kept, missing, with_modes, with_targets, with_times }
import ./wording

fn repeated(count: Size, pair: Pair) -> List<Pair> { List.filled(count, pair) }

// Each cause that's found, with the number of entries for it and against it.
fn found(pairs: [Pair], aspect: Aspect) -> List<Text> {
  explain(pairs, aspect, propose(pairs, aspect)).findings.map(finding => {
    "{wording.sentence(finding.cause)} +{finding.explained.size} -{finding.contradictions}"
  })
}

test "one stripped bit is a cause, which a copy that kept it contradicts" {
  pairs = repeated(3, with_modes(0o664, 0o644)) + [with_modes(0o664, 0o664)]
  expect found(pairs, :modes) == ["Every entry was stripped of mode bit 0020 (group write) +3 -1"]
}

test "a umask is one cause, though no entry shows all of it" {
  pairs = repeated(2, with_modes(0o660, 0o640)) + repeated(2, with_modes(0o757, 0o755))
  expect found(pairs, :modes)
    == ["Every entry was stripped of mode bits 0022 (group write, other write) +4 -0"]
}

test "files and folders each get one mode" {
  pairs = [
    with_modes(0o600, 0o644),
    with_modes(0o755, 0o644),
    with_modes(0o700, 0o755, :folder),
    with_modes(0o777, 0o755, :folder),
  ]
  expect found(pairs, :modes)
    == ["Every file had its mode set to 0644 +2 -0", "Every folder had its mode set to 0755 +2 -0"]
}

test "times that were cut to whole seconds are one cause" {
  pairs = [with_times(1900, 1000), with_times(2100, 2000), with_times(3000, 3000), with_times(1, 1)]
  expect found(pairs, :times)
    == ["Every entry had its time rounded down to a multiple of 1 s +2 -1"]
}

test "a FAT disk in another time zone is one cause of times" {
  pairs = [with_times(3_600_100, 2000), with_times(3_603_900, 4000)]
  expect found(pairs, :times)
    == ["Every entry had its time rounded up to a multiple of 2 s, and moved 1 h earlier +2 -0"]
}

test "a span of time doesn't swallow an exact shift and its exception" {
  pairs = [with_times(1, 90_001), with_times(2, 90_002), with_times(3, 500_000)]
  expect found(pairs, :times) == ["Every entry had its time moved 1 min 30 s later +2 -1"]
}

test "only folders lost their times, including one that was dated in the future" {
  pairs = repeated(5, with_times(7, 7)) + [
    with_times(1, 60_000, :folder),
    with_times(2, 62_000, :folder),
    with_times(999_999, 61_000, :folder),
  ]
  expect found(pairs, :times) == [
    "Every folder had its time reset to between 1970-01-01T00:01:00Z and 1970-01-01T00:01:02Z +3 -0",
  ]
}

test "two later edits aren't a reset of the times that were kept between them" {
  edited = [with_times(1, 10_000), with_times(2, 90_000)]
  expect found(edited + repeated(8, with_times(50_000, 50_000)), :times) == []
}

test "times that were set to zero are one cause" {
  expect found([with_times(70_001, 0), with_times(80_002, 0)], :times)
    == ["Every entry had its time reset to 1970-01-01T00:00:00Z +2 -0"]
}

test "a time that was zero already doesn't contradict a reset to zero" {
  expect found([with_times(70_001, 0), with_times(80_002, 0), with_times(0, 0)], :times)
    == ["Every entry had its time reset to 1970-01-01T00:00:00Z +2 -0"]
}

test "even the furthest times that a disk can hold get a cause" {
  seconds = [Int.min_value(), -1, 0, Int.max_value()]
  source = Entry { ..entry(), modified: FileTime.from_seconds(each(seconds), each(0, 999_999_999)) }
  copied = Entry { ..entry(), modified: FileTime.from_seconds(each(seconds)) }
  expect found(repeated(2, samples.pair(source, copied)), :times).is_empty() == (source == copied)
}

// The causes for some names, in a tree that's otherwise intact.
fn found_among_others(pairs: [Pair]) -> List<Text> {
  others = [kept(".", :folder)] + repeated(9, kept("d", :folder)) + repeated(9, kept("f"))
  found(others + pairs, :names)
}

test "names that a pattern excluded are one cause" {
  expect found_among_others([missing("a.log"), missing("d/b.log"), kept("c.log"), missing("x")])
    == ["Every entry whose name matches *.log was left out +2 -1"]
  expect found_among_others([missing(".a"), missing(".b"), kept("d/.c")])
    == ["Every hidden entry in the top folder was left out +2 -0"]
}

test "pipes or empty folders that were skipped are one cause" {
  expect found_among_others([missing("a", :pipe), missing("b", :pipe)])
    == ["Every pipe was left out +2 -0"]

  empty = ["a", "b"].map(path => Pair { ..missing(path, :folder), is_empty_in_source: true })
  expect found_among_others(empty) == ["Every empty folder was left out +2 -0"]
}

test "a link that was replaced by its target wasn't left out" {
  replaced = samples.followed("l")
  expect found_among_others(
    repeated(2, missing("a", :link)) + [missing("b", :link), missing("c", :link), replaced]
  ) == ["Every link was left out +4 -1"]
}

test "links that more common names crowded out still win a tie with the dangling ones" {
  crowd = List.filled_by(32, number => repeated(5, missing("n{number}"))).flat_map(pairs => pairs)
  dangling = ["a", "b"].map(path => Pair { ..missing(path, :link), dangles: true })
  expect found_among_others(crowd + dangling).last() == "Every link was left out +2 -0"
  expect found_among_others(crowd + dangling + [missing("c", :link)]).last()
    == "Every dangling link was left out +2 -0"
}

test "what went with its folder supports no other cause" {
  folders = [missing("a/.git", :folder), missing("b/.git", :folder)]
  inside = repeated(20, Pair { ..missing("a/.git/HEAD"), is_in_lone_folder: true })
  expect found_among_others(folders + inside) == [
    "Every entry inside a missing folder was left out +20 -0",
    "Every entry named .git was left out +2 -0",
  ]
}

test "litter from another system is one cause" {
  expect found_among_others([extra("._a"), extra("d/._b"), missing("._c")])
    == ["Every entry whose name matches ._* was added +2 -0"]
}

test "targets that were moved to another folder are one cause" {
  pairs = [
    with_targets("/old/a", "/srv/gold/a"),
    with_targets("/old/d/", "/srv/gold/d/"),
    with_targets("/old/c", "/old/c"),
    with_targets("/older", "/older"),
  ]
  expect found(pairs, :targets)
    == ["Every link whose target starts with /old/ had that changed to /srv/gold/ +2 -1"]
}

test "a folder that was moved but kept its name isn't confused with the rest of the disk" {
  moved = ["a", "b"].map(name => with_targets("/srv/data/{name}", "/mnt/srv/data/{name}"))
  expect found(moved + repeated(2, with_targets("/usr/lib", "/usr/lib")), :targets)
    == ["Every link whose target starts with /srv/data/ had that changed to /mnt/srv/data/ +2 -0"]
}

test "targets that were given a prefix are one cause" {
  pairs = [with_targets("a", "/munged/a"), with_targets("/b", "/munged//b")]
  expect found(pairs, :targets) == ["Every link had /munged/ put before its target +2 -0"]
}

fn target_of(slashes: [Bool]) -> Text {
  slashes.map(is_slash => if is_slash { "/" } else { "a" }).join("")
}

test "any two links that changed alike have a cause" (before: List<Bool>, after: List<Bool>) {
  pair = with_targets(target_of(before), target_of(after))
  expect found(repeated(2, pair), :targets).is_empty() == (before == after)
}

type Step = a | b

fn folder_at(steps: [Step]) -> Text { "/{steps.map(step => "{step.name}/").join("")}" }

test "any rewriting of one folder to another is explained in full" (
  from: List<Step>,
  to: List<Step>,
  others: List<List<Step>>,
) {
  if from == to { return }
  (before, after) = (folder_at(from), folder_at(to))
  targets = ["{before}x", "{before}y"] + others.map(steps => "{folder_at(steps)}z")
  pairs = targets.map(target => {
    with_targets(target, target.strip_prefix(before).map(rest => "{after}{rest}") else target)
  })

  account = explain(pairs, :targets, propose(pairs, :targets))
  expect account.findings.map(finding => finding.contradictions) == [0] and account.leftovers == []
}

test "hard links that were broken are one cause" {
  broken = Pair { ..kept("a"), sharing: Sharing { names_in_source: 3, parted_from: 0 } }
  intact = Pair { ..kept("b"), sharing: Sharing { names_in_source: 2, names_in_copy: 2 } }
  expect found(repeated(3, broken) + repeated(2, intact) + [kept("c")], :sharing)
    == ["Every name that shared a file was given a file of its own +3 -2"]
}

fn with_sizes(source: Int, copied: Int, contents: Contents) -> Pair {
  Pair {
    ..samples.pair(Entry { ..entry(), size: source }, Entry { ..entry(), size: copied }),
    contents,
  }
}

test "files that were cut off at one size are one cause" {
  pairs = repeated(3, with_sizes(9, 4, :cut_short))
    + [with_sizes(4, 4, :same), with_sizes(5, 5, :same), with_sizes(9, 4, :different)]
  expect found(pairs, :contents) == ["Every file of over 4 bytes was cut off there +3 -2"]
}

test "a file that was empty and isn't now wasn't emptied" {
  pairs = repeated(2, with_sizes(9, 0, :cut_short))
    + [with_sizes(0, 0, :same), with_sizes(0, 1, :different)]
  expect found(pairs, :contents) == ["Every file was emptied +2 -1"]
}

test "converted line endings don't excuse the damage to a binary file" {
  text = Pair { ..kept("a"), source_endings: LineEndings { has_lf: true } }
  pairs = repeated(2, Pair { ..text, contents: :now_crlf })
    + [text, kept("binary"), Pair { ..kept("damaged"), contents: :now_crlf }]
  expect found(pairs, :contents)
    == ["Every text file had its LF line endings turned into CR LF +2 -1"]
}
