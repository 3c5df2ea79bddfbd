import system { FakeDisk }
import ./damage { damaged }
import ./grades
import ./pairs { Aspect }
import ./results { fail_each_call }
import ./trees {
  level_times, make_file, make_folder, make_hard_link, make_link, make_pipe, make_twins, set_mode,
  set_time,
}

with Fs, Disk, FileInfo, FileControl = FakeDisk.new()

// A line for each difference and each problem between the trees s and c.
fn summary() -> List<Text> {
  var lines = List<Text>()
  for pair in walk("s", "c") {
    for aspect in Aspect.all {
      if pair.differs(aspect) { lines.push("{pair.path} {aspect.name}") }
    }

    for problem in pair.problems {
      lines.push("{pair.path} {problem.tree.title} {problem.reason.name}")
    }
  }

  lines.sorted()
}

const usual: List<Text> = ["a", "d/b", "d/l -> b"]

test "every path is visited once" {
  make_twins(usual)
  expect walk("s", "c").map(pair => pair.path).join(" ") == ". a d d/b d/l"
  expect grades.verdict(walk("s", "c")) == :identical
  expect Fs.open_count() == 0
}

test "each kind of difference is found" {
  make_twins(usual)
  make_file("c/a", "next")
  make_link("s/m", "a")
  make_link("c/m", "./a")
  make_file("s/k/inner")
  make_file("c/k")
  make_folder("c/new")
  level_times()
  set_mode("c/d/b", 0o600)
  set_time("c/d/l", 1)
  expect summary() == [
    "a contents", "d/b modes", "d/l times", "k kinds", "k/inner names", "m targets", "new names",
  ]
}

test "hard links are compared, but not those that lead in from outside a tree" {
  make_twins(usual)
  make_hard_link("s/d/twin", "s/a")
  make_file("c/d/twin")
  make_hard_link("outside", "s/d/b")
  level_times()
  expect summary() == ["a sharing", "d/twin sharing"]
}

test "pipes and links can share a file too" {
  make_twins(usual)
  for path in ["s/p", "c/p", "c/q"] { make_pipe(path) }
  make_hard_link("s/q", "s/p")
  make_hard_link("s/m", "s/d/l")
  make_link("c/m", "b")
  level_times()
  expect summary() == ["d/l sharing", "m sharing", "p sharing", "q sharing"]
}

test "a changed, lost or added last byte is found at the edges of a chunk" {
  bytes = List.filled(each(0, 511, 512, 131_071, 131_072, 262_144), u8(7))
  (source_end, copied_end) = each(("a", "b"), ("a", ""), ("", "b"))
  make_file("s/a", concat([bytes, source_end]))
  make_file("c/a", concat([bytes, copied_end]))
  level_times()
  expect summary() == ["a contents"]
}

test "an unreadable file is unknown, even if the other tree lacks it" {
  make_twins(usual)
  make_file("s/lone")
  level_times()
  for path in ["s/a", "c/a", "s/lone"] { set_mode(path, 0) }
  expect summary() == ["a copy denied", "a source denied", "lone names", "lone source denied"]
}

test "what's opposite an unreadable folder isn't called missing" {
  make_twins(usual)
  set_mode("c/d", 0)
  expect summary() == ["d copy denied", "d modes"]
}

test "a missing top is a failure, and an unreadable one is unknown" {
  make_twins(usual)
  expect walk("s", "nowhere") fails io.Error { reason: :missing, .. }
  set_mode("s", 0)
  expect summary() == [". modes", ". source denied"]
}

test "whatever isn't a folder is refused as either top" {
  make_twins(usual)
  make_file("x/file")
  make_file("x/locked")
  set_mode("x/locked", 0)
  make_pipe("x/pipe")
  make_link("x/loop", "loop")
  name = each("missing", "file", "locked", "pipe", "loop", "n".repeat(256))
  make_link("x/link", name)

  bad: Path = each("x/{name}", "x/{name}/below", "x/link")
  expect walk(bad, "c") fails io.Error { .. }
  expect walk("s", bad) fails io.Error { .. }
}

test "a top that can't be opened still has its mode and time compared" {
  make_twins(usual)
  set_time("c", 1)
  set_mode("c", 0)
  expect summary() == [". copy denied", ". modes", ". times"]
  expect walk("c", "./c/") fails SameFolder {}
}

test "whichever call fails, that's reported and the verdict is unknown" {
  make_twins(usual)
  calls = fail_each_call(pairs => {
    expect pairs.sum(pair => pair.problems.size) == 1
    expect grades.verdict(pairs) == :unknown
  })

  expect calls > 20
}

test "a bad block is reported in a file that the copy lacks" {
  make_file("s/lone")
  make_folder("c")
  level_times()
  Disk.read_at_yielding.answer_next(:failed(:other))
  expect summary() == ["lone names", "lone source other"]
}

test "a bad block is reported in a file that only the copy has" {
  make_folder("s")
  make_file("c/lone")
  level_times()
  Disk.read_at_yielding.answer_next(:failed(:other))
  expect summary() == ["lone copy other", "lone names"]
}

fn differences_in(pairs: [Pair]) -> Set<(Text, Aspect)> {
  Set.of(
    pairs.flat_map(
      pair => Aspect.all.filter(aspect => pair.differs(aspect)).map(aspect => (pair.path, aspect))
    )
  )
}

test "whichever call fails on a damaged copy, no difference is invented" {
  set_time_limit(120s)
  damaged(1, [:follow_links, :to_crlf, :skip_caches]).put_on_disk()
  truth = walk("s", "c")
  true_differences = differences_in(truth)

  // A call that only asks whether a link dangles loses that one answer, and is no problem.
  var with_one_link_untold = List<List<Pair>>()
  for at, pair in truth {
    if pair.dangles is none { continue }
    var untold = copy truth
    untold[at].dangles = none
    with_one_link_untold.push(untold)
  }

  calls = fail_each_call(pairs => {
    // If std can't check a file's kind beforehand, it opens it anyway, and then nothing is missed.
    is_whole = pairs == truth or with_one_link_untold.has(pairs)
    expect pairs.sum(pair => pair.problems.size) == if is_whole { 0 } else { 1 }
    expect true_differences.has_all(differences_in(pairs))
  })

  expect calls > 300
}

// How many reads of files a walk of the two trees takes.
fn reads_to_walk(source: Path, copied: Path) -> Int {
  before = Disk.read_at_yielding.calls.size
  _ = walk(source, copied)
  Disk.read_at_yielding.calls.size - before
}

test "a file that has many names in both trees is read once" {
  for top in ["s", "c"] { make_file("{top}/a") }
  reads = reads_to_walk("s", "c")
  for top in ["s", "c"] {
    for number in 0..10 { make_hard_link("{top}/{number}", "{top}/a") }
  }

  expect reads > 0 and reads_to_walk("s", "c") == reads
}

// There are few files, so that names often share one. They match, differ or are cut off.
table Body | text: Str {
  unix     | "a\n"
  windows  | "a\r\n"
  cut      | "a"
}

type Original = absent | file(Body) | link_to(Body)

// Makes `count` names for each of the entries, in a source and a copy below `top`.
fn make_names(top: Str, entries: [(Original, Body?)], count: Int) {
  for side in ["s", "c"] { make_folder("{top}/{side}") }
  for at, (source, copied) in entries {
    for number in 0..count {
      name = "{at}-{number}"
      match source {
        :absent => {}
        :file(body) => make_hard_link("{top}/s/{name}", "originals/{body.name}")
        :link_to(body) => make_link("{top}/s/{name}", "../../originals/{body.name}")
      }

      if copied is some(body) { make_hard_link("{top}/c/{name}", "copies/{body.name}") }
    }
  }
}

test "more names for the same files take no more reads" (entries: List<(Original, Body?)>) {
  for body in Body.all {
    for folder in ["originals", "copies"] { make_file("{folder}/{body.name}", body.text) }
  }

  make_names("few", entries, 1)
  make_names("many", entries, 3)
  expect reads_to_walk("many/s", "many/c") == reads_to_walk("few/s", "few/c")
}

test "a file that the trees share is a good copy" {
  make_twins(usual)
  make_file("s/d/both")
  make_hard_link("c/d/both", "s/d/both")
  level_times()
  expect grades.verdict(walk("s", "c")) == :identical
}

test "a link that leads to the very folder that replaced it is compared like any other" {
  make_file("c/l/d/a")
  make_link("s/l", "../c/l")
  level_times()
  expect summary() == ["l kinds"]
  expect walk("s", "c").map(pair => pair.path).join(" ") == ". l l/d l/d/a"
  expect grades.tally(walk("s", "c"), :names).unknown == 0
}
