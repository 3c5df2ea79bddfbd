// What the program finds in the trees s and c on a test's fake disk, and what it prints of them.
import system { FakeDisk }
import ./audit
import ./explain { explain }
import ./grades
import ./pairs { Aspect, Pair }
import ./propose { propose }
import ./recopy
import ./report { render }
import ./walk { walk }
import ./worlds { World }

with Fs, Disk, FileInfo, FileControl = FakeDisk.new()

pub fn pair_at(path: Str) -> Pair {
  pairs = walk("s", "c")
  pairs.first_where(pair => pair.path == path) else panic("the walk missed a path")
}

pub fn exit_code() -> u8 { grades.verdict(walk("s", "c")).exit_code }

pub fn listed() -> List<u8> { recopy.render(walk("s", "c")) }

pub fn report_on(found: [Pair], lists_all: Bool) -> Text {
  explanations = Aspect.all.map(aspect => explain(found, aspect, propose(found, aspect)))
  render(found, grades.verdict(found), explanations, lists_all)
}

pub fn printed(lists_all: Bool) -> Text { report_on(walk("s", "c"), lists_all) }

pub fn report_lines(lists_all: Bool) -> List<Text> {
  printed(lists_all).lines().map(line => "{line}")
}

// An aspect's row of the table, without its title and with one space between its columns.
pub fn row(title: Str) -> Text {
  line = report_lines(true).first_where(line => line.starts_with(title)) else panic("no such row")
  line.trim_prefix(title).words().list().join(" ")
}

// Each cause's sentence and counts, without its examples, and then all that's left over or unknown.
pub fn findings_in(report: Str) -> List<Text> {
  below_table = report.cut_text("ACLs.\n").1 else panic("expected a table")
  below_table.lines()
    .filter(
      line => line != "" and not line.starts_with("      ") and not line.starts_with("Causes")
    )
    .map(line => "{line.trim()}")
}

pub fn findings() -> List<Text> { findings_in(printed(true)) }

// Puts a world on the disk, and holds the report and the list against the model.
pub fn check_report_on(world: World) {
  world.make_entries()
  folders = world.mounts()
  world.set_metadata()
  Fs.denied = world.hidden
  with FileInfo = take folders {
    full_report = printed(true)
    audit.check(world, full_report)
    audit.check_brief(printed(false), full_report)
    audit.check_list(world, listed())
  }
}

// Walks the trees once for each of a walk's calls to the disk, and fails that call. It returns how
// many there are.
pub fn fail_each_call(check: fn([Pair])) -> Int {
  for calls_before in 0..10_000 {
    Fs.failing_calls = [calls_before]
    pairs = walk("s", "c")
    if not Fs.failing_calls.is_empty() {
      Fs.failing_calls = []
      return calls_before
    }

    check(pairs)
  }

  panic("the walk never ran out of calls to fail")
}
