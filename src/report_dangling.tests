// Which causes the report gives for lost or replaced links, when some links dangle.
import io
import system { FakeDisk }
import ./grades
import ./pairs { Aspect }
import ./results { exit_code, findings }
import ./trees { level_times, make_file, make_folder, make_link, set_mode, set_time }
import ./walk { walk }

with Fs, Disk, FileInfo, FileControl = FakeDisk.new()

// Makes three files, a link to each, and some dangling links.
fn make_linked_tree(top: Str, dangling: [Text]) {
  for number in 1..=3 {
    make_file("{top}/f{number}")
    make_link("{top}/live{number}", "f{number}")
  }

  for name in dangling { make_link("{top}/{name}", "nowhere") }
}

// Makes such a tree, and the copy that `cp -RLp` would.
fn make_followed_copy(dangling: [Text]) {
  make_linked_tree("s", dangling)
  for number in 1..=3 {
    for name in ["f", "live"] { make_file("c/{name}{number}") }
  }

  level_times()
}

const dead_links: List<Text> = ["dead1", "dead2", "dead3", "dead4"]
const dead_scripts: List<Text> = ["a.js", "b.js"]

test "a copy that follows links leaves out the dangling ones, whatever they're called" {
  dangling = each(dead_links, dead_scripts)
  make_followed_copy(dangling)
  expect exit_code() == 1
  expect findings() == [
    "Every dangling link was left out",
    "explains {dangling.size} differences, contradicted by 0 entries",
    "Every link that doesn't dangle was replaced by its target",
    "explains 3 differences, contradicted by 0 entries",
  ]
}

test "with no dangling links, every link was replaced" {
  make_followed_copy([])
  expect findings() == [
    "Every link was replaced by its target",
    "explains 3 differences, contradicted by 0 entries",
  ]
}

test "a link into a locked folder isn't unknown, and doesn't count as dangling" {
  make_file("locked/a")
  for top in ["s", "c"] {
    make_linked_tree(top, dead_links)
    make_link("{top}/barred", "../locked/a")
  }

  level_times()
  set_mode("locked", 0)
  expect exit_code() == 0 and findings() == []

  for number in 1..=3 { io.remove("c/dead{number}") }
  set_time("c", 0)
  expect findings()
    == ["Every dangling link was left out", "explains 3 differences, contradicted by 1 entry"]
  expect Aspect.all.all(aspect => grades.tally(walk("s", "c"), aspect).unknown == 0)
}

type Original = file | live_link | dangling_link | looping_link
type Fate = kept | lost | now_file
type Item { original: Original, fate: Fate, is_script: Bool }

fn make_item(top: Str, name: Str, original: Original) {
  match original {
    :file => make_file("{top}/{name}")
    :live_link => make_link("{top}/{name}", "../out/target")
    :dangling_link => make_link("{top}/{name}", "nowhere")
    :looping_link => make_link("{top}/{name}", name)
  }
}

// Makes the two trees, and returns the sentences of their causes.
fn causes_for(items: [Item]) -> List<Text> {
  make_file("out/target")
  for top in ["s", "c"] { make_folder(top) }
  for at, item in items {
    name = "n{at}{if item.is_script { ".js" } else { "" }}"
    make_item("s", name, item.original)
    if item.fate is :kept { make_item("c", name, item.original) }
    if item.fate is :now_file { make_item("c", name, :file) }
  }

  level_times()
  findings().filter(line => line.starts_with("Every "))
}

test "lost links go under the cause that fits best, in any order" (
  before: List<Item>,
  after: List<Item>,
) {
  lost = Item { original: :dangling_link, fate: :lost, is_script: each(false, true) }
  items = before + [lost, lost] + after

  // Of two that tie, the earlier wins.
  rivals = [
    ("link", items.filter(item => item.original is not :file)),
    ("dangling link", items.filter(item => item.original is :dangling_link)),
    ("entry whose name matches *.js", items.filter(item => item.is_script)),
    ("file", items.filter(item => item.original is :file)),
  ]

  scores =
    rivals.map(((_, covered)) => covered.sum(item => if item.fate is :lost { 1 } else { -1 }))
  first = causes_for(items).first() else ""
  if scores[1] > 0 and scores[1] == scores.max() {
    expect first == "Every {rivals[if scores[0] == scores[1] { 0 } else { 1 }].0} was left out"
  } else {
    expect first != "Every dangling link was left out"
  }
}

test "replaced links get the narrower cause only if fewer contradict it" (others: List<Item>) {
  replaced = Item { original: :live_link, fate: :now_file, is_script: false }
  items = others + [replaced, replaced]
  support = items.count(item => item.original is :live_link and item.fate is :now_file)
  unknown = items.count(item => item.original is :looping_link and item.fate is :now_file)
  against_all = items.count(item => item.original is not :file) - support - unknown
  against_live = items.count(item => item.original is :live_link) - support

  subject = if against_live < against_all { "link that doesn't dangle" } else { "link" }
  expect causes_for(items).filter(sentence => sentence.contains("replaced"))
    == if support > against_live { ["Every {subject} was replaced by its target"] } else { [] }
}
