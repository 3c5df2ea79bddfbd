// What a report on a world has to say, worked out slowly from NOTES.md. It imports none of the
// program, so that it can't share a mistake with it.
import time
import ./worlds { Node, World }

pub type Seen = absent | hidden | shown(Node)

// One path, and what the trees have there.
pub data Spot {
  path: Text,
  source: Seen,  // the target, if the copy has that in a link's place
  copied: Seen,
  // These two are about a link that the copy replaced, and are none if that couldn't be found out.
  is_target: Bool? = none,
  holds_name: Bool? = none,
  leads_here: Bool = false,     // the source's link leads to or into what replaced it
  dangles: Bool? = none,        // of the source's link, if that can be told
  unreadable: List<Text> = [],  // such as "file in the copy"
  is_one_folder: Bool = false,
  hides_entries: Bool = false,
  is_empty_folder: Bool = false,
  is_in_lone_folder: Bool = false,
  is_behind_link: Bool = false,
}

pub fn Seen.kind(self) -> Str {
  if self is :shown(node) { node.kind() } else { "entry" }
}

// Where one tree has a path's entry in the world, if it does.
data Place { source: Text?, copied: Text? }

fn look(world: World, path: Text?) -> Seen {
  at = path else return :absent
  node = world.nodes.get(at) else return :absent
  if world.hidden.has(at) { :hidden } else { :shown(node) }
}

fn Spot.cant_read(edit self, kind: Str, tree: Str) {
  is_target = tree == "source" and (kind == "link" or @is_target == true)
  @unreadable.push_unique("{if is_target { "link's target" } else { kind }} in the {tree}")
  if kind != "file" and kind != "link" { @hides_entries = true }
}

fn Spot.cant_read_target(edit self) {
  @cant_read("link", "source")
  if @copied.kind() == "folder" { @hides_entries = true }
}

// Returns where the link leads, if that's what the copy has in its place.
fn Spot.judge_replacement(edit self, world: World, link: Str, substitute: Str) -> Text? {
  :link(name) = world.node(link).shape else panic("not a link")
  copied = world.node(substitute)
  @holds_name = false
  if copied.shape is :file(text) and text.size == name.size {
    @holds_name = if copied.can_be_read() { text == name } else { none }
  }

  destination = world.resolve(link)
  @leads_here = match destination {
    :found(last) | :nowhere(last) | :denied(last) => "{last}/".starts_with("{substitute}/")
  }

  if destination is :denied(_) { @cant_read_target() }
  if destination is :nowhere(_) { @is_target = false }
  :found(path) = destination else return none

  target = world.node(path)
  is_match = match (target.shape, copied.shape) {
    (:file(expected), :file(found)) => expected == found
    (:folder, :folder) => {
      (expected, found) = (world.names_in(path), world.names_in(substitute))
      expected.size + found.size == 0 or expected.any(entry => found.has(entry))
    }
    (:pipe, :pipe) => true
    else => {
      @is_target = false
      return none
    }
  }

  if not target.can_be_read() { @cant_read_target() }
  if not target.can_be_read() or not copied.can_be_read() { return none }
  @is_target = is_match
  if not is_match { return none }
  @source = :shown(target)
  path
}

fn visit(edit found: List<Spot>, world: World, take spot: Spot, take place: Place) {
  (spot.source, spot.copied) = (look(world, place.source), look(world, place.copied))
  if spot.source.kind() == "folder" and spot.source == spot.copied and not spot.is_behind_link {
    return found.push(Spot { ..spot, is_one_folder: true, hides_entries: true })
  }

  if spot.source.kind() == "link" {
    destination = world.resolve(place.source else "")
    if destination is not :denied(_) { spot.dangles = destination is :nowhere(_) }
  }

  if spot.source.kind() == "link" and spot.copied is :shown(_) and spot.copied.kind() != "link" {
    target = spot.judge_replacement(world, place.source else "", place.copied else "")
    if target is not none { place.source = target }
  }

  for (seen, tree) in [(copy spot.source, "source"), (copy spot.copied, "copy")] {
    if seen is :hidden
        or (seen is :shown(node) and not (node.can_be_read() and node.can_be_searched())) {
      spot.cant_read(seen.kind(), tree)
    }
  }

  if spot.source.kind() != "folder" { place.source = none }
  if spot.copied.kind() != "folder" { place.copied = none }
  if place.source is some(folder) and not spot.unreadable.has("folder in the source") {
    spot.is_empty_folder = spot.is_target != true and world.names_in(folder).is_empty()
  }

  found.push(spot)
  if spot.hides_entries { return }
  names = [place.source, place.copied]
    .filter_map(folder => folder)
    .flat_map(folder => world.names_in(folder))
  for name in Set.of(names) {
    inner = Spot {
      path: if spot.path == "." { name } else { "{spot.path}/{name}" },
      source: :absent,
      copied: :absent,
      is_in_lone_folder: place.source is none or place.copied is none,
      is_behind_link: spot.is_behind_link or spot.is_target == true,
    }

    visit(edit found, world, inner, Place {
      source: place.source.map(folder => "{folder}/{name}"),
      copied: place.copied.map(folder => "{folder}/{name}"),
    })
  }
}

pub fn spots(world: World) -> List<Spot> {
  var found = List<Spot>()
  top = Spot { path: ".", source: :absent, copied: :absent }
  visit(edit found, world, top, Place { source: "s", copied: "c" })
  found
}

pub const aspects: List<Text> = [
  "names", "kinds", "contents", "modes", "owners", "groups", "times", "link targets",
  "shared files",
]

// A difference has every way in which it may be worded.
pub type Judgment = kept | changed(List<Text>) | unknown | nothing

fn kept_or(is_kept: Bool, wording: Str) -> Judgment {
  if is_kept { :kept } else { :changed([wording]) }
}

// `word` is "owner" or "group".
pub fn number_of(word: Str, node: Node) -> Int {
  if word == "owner" { node.owner } else { node.group }
}

pub fn runs_as_its(word: Str, node: Node) -> Bool {
  node.kind() == "file" and node.mode.to_radix(2, 12)[if word == "owner" { 0 } else { 1 }] == '1'
}

fn judge_number(word: Str, source: Node, copied: Node) -> Judgment {
  (before, after) = (number_of(word, source), number_of(word, copied))
  bit = if word == "owner" { "set-user-ID" } else { "set-group-ID" }
  warning = if runs_as_its(word, copied) { ", and the copy is {bit}" } else { "" }
  kept_or(before == after, "{word} {before} became {after}{warning}")
}

fn stamp(nanos: Int) -> Text {
  time.Timestamp.from_nanos(nanos).format_fixed(if nanos % worlds.second == 0 { 0 } else { 9 })
}

// The inodes of the source's entry and the copy's, if the name counts toward sharing.
fn Spot.inodes(self) -> (Int, Int)? {
  (:shown(source), :shown(copied)) = (@source, @copied) else return none
  if source.kind() != copied.kind() or @is_target == true or @is_behind_link { return none }
  (source.inode, copied.inode)
}

// The other names that share this one's file, in the source and in the copy.
pub fn Spot.twins(self, all: [Spot]) -> (List<Text>, List<Text>) {
  var in_source = List<Text>(), in_copy = List<Text>()
  own = @inodes() else return ([], [])
  for other in all {
    inodes = other.inodes() else continue
    if other.path != @path and inodes.0 == own.0 { in_source.push(other.path) }
    if other.path != @path and inodes.1 == own.1 { in_copy.push(other.path) }
  }

  (in_source, in_copy)
}

fn Spot.judge_sharing(self, all: [Spot]) -> Judgment {
  (before, after) = @twins(all)
  if before == after {
    return if before.is_empty() { :nothing } else { :kept }
  }

  parted =
    before.filter(name => not after.has(name)).map(name => "no longer shares a file with {name}")
  joined = after.filter(name => not before.has(name)).map(name => "now shares a file with {name}")
  if parted.is_empty() or joined.is_empty() { return :changed(parted + joined) }
  :changed(parted.flat_map(first => joined.map(last => "{first}, and {last}")))
}

fn Spot.judge_kinds(self) -> Judgment {
  (was, now) = (@source.kind(), @copied.kind())
  if @leads_here {
    return :changed([
      "link became the {now} that it leads {if now == "folder" { "into" } else { "to" }}",
    ])
  }

  if @is_target == true {
    return :changed(["link became a {now} that matches its target"])
  }

  if @holds_name == true {
    return :changed(["link became a file that holds its target's name"])
  }

  if @is_target == false {
    return :changed(["link became a {now} that doesn't match its target"])
  }

  kept_or(was == now, "{was} became a {now}")
}

pub fn Spot.judge(self, aspect: Str, all: [Spot]) -> Judgment {
  if aspect == "names" {
    if @copied is :absent {
      return :changed(["{@source.kind()} is missing from the copy"])
    }

    return kept_or(@source is not :absent, "{@copied.kind()} is only in the copy")
  }

  if @source is :absent or @copied is :absent { return :nothing }
  (:shown(source), :shown(copied)) = (@source, @copied) else return :unknown
  if aspect == "kinds" { return @judge_kinds() }
  if source.kind() != copied.kind() {
    // It may be the link's target, and then these would have been compared.
    has_aspect = aspect is "modes" | "owners" | "groups" | "times"
      or (aspect == "contents" and copied.kind() == "file")
    return if source.kind() == "link" and @is_target is none and has_aspect {
      :unknown
    } else {
      :nothing
    }
  }

  match (aspect, source.shape, copied.shape) {
    ("contents", :file(before), :file(after)) => {
      if not source.can_be_read() or not copied.can_be_read() { return :unknown }
      sizes =
        ", and {before.size} byte{if before.size == 1 { "" } else { "s" }} became {after.size}"
      kept_or(
        before == after,
        "contents differ{if before.size == after.size { "" } else { sizes }}",
      )
    }
    ("modes", :file(_) | :folder | :pipe, _) => kept_or(
      source.mode == copied.mode,
      "mode {source.mode.to_radix(8, 4)} became {copied.mode.to_radix(8, 4)}",
    )
    ("owners", _, _) => judge_number("owner", source, copied)
    ("groups", _, _) => judge_number("group", source, copied)
    ("times", _, _) => kept_or(
      source.nanos == copied.nanos,
      "time {stamp(source.nanos)} became {stamp(copied.nanos)}",
    )
    ("link targets", :link(before), :link(after)) =>
      kept_or(before == after, "target {before} became {after}")
    ("shared files", _, _) => @judge_sharing(all)
    else => :nothing
  }
}

// An aspect's row of the table, with one space between its columns.
pub fn row(all: [Spot], aspect: Str) -> Text {
  var kept = 0, changed = 0, unknown = 0
  for spot in all {
    judgment = spot.judge(aspect, all)
    if judgment is :kept { kept += 1 }
    if judgment is :changed(_) { changed += 1 }
    if judgment is :unknown or spot.hides_entries { unknown += 1 }
  }

  grade = match (kept, changed, unknown) {
    (0, 0, 0) => "none to compare"
    (_, 0, 0) => "preserved"
    (_, 0, _) => "unknown"
    (0, _, _) => "lost"
    else => if kept * 10 >= (kept + changed) * 9 { "mostly preserved" } else { "partly preserved" }
  }

  "{aspect} {kept} {changed} {unknown} {grade}"
}
