// A whole disk as a plain value, for the tests that hold a report against the trees. The source is
// s, its copy is c, and out has what links lead to outside them.
import random { Rng }
import ./mounts { Mounts }
import ./trees

pub const second = 1_000_000_000

pub type Shape = file(Text) | folder | link(Text) | pipe

// Names that have the same inode are one file, or one folder mounted twice, and have equal nodes.
pub data Node { shape: Shape, mode: Int, nanos: Int, inode: Int, owner: Int = 0, group: Int = 0 }

// A folder comes before what's in it.
pub data World {
  nodes: Map<Text, Node> = Map(),
  hidden: List<Text> = [],  // these are listed, but can't be looked up
}

pub fn Node.kind(self) -> Str {
  match @shape {
    :file(_) => "file"
    :folder => "folder"
    :link(_) => "link"
    :pipe => "pipe"
  }
}

pub fn Node.can_be_read(self) -> Bool { @shape is :link(_) | :pipe or (@mode & 0o400) != 0 }

pub fn Node.can_be_searched(self) -> Bool { @shape is not :folder or (@mode & 0o100) != 0 }

pub fn World.node(self, path: Str) -> Node { @nodes.get(path) else panic("no such node") }

pub fn World.add(edit self, path: Str, node: Node) {
  @nodes[path] = Node { ..node, inode: @nodes.size }
}

pub fn World.names_in(self, folder: Str) -> List<Text> {
  var names = List<Text>()
  for path, _ in @nodes {
    if path.cut_last('/') is (parent, some(name)) and parent == folder { names.push(name) }
  }

  names
}

// Each case has the last entry that was reached.
pub type Destination = found(Text) | nowhere(Text) | denied(Text)

// Follows a path as the kernel would. No world has a loop of links, or what an absolute one names.
pub fn World.resolve(self, path: Str) -> Destination {
  var here = ""
  for name in path.split('/') {
    if here != "" and @node(here).shape is not :folder { return :nowhere(here) }
    if here != "" and not @node(here).can_be_searched() { return :denied(here) }
    if name == ".." {
      here = if here.has('/') { "{here.cut_last('/').0}" } else { "" }
    } else if name is not "" | "." {
      next = if here == "" { "{name}" } else { "{here}/{name}" }
      node = @nodes.get(next) else return :nowhere(here)
      if @hidden.has(next) { return :denied(here) }
      if node.shape is :link(target) {
        if target.starts_with("/") { return :nowhere("/") }
        destination = @resolve("{here}/{target}")
        :found(reached) = destination else return destination
        here = reached
      } else {
        here = next
      }
    }
  }

  :found(here)
}

pub fn World.put_on_disk(self) {
  @make_entries()
  @set_metadata()
}

pub fn World.make_entries(self) {
  var first_names = Map<Int, Text>()
  for path, node in @nodes {
    first_name = first_names.get_or_insert(node.inode, path)
    match node.shape {
      :file(_) if first_name != path => trees.make_hard_link(path, first_name)
      :file(text) => trees.make_file(path, text)
      :folder => trees.make_folder(path)
      :link(target) => trees.make_link(path, target)
      :pipe => trees.make_pipe(path)
    }
  }
}

pub fn World.set_metadata(self) {
  for path in @nodes.keys().reversed() {
    node = @node(path)
    trees.set_owner(path, node.owner, node.group)
    trees.set_time(path, node.nanos / second, node.nanos % second)
    if node.shape is not :link(_) { trees.set_mode(path, node.mode) }
  }
}

// On the disk each name of a folder has a folder of its own. This gives those the same numbers.
// It looks them up, so it comes before any mode locks them.
pub fn World.mounts(self) -> Mounts {
  var folders = Mounts {}
  for path, node in @nodes {
    if node.shape is :folder { folders.renumber(path, device: 101, inode: node.inode) }
  }

  folders
}

// There are several of everything that a cause can be about.
const catalog: List<(Text, Shape)> = [
  ("out", :folder),
  ("out/text", :file("far\naway\n")),
  ("out/box", :folder),
  ("out/box/a.log", :file("boxed\r\n")),
  ("out/box/up", :link("../text")),
  ("out/box/inner", :folder),
  ("out/box/inner/deep", :file("deep")),
  ("s", :folder),
  ("s/unix", :file("one\ntwo\n")),
  ("s/dos", :file("one\r\ntwo\r\n")),
  ("s/mixed", :file("one\r\ntwo\n")),
  ("s/binary", :file("\0one\ntwo\r\n")),
  ("s/blank", :file("")),
  ("s/echo", :file("echo")),
  ("s/a.log", :file("log\n")),
  ("s/notes~", :file("old\r\n")),
  ("s/.profile", :file("set\n")),
  ("s/.config", :folder),
  ("s/.config/notes~", :file("older\r\n")),
  ("s/cache", :folder),
  ("s/cache/one", :file("1")),
  ("s/cache/two", :file("22")),
  ("s/cached.log.gz", :file("\0near misses")),
  ("s/no~cache", :file("for each pattern")),
  ("s/hollow", :folder),
  ("s/pipe", :pipe),
  ("s/d", :folder),
  ("s/d/b.log", :file("line\r\n")),
  ("s/d/.hidden", :file("a\nb\nc\n")),
  ("s/d/._kept", :file("\0")),
  ("s/d/cache", :folder),
  ("s/d/draft~", :file("draft\n")),
  ("s/d/fifo", :pipe),
  ("s/d/back", :link("../dos")),
  ("s/to_unix", :link("unix")),
  ("s/to_echo", :link("echo")),
  ("s/to_link", :link("to_unix")),
  ("s/to_pipe", :link("pipe")),
  ("s/to_hollow", :link("hollow")),
  ("s/to_cache", :link("cache")),
  ("s/to_text", :link("../out/text")),
  ("s/to_box", :link("../out/box")),
  ("s/lost", :link("/old/lost")),
  ("s/d/gone", :link("/old/d/gone")),
  ("s/older", :link("/older")),
]

const second_names: List<(Text, Text)> = [
  ("s/unix", "s/twin"),
  ("s/unix", "s/d/triplet"),
  ("s/dos", "s/d/twin"),
  ("s/a.log", "s/again.log"),
  ("s/blank", "out/blank"),
  ("out/box/inner/deep", "out/box/inner/twin"),
]

// Returns a source and what's outside it, with about this share of the catalog. Its times are in
// the first minutes of 10 January 1970.
pub fn with_source(edit rng: Rng, share: F64) -> World {
  var world = World {}
  for (path, shape) in catalog {
    (parent, name) = path.cut_last('/')
    if name is not none and not (world.nodes.has(parent) and rng.chance(share)) { continue }
    modes = if shape is :folder { [0o755, 0o775, 0o700] } else { [0o644, 0o664, 0o660] }
    fraction = [0, second / 2, rng.below(second), rng.below(second)][rng.below(4)]
    nanos = (9 * 86_400 + rng.below(600)) * second + fraction
    mode = modes[rng.below(3)]
      | if rng.chance(0.2) { [0o2000, 0o4000, 0o6000][rng.below(3)] } else { 0 }
    (owner, group) = ([0, 33, 1001, 1002][rng.below(4)], [0, 50, 1001][rng.below(3)])
    world.add(path, Node { shape, mode, nanos, inode: 0, owner, group })
  }

  for (first, other) in second_names {
    if world.nodes.has(first) and world.nodes.has(other.cut_last('/').0) and rng.chance(share) {
      world.nodes[other] = world.node(first)
    }
  }

  world
}
