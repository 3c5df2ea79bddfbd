// A careless copying tool, which damages a copy in any mix of ways.
import random { Rng }
import ./worlds { Node, Shape, World, second }

// Each kind of damage, and how the sentence that explains it goes on from "Every". Those with no
// sentence have no blanket cause, and are done to just a few entries.
pub table Damage | sentence: Str {
  skip_links     | "link was left out"
  skip_dangling  | "dangling link was left out"
  skip_pipes     | "pipe was left out"
  skip_logs      | "entry whose name matches *.log was left out"
  skip_backups   | "entry whose name matches *~ was left out"
  skip_hidden    | "entry whose name matches .* was left out"
  skip_top_dots  | "hidden entry in the top folder was left out"
  skip_caches    | "entry named cache was left out"
  skip_empty     | "empty folder was left out"
  litter         | "entry whose name matches ._* was added"
  follow_links   | "link that doesn't dangle was replaced by its target"
  links_as_text  | "link was replaced by a file that holds its target's name"
  empty_files    | "file was emptied"
  cut_files      | "file of over 3 bytes was cut off there"
  to_crlf        | "text file had its LF line endings turned into CR LF"
  to_lf          | "text file had its CR LF line endings turned into LF"
  strip_bits     | "entry was stripped of mode bit 0020 (group write)"
  add_bits       | "entry was given mode bits 1003 (sticky, other write, other execute)"
  swap_bits      | "entry was stripped of mode bit 0200 (owner write), and given bit 0002"
  file_modes     | "file had its mode set to 0605"
  folder_modes   | "folder had its mode set to 0711"
  root_owners    | "entry had its owner set to 0"
  new_user       | "entry whose owner was 1001 had that changed to 2001"
  container      | "entry had its group raised by 100000"
  link_groups    | "link had its group set to 7"
  round_down     | "entry had its time rounded down to a multiple of 1 s"
  round_nearest  | "entry had its time rounded to the nearest multiple of 1 ms"
  fat_disk       | "entry had its time rounded up to a multiple of 2 s, and moved 1 h earlier"
  late_clock     | "entry had its time moved 1 h 1 min 5 s later"
  zero_times     | "entry had its time reset to 1970-01-03T00:00:00Z"
  new_times      | "entry had its time reset to between"
  link_times     | "link had its time reset to between"
  move_targets   | "link whose target starts with /old/ had that changed to /new/"
  prefix_targets | "link had /munged/ put before its target"
  split_files    | "name that shared a file was given a file of its own"
  lose           | ""
  add_folders    | ""
  change_kinds   | ""
  corrupt        | ""
  edit_later     | ""
  give_away      | ""
  join_files     | ""
  mount_folders  | ""
  deny_source    | ""
  deny_copy      | ""
  deny_tops      | ""
  move_entries   | ""
}

// The time, a few days after the source's, when the copy is made.
const now = 20 * 86_400 * second

pub data Copier {
  world: World,
  rng: Rng,
  damages: List<Damage>,
  spared: F64,                     // the share of entries that escape each damage
  copies: Map<Int, Text> = Map(),  // a copy of each of the source's files, by its inode
}

fn Copier.does(edit self, damage: Damage) -> Bool {
  @damages.has(damage) and @rng.chance(if damage.sentence == "" { 0.2 } else { 1.0 - @spared })
}

fn Copier.skips(edit self, from: Str, to: Str) -> Bool {
  (parent, some(name)) = to.cut_last('/') else return false
  shape = @world.node(from).shape
  @does(:lose)
    or (shape is :link(_) and @does(:skip_links))
    or (@world.resolve(from) is :nowhere(_) and @does(:skip_dangling))
    or (shape is :pipe and @does(:skip_pipes))
    or (name.ends_with(".log") and @does(:skip_logs))
    or (name.ends_with("~") and @does(:skip_backups))
    or (name.starts_with(".") and @does(:skip_hidden))
    or (name.starts_with(".") and parent == "c" and @does(:skip_top_dots))
    or (name == "cache" and @does(:skip_caches))
    or (shape is :folder and @world.names_in(from).is_empty() and @does(:skip_empty))
}

fn Copier.text(edit self, original: Str) -> Text {
  var text = "{original}"
  if @does(:to_lf) { text = text.replace("\r\n", "\n") }
  if @does(:to_crlf) { text = text.replace("\r\n", "\n").replace("\n", "\r\n") }
  if @does(:cut_files) { text = "{text.first_bytes(3)}" }
  if @does(:empty_files) { text = "" }
  if @does(:corrupt) {
    text = if @rng.chance(0.5) { text.upper_ascii() } else { "{text}!" }
  }

  text
}

fn Copier.shape(edit self, original: Shape) -> Shape {
  match original {
    :file(text) => :file(@text(text))
    :link(target) if @does(:links_as_text) => :file(target)
    :link(target) if @does(:move_targets) => :link(target.replace("/old/", "/new/"))
    :link(target) if @does(:prefix_targets) => :link("/munged/{target}")
    else => original
  }
}

fn Copier.mode(edit self, shape: Shape, original: Int) -> Int {
  var mode = if shape is :folder { original | 0o100 } else { original }
  if shape is :file(_) and @does(:file_modes) { mode = 0o605 }
  if shape is :folder and @does(:folder_modes) { mode = 0o711 }
  if @does(:strip_bits) { mode &= ~0o020 }
  if @does(:add_bits) { mode |= 0o1003 }
  if @does(:swap_bits) { mode = (mode & ~0o200) | 0o002 }
  mode
}

fn Copier.owner_and_group(edit self, original: Node) -> (Int, Int) {
  var owner = original.owner, group = original.group
  if @does(:root_owners) { owner = 0 }
  if owner == 1001 and @does(:new_user) { owner = 2001 }
  if @does(:container) { group += 100_000 }
  if original.shape is :link(_) and @does(:link_groups) { group = 7 }
  if @does(:give_away) { owner = [0, 1001, 4_294_967_294][@rng.below(3)] }
  if @does(:give_away) { group = [0, 1001, 4_294_967_294][@rng.below(3)] }
  (owner, group)
}

fn Copier.time(edit self, shape: Shape, original: Int) -> Int {
  var nanos = original
  if @does(:edit_later) { nanos += @rng.below(600) * second }
  if @does(:zero_times) { nanos = 2 * 86_400 * second }
  if @does(:new_times) or (shape is :link(_) and @does(:link_times)) {
    nanos = now + @rng.below(60 * second)
  }

  if @does(:late_clock) { nanos += 3665 * second }
  if @does(:round_nearest) { nanos = (nanos + 500_000) / 1_000_000 * 1_000_000 }
  if @does(:round_down) { nanos = nanos / second * second }
  if @does(:fat_disk) { nanos = nanos.round_up(2 * second) - 3600 * second }
  nanos
}

fn Copier.add_new(edit self, path: Str, shape: Shape) {
  if not @world.nodes.has(path) {
    @world.add(path, Node { shape, mode: 0o755, nanos: now, inode: 0 })
  }
}

// Makes `to` another name for a file that's been copied already, if it should be one.
fn Copier.links_to_earlier(edit self, original: Node, to: Str) -> Bool {
  if original.shape is not :file(_) { return false }
  var earlier = copy @copies.get_or_insert(original.inode, to)
  if @does(:join_files) { earlier = @rng.choice(@copies.values()) else to }
  if earlier == to or @does(:split_files) { return false }
  @world.nodes[to] = @world.node(earlier)
  true
}

fn Copier.copy_entry(edit self, path: Str, to: Str) {
  if @skips(path, to) { return }
  if to != "c" and @does(:change_kinds) {
    return @add_new(to, [Shape.folder, :file("one\ntwo\n"), :link("/new"), :pipe][@rng.below(4)])
  }

  var from = "{path}"
  if @does(:follow_links) and @world.resolve(path) is :found(target) { from = target }
  original = @world.node(from)
  if @links_to_earlier(original, to) { return }

  shape = @shape(original.shape)
  (mode, nanos) = (@mode(shape, original.mode), @time(shape, original.nanos))
  (owner, group) = @owner_and_group(original)
  @world.add(to, Node { shape, mode, nanos, inode: 0, owner, group })
  if shape is not :folder { return }

  if to != "c" and @does(:mount_folders) { @world.nodes[to] = original }
  for name in @world.names_in(from) { @copy_entry("{from}/{name}", "{to}/{name}") }
  if @does(:litter) { @add_new("{to}/._{@rng.below(100)}", :file("fork")) }
  if @does(:add_folders) {
    @add_new("{to}/new", :folder)
    for name in ["one", "._two"] { @add_new("{to}/new/{name}", :file("new")) }
  }
}

// Adds entries that were moved to the copy, each with a link to it left in the source.
fn Copier.move_some(edit self) {
  for folder in @world.nodes.keys() {
    below = folder.strip_prefix("c") else continue
    is_in_both = [folder, "s{below}"].all(path => @world.nodes.get(path)?.shape == :folder)
    if not is_in_both { continue }
    for at, shape in [Shape.file("moved\n"), :file("too"), :folder] {
      if not @does(:move_entries) { continue }
      @add_new("{folder}/moved{at}", shape)
      @add_new(
        "s{below}/moved{at}",
        :link("{"../".repeat(below.count("/") + 1)}{folder}/moved{at}"),
      )
    }
  }
}

// Takes away the right to read some files and folders, or even to look an entry up.
fn Copier.deny_some(edit self) {
  for path in @world.nodes.keys() {
    is_denied = if path.has('/') {
      @does(if path.starts_with("c") { :deny_copy } else { :deny_source })
    } else {
      @does(:deny_tops)
    }

    if not is_denied { continue }

    // The fake disk would let a link lead through a hidden folder, so out is only locked by its
    // mode.
    if path != "out" and @rng.chance(0.25) {
      @world.hidden.push(path)
      continue
    }

    inode = @world.node(path).inode
    bits = [0o400, 0o100, 0o700][@rng.below(3)]
    for name in @world.nodes.keys() {
      edit node = @world.nodes.get(name) else continue
      if node.inode != inode { continue }
      node.mode &= ~bits
      node.owner = 0  // The fake disk only enforces the modes of what its own user owns.
    }
  }
}

// Returns a world with about `share` of the catalog as its source, and a damaged copy of that.
pub fn damaged(seed: u64, damages: [Damage], share: F64 = 1.0, spared: F64 = 0.0) -> World {
  var rng = random.new(seed)
  world = worlds.with_source(edit rng, share)
  var copier = Copier { world, rng, damages, spared }
  copier.copy_entry("s", "c")
  copier.move_some()
  copier.deny_some()
  copier.world
}
