// Walks both trees together, and makes a Pair for every path that's in either.
import io
import ./contents { Input }
import ./dangling
import ./entries { Listing, Location, reading }
import ./follow
import ./memo { Memo }
import ./pairs { Entry, Pair, Side, Tree }
import ./replacements { Substitute }
import ./sharing

// A folder that the walk is in. A tree has no listing if it has no folder at that path.
type Level {
  path: Text,
  source: Listing?,
  copied: Listing?,
  is_behind_link: Bool,
  subfolders: List<(Text, Size)> = [],  // the name and the pair of each that's left, last first
}

// Opens one side of a pair, if that's a regular file.
fn open_side(edit pair: Pair, tree: Tree, open: fn() -> io.File fails io.Error) -> Input? {
  entry = try pair.side(tree).of_kind(:file)
  file = reading(tree, open) catch problem {
    pair.note(problem)
    return none
  }

  Input { tree, file, entry }
}

fn read_side(edit pair: Pair, input: Input?, edit memo: Memo) {
  file = input else return
  memo.check_readable(file) catch problem { pair.note(problem) }
}

// Lists one side of a pair, if that's a folder. It may have changed since it was looked up, so the
// pair is brought up to date first. One that has gone or been replaced isn't, and fails to list.
fn list_side(edit pair: Pair, tree: Tree, location: Location?) -> Listing? {
  earlier = copy (try pair.side(tree).of_kind(:folder))
  folder = location else panic("an entry was found in a folder that wasn't listed")
  reading(tree, () => {
    entry = folder.look_again(earlier) else earlier
    pair.side(tree) = :present(entry)
    entries.list(folder.open(), entry)
  }) catch problem {
    pair.note(problem)
    return none
  }
}

// If a folder couldn't be listed, the walk stays out of the other one too. What's in that one may
// well be in both, so it mustn't be reported as missing or extra.
fn level_for(pair: Pair, take source: Listing?, take copied: Listing?) -> Level? {
  if pair.may_hide_entries() { return none }
  is_behind_link = pair.is_behind_link or pair.is_followed_link()
  Level { path: pair.path, source, copied, is_behind_link }
}

fn Level.listing(self, tree: Tree) -> read Listing? {
  match tree {
    :source => @source
    :copied => @copied
  }
}

fn Level.folder(self, tree: Tree) -> read io.Folder {
  listing = @listing(tree) else panic("an entry was found in a folder that wasn't listed")
  listing.folder
}

fn Level.names(self) -> List<Text> {
  var names = List<Text>()
  for tree in Tree.all {
    if @listing(tree) is some(listing) { names.append(listing.names.keys()) }
  }

  names.sort()
  names.dedup()
  names
}

fn Level.look_up(self, edit pair: Pair, tree: Tree, name: Str) -> Side {
  listing = @listing(tree) else return :absent
  if not listing.names.has(name) { return :absent }
  entry = reading(tree, () => entries.look_up(listing.folder, name)) catch problem {
    pair.note(problem)
    return :unreadable
  }

  :present(entry)
}

fn compare_files(edit pair: Pair, source: Input, copied: Input, edit memo: Memo) {
  found = memo.compare(source, copied)
  (pair.contents, pair.source_endings) = (found.contents, found.source_endings)
}

fn Level.compare(self, edit pair: Pair, name: Str, source_top: Path, edit memo: Memo) {
  source = open_side(edit pair, :source, () => @folder(:source).open(name))
  copied = open_side(edit pair, :copied, () => @folder(:copied).open(name))
  if source is some(original) and copied is some(duplicate) {
    compare_files(edit pair, original, duplicate, edit memo) catch problem { pair.note(problem) }
  }

  if pair.source.of_kind(:link) is some(link)
      and pair.copied is :present(entry)
      and entry.kind is not :link {
    substitute = Substitute { folder: @folder(:copied), name, entry, link_target: link.target }
    replacements.judge(edit pair, substitute, source_top, edit memo)
  }

  // Files that don't match haven't been read to their ends, and a bad block may be why they don't.
  if pair.contents is not :same {
    read_side(edit pair, source, edit memo)
    read_side(edit pair, copied, edit memo)
  }
}

// Finds out all about one name, but for what's below it.
fn Level.examine(self, name: Str, source_top: Path, edit memo: Memo) -> Pair {
  // The rest of the program goes by `replacement` to tell whether a link was replaced.
  claim (result.replacement is not none)
    == (result.is_followed_link()
      or (result.source.has_kind(:link) and result.copied is :present(now) and now.kind != :link))

  path = if @path == "." { "{name}" } else { "{@path}/{name}" }
  is_in_lone_folder = @source is none or @copied is none
  var pair = Pair {
    path,
    source: :absent,
    copied: :absent,
    is_in_lone_folder,
    is_behind_link: @is_behind_link,
  }

  pair.source = @look_up(edit pair, :source, name)
  pair.copied = @look_up(edit pair, :copied, name)

  @compare(edit pair, name, source_top, edit memo)
  pair
}

fn Level.locate(self, tree: Tree, name: Str) -> Location? {
  listing = try @listing(tree)
  :name_in(listing.folder, name)
}

fn Level.enter(self, edit pair: Pair, name: Str, source_top: Path) -> Level? {
  if pair.is_one_folder() { return none }

  source = if pair.is_followed_link() {
    list_side(edit pair, :source, :path(follow.path_through(source_top, pair.path)))
  } else {
    list_side(edit pair, :source, @locate(:source, name))
  }

  copied = list_side(edit pair, :copied, @locate(:copied, name))
  pair.is_empty_in_source = source is some(listing) and listing.names.is_empty()
  level_for(pair, source, copied)
}

// The levels are in a list, and not on the stack, because a tree can be of any depth.
type Walk { source_top: Path, pairs: List<Pair>, levels: List<Level> = [], memo: Memo }

fn Walk.visit(edit self, take level: Level) {
  for name in level.names() {
    pair = level.examine(name, @source_top, edit @memo)
    if pair.has_folder() { level.subfolders.push((name, @pairs.size)) }
    @pairs.push(pair)
  }

  level.subfolders.reverse()
  @levels.push(level)
}

fn Walk.finish(edit self) {
  loop {
    var level = @levels.pop() else return
    (name, at) = level.subfolders.pop() else continue
    inner = level.enter(edit @pairs[at], name, @source_top)

    // Dropping a level closes its folders, so a long chain of folders takes few descriptors.
    if not level.subfolders.is_empty() { @levels.push(level) }
    if take inner is some(next) { @visit(next) }
  }
}

fn describe_top(top: Path) -> Entry {
  entry = entries.resolve_folder(top) else fail io.error(top, :missing)
  if entry.kind is not :folder { fail io.error(top, :not_folder) }
  entry
}

// A top that isn't a folder is the user's mistake. One that can't be read is unknown, as any other
// entry would be.
fn look_up_top(edit pair: Pair, tree: Tree, top: Path) -> Side {
  entry = describe_top(top) catch e {
    if e.reason is :missing | :not_folder | :not_file | :invalid { fail e }
    pair.note(entries.problem_in(tree, e))
    return :unreadable
  }

  :present(entry)
}

// Both paths lead to one folder. Calling that identical would invite deleting the only copy.
pub data SameFolder {}

// Returns a pair for each path, beginning with the tops.
pub fn walk(source_top: Path, copied_top: Path) -> List<Pair> {
  var top = Pair { path: ".", source: :absent, copied: :absent }
  top.source = look_up_top(edit top, :source, source_top)
  top.copied = look_up_top(edit top, :copied, copied_top)
  if top.is_one_folder() { fail SameFolder {} }

  source = list_side(edit top, :source, :path(source_top))
  copied = list_side(edit top, :copied, :path(copied_top))
  level = level_for(top, source, copied) else return [top]

  var state = Walk { source_top, pairs: [top], memo: Memo.new() }
  state.visit(level)
  state.finish()
  dangling.find(edit state.pairs, source_top)
  sharing.compare(edit state.pairs)
  state.pairs
}
