// What was found at one path in the two trees, and how the copy of it turned out.
import system { FileKind, FileTime, FsError }
import ./facts

pub type Mode = Int where 0 <= it <= 0o7777

// What one tree has at a path.
pub data Entry {
  kind: FileKind,
  mode: Mode,
  owner: u32,
  group: u32,
  modified: FileTime,
  size: Int = 0,
  target: List<u8> = [],                // of a link
  device_numbers: (Int, Int) = (0, 0),  // of a device
  id: FileId = FileId { device: 0, inode: 0 },
  has_other_names: Bool = false,
  // never compared, but shows a change during the run
  changed: FileTime = FileTime.from_seconds(0),
}

pub data FileId { device: Int, inode: Int }

// An unreadable side has the name, but nothing else is known about it.
pub type Side = absent | unreadable | present(Entry)

pub table Tree | title: Str {
  source       | "source"
  copied       | "copy"
}

// Something that couldn't be read.
pub data Problem { tree: Tree, reason: FsError }

// How the bytes of two regular files compare. They're unread until both have been read through.
pub type Contents = unread | same | cut_short | now_crlf | now_lf | different

// How the lines at the start of a text file end. Any other file has neither ending.
pub data LineEndings { has_lf: Bool = false, has_crlf: Bool = false }

// How many names share this one's file, itself included. If the trees disagree on which they are,
// it has the position of a pair that shows it.
pub data Sharing {
  names_in_source: Size = 1,
  names_in_copy: Size = 1,
  parted_from: Size? = none,
  joined_to: Size? = none,
}

// An answer is untold if what would settle it couldn't be read.
pub type Answer = yes | no | untold

// What the copy has in place of a link. One file can be both its target and that target's name.
pub data Replacement {
  is_target: Answer,   // it matches what the link leads to
  holds_name: Answer,  // it's a file whose text is the name of the link's target
  leads_here: Answer,  // the link leads to, or into, this very entry
}

pub data Pair {
  path: Text,  // from the top of the trees, which is itself "."
  source: Side,
  copied: Side,
  contents: Contents = :unread,
  source_endings: LineEndings = LineEndings {},
  sharing: Sharing = Sharing {},
  replacement: Replacement? = none,  // if the source has a link, and the copy has another kind
  dangles: Bool? = none,             // of the source's link, if that was asked and could be told
  is_empty_in_source: Bool = false,  // of a folder
  is_in_lone_folder: Bool = false,   // only one tree has the folder that it's in
  is_behind_link: Bool = false,      // it's below a link that was replaced by its target
  problems: List<Problem> = [],
}

pub fn Pair.is_top(self) -> Bool { @path == "." }

pub fn Pair.name(self) -> Str { @path.cut_last('/').1 else @path }

pub fn Pair.note(edit self, problem: Problem) { @problems.push_unique(problem) }

// Whether the copy has a link's target in its place. The pair's `source` then describes that
// target, so that its mode, owner, group and time are compared too.
pub fn Pair.is_followed_link(self) -> Bool { @replacement?.is_target == :yes }

// The things that a copy can preserve. A difference is one aspect of one pair.
pub table Aspect | title: Str {
  names          | "names"
  kinds          | "kinds"
  contents       | "contents"
  modes          | "modes"
  owners         | "owners"
  groups         | "groups"
  times          | "times"
  targets        | "link targets"
  sharing        | "shared files"
}

// The two numbers that say whose an entry is, and the mode bit that makes a program run as each.
pub table Role | aspect: Aspect | set_id_bit: Mode | set_id_title: Str {
  owner        | :owners        | 0o4000           | "set-user-ID"
  group        | :groups        | 0o2000           | "set-group-ID"
}

pub fn Entry.number(self, role: Role) -> u32 {
  match role {
    :owner => @owner
    :group => @group
  }
}

// On a folder the bits mean something else, and nothing but a regular file can be run.
pub fn Entry.is_set_id(self, role: Role) -> Bool {
  @kind is :file and (@mode & role.set_id_bit) != 0
}

pub type Outcome = kept | differs | unknown | not_applicable

fn kept_if(is_same: Bool) -> Outcome {
  if is_same { :kept } else { :differs }
}

pub fn Pair.outcome(self, aspect: Aspect) -> Outcome {
  claim (result is :kept) == facts.is_kept(aspect, self)
  claim (result is :differs) == facts.is_changed(aspect, self)
  claim (result is :unknown) == facts.is_unread(aspect, self)

  if @source is :absent or @copied is :absent {
    return if aspect is :names { :differs } else { :not_applicable }
  }

  if aspect is :names { return :kept }
  :present(source) = @source else return :unknown
  :present(copied) = @copied else return :unknown

  // The mode of a folder says nothing about the file that took its place. But what took a link's
  // place may be its target, if that couldn't be found out.
  if source.kind != copied.kind {
    may_be_target = @replacement?.is_target == :untold
    return match aspect {
      :kinds => :differs
      :modes | :owners | :groups | :times if may_be_target => :unknown
      :contents if may_be_target and copied.kind is :file | :char_device | :block_device => :unknown
      else => :not_applicable
    }
  }

  is_link = source.kind is :link
  match aspect {
    :names => :kept
    :kinds => kept_if(not @is_followed_link())
    :contents => contents_outcome(source, copied, @contents)
    :modes => if is_link { :not_applicable } else { kept_if(source.mode == copied.mode) }
    :owners => kept_if(source.owner == copied.owner)
    :groups => kept_if(source.group == copied.group)
    :times => kept_if(source.modified == copied.modified)
    :targets => if is_link { kept_if(source.target == copied.target) } else { :not_applicable }
    :sharing => @sharing.outcome()
  }
}

fn Sharing.outcome(self) -> Outcome {
  if @parted_from is not none or @joined_to is not none { return :differs }
  if @names_in_source > 1 { :kept } else { :not_applicable }
}

fn contents_outcome(source: Entry, copied: Entry, contents: Contents) -> Outcome {
  match source.kind {
    :file => if contents is :unread { :unknown } else { kept_if(contents is :same) }
    :char_device | :block_device => kept_if(source.device_numbers == copied.device_numbers)
    :folder | :link | :pipe | :socket => :not_applicable
    :unknown => :unknown
  }
}

pub fn Pair.differs(self, aspect: Aspect) -> Bool { @outcome(aspect) is :differs }

// Returns the source's entry and the copy's, if the aspect could be compared between them.
pub fn Pair.compared_entries(self, aspect: Aspect) -> (read Entry, read Entry)? {
  :present(source) = @source else return none
  :present(copied) = @copied else return none
  if @outcome(aspect) is :kept | :differs { (source, copied) } else { none }
}

pub fn Side.has_kind(self, kind: FileKind) -> Bool {
  self is :present(entry) and entry.kind == kind
}

pub fn Side.of_kind(self, kind: FileKind) -> read Entry? {
  if self is :present(entry) and entry.kind == kind { entry } else { none }
}

pub fn Pair.side(self, tree: Tree) -> edit Side {
  match tree {
    :source => @source
    :copied => @copied
  }
}

pub fn Pair.has_folder(self) -> Bool { @source.has_kind(:folder) or @copied.has_kind(:folder) }

// Whether both trees have one folder here, as when it's mounted in each. It would match itself.
// This isn't asked of what replaced a link, since a link may well lead into the copy.
pub fn Pair.is_one_folder(self) -> Bool {
  if @is_followed_link() or @is_behind_link { return false }
  source = @source.of_kind(:folder) else return false
  @copied is :present(copied) and source.id == copied.id
}

// Whether there may be entries below this path that were never seen.
pub fn Pair.may_hide_entries(self) -> Bool {
  claim result == facts.is_unlisted(self)

  if @source is :unreadable or @copied is :unreadable or @is_one_folder() { return true }
  @problems.any(problem => {
    side = @side(problem.tree)

    // A folder in a link's place may be a copy of the target that couldn't be read.
    side.has_kind(:folder) or (side.has_kind(:link) and @has_folder())
  })
}
