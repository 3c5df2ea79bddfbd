// The blanket explanations, and what one pair says for or against each.
import system { FileKind, FileTime }
import ./conversions { Conversion }
import ./facts { is_changed, is_kept, is_singled_out }
import ./meanings { is_false_of, would_make }
import ./pairs { Answer, Aspect, Entry, Mode, Pair, Role, Tree }

// A statement that every entry in the scope has undergone the effect.
pub data Cause { effect: Effect, scope: Scope = :everything }

// Something that a copying tool does to an entry.
pub type Effect =
  | left_out
  | added
  | link_followed
  | link_stored_as_text
  | cut_to(bytes: Int)
  | lf_to_crlf
  | crlf_to_lf
  | bits_changed(stripped: Mode, added: Mode)
  | mode_forced(Mode)
  | number_set(Role, to: u32)
  | renumbered(Role, from: u32, to: u32)
  | number_shifted(Role, amount: Int)
  | time_converted(Conversion)
  | time_reset(earliest: FileTime, latest: FileTime)
  | target_rewritten(from: List<u8>, to: List<u8>)
  | hard_link_broken

pub type Scope =
  | everything
  | of_kind(FileKind)     // a link that was replaced by its target counts as that target
  | originally(FileKind)  // and here it counts as a link
  | dangling_link
  | live_link
  | empty_folder
  | named(Text)
  | starting_with(Text)
  | ending_with(Text)
  | hidden_at_top  // what a shell's * misses
  | inside_lone_folder

// Tools often treat the modes, owners or times of folders and links differently from those of
// files.
pub const kind_scopes: List<Scope> = [:of_kind(:file), :of_kind(:folder), :of_kind(:link)]

// Makes causes of the effects that are guessed for all entries, and then for each of those kinds.
pub fn in_each_scope(guess: fn(Scope) -> List<Effect>) -> List<Cause> {
  ([Scope.everything] + kind_scopes).flat_map(scope => guess(scope)
    .map(effect => Cause { effect, scope }))
}

pub fn Effect.aspect(self) -> Aspect {
  match self {
    :left_out | :added => :names
    :link_followed | :link_stored_as_text => :kinds
    :cut_to(_) | :lf_to_crlf | :crlf_to_lf => :contents
    :bits_changed(_, _) | :mode_forced(_) => :modes
    :number_set(role, _) | :renumbered(role, _, _) | :number_shifted(role, _) => role.aspect
    :time_converted(_) | :time_reset(_, _) => :times
    :target_rewritten(_, _) => :targets
    :hard_link_broken => :sharing
  }
}

pub fn Scope.covers(self, pair: Pair) -> Bool {
  // What came or went with its folder is evidence for nothing else.
  if pair.is_in_lone_folder { return self is :inside_lone_folder }

  match self {
    :everything => true
    :of_kind(kind) => pair.source.has_kind(kind)
    :originally(kind) if pair.is_followed_link() => kind is :link
    :originally(kind) => pair.source.has_kind(kind)
    :dangling_link => pair.dangles == true
    :live_link => pair.dangles == false
    :empty_folder => pair.is_empty_in_source and not pair.is_followed_link()
    :named(name) => pair.name() == name
    :starting_with(prefix) => pair.name().starts_with(prefix)
    :ending_with(suffix) => pair.name().ends_with(suffix)
    :hidden_at_top => pair.path.starts_with(".") and not pair.path.has('/')
    :inside_lone_folder => false
  }
}

// How well the copy of an entry fits an effect.
type Fit =
  | exact     // it's just what the effect would have made
  | silent    // it neither shows the effect alone nor rules it out, or is too risky to explain
  | contrary  // it can't have undergone the effect

fn exact_if(is_expected: Bool) -> Fit {
  if is_expected { :exact } else { :contrary }
}

fn Effect.fit(self, pair: Pair) -> Fit {
  claim (result is :exact)
    == (would_make(self, @aspect(), pair) and not is_singled_out(@aspect(), pair))
  claim (result is :contrary) == is_false_of(self, @aspect(), pair)

  if self is :left_out { return fit_of_absence(pair, :copied) }
  if self is :added { return fit_of_absence(pair, :source) }

  // A link that was left out wasn't replaced. The other effects are about the copies that exist.
  if @aspect() is :kinds and pair.source.has_kind(:link) and pair.copied is :absent {
    return :contrary
  }

  :present(source) = pair.source else return :silent
  :present(copied) = pair.copied else return :silent
  match self {
    :left_out | :added => panic("these were answered above")
    :link_followed => fit_of_replacement(pair, pair.replacement?.is_target)
    :link_stored_as_text => fit_of_replacement(pair, pair.replacement?.holds_name)
    :cut_to(size) if source.size > size =>
      exact_if(pair.contents is :cut_short and copied.size == size)
    :cut_to(0) if copied.size > 0 => :contrary
    :lf_to_crlf if pair.source_endings.has_lf => exact_if(pair.contents is :now_crlf)
    :crlf_to_lf if pair.source_endings.has_crlf => exact_if(pair.contents is :now_lf)
    :cut_to(_) | :lf_to_crlf | :crlf_to_lf => :silent
    :bits_changed(stripped, added) => fit_of_bits(source, copied, stripped, added)
    :mode_forced(mode) => exact_if(copied.mode == mode)
    :number_set(role, to) => fit_of_number(role, copied, copied.number(role) == to)
    :renumbered(role, from, to) if source.number(role) == from =>
      fit_of_number(role, copied, copied.number(role) == to)
    :renumbered(_, _, _) => :silent
    :number_shifted(role, amount) =>
      fit_of_number(role, copied, Int(copied.number(role)) - source.number(role) == amount)
    :time_converted(conversion) => exact_if(conversion.turns(source.modified, copied.modified))
    // A time that was kept wasn't reset, however wide the span that it lies in.
    :time_reset(earliest, latest) if earliest < latest and copied.modified == source.modified =>
      :contrary
    :time_reset(earliest, latest) => exact_if(earliest <= copied.modified <= latest)
    :target_rewritten(from, to) => {
      rest = source.target.strip_prefix(from) else return :silent
      exact_if(copied.target.strip_prefix(to) == rest)
    }
    :hard_link_broken if pair.sharing.names_in_source > 1 =>
      exact_if(pair.sharing.names_in_copy == 1)
    :hard_link_broken => :silent
  }
}

fn fit_of_absence(pair: Pair, absent_from: Tree) -> Fit {
  if pair.side(absent_from) is :absent { return :exact }
  if pair.differs(:names) or pair.is_top() { :silent } else { :contrary }
}

// `is_expected` is none if no link was replaced here.
fn fit_of_replacement(pair: Pair, is_expected: Answer?) -> Fit {
  match is_expected {
    none => if pair.source.has_kind(:link) { :contrary } else { :silent }
    // Nothing was copied if the link leads to what replaced it, and the user has to see that.
    some(:yes) => if pair.replacement?.leads_here == :yes { :silent } else { :exact }
    some(:no) => :contrary
    some(:untold) => :silent
  }
}

fn fit_of_bits(source: Entry, copied: Entry, stripped: Mode, added: Mode) -> Fit {
  if (copied.mode & stripped) != 0 or (copied.mode & added) != added { return :contrary }
  if copied.mode == ((source.mode & ~stripped) | added) { :exact } else { :silent }
}

// A program that now runs as someone else is for the user to see, however that came about.
fn fit_of_number(role: Role, copied: Entry, is_expected: Bool) -> Fit {
  if is_expected and copied.is_set_id(role) { :silent } else { exact_if(is_expected) }
}

// Whether this cause accounts for the whole of a difference that the pair has.
pub fn Cause.explains(self, pair: Pair) -> Bool {
  spec aspect = @effect.aspect()
  claim result
    == (is_changed(aspect, pair)
      and @scope.covers(pair)
      and would_make(@effect, aspect, pair)
      and not is_singled_out(aspect, pair))

  pair.differs(@effect.aspect()) and @scope.covers(pair) and @effect.fit(pair) is :exact
}

// Whether the cause's statement is known to be false of this pair.
pub fn Cause.is_contradicted_by(self, pair: Pair) -> Bool {
  spec aspect = @effect.aspect()
  spec is_known = is_kept(aspect, pair) or is_changed(aspect, pair) or pair.copied is :absent
  claim result == (is_known and @scope.covers(pair) and is_false_of(@effect, aspect, pair))
  claim not (result and @explains(pair))

  (pair.outcome(@effect.aspect()) is :kept | :differs or pair.copied is :absent)
    and @scope.covers(pair)
    and @effect.fit(pair) is :contrary
}

// A report that only says that bits were stripped never hides a permission that was gained.
pub proof fn stripping_hides_no_gain(stripped: Mode, scope: Scope, pair: Pair) {
  require Cause { effect: :bits_changed(stripped, 0), scope }.explains(pair)
  claim pair.source is :present(source)
    and pair.copied is :present(copied)
    and (copied.mode & ~source.mode) == 0
}

// A file whose bytes were altered at random is never passed off as one of the known causes.
pub proof fn corruption_is_never_explained(cause: Cause, pair: Pair) {
  require cause.effect.aspect() is :contents and pair.contents is :different
  claim not cause.explains(pair)
}

// "Every time was reset" is never said over the head of an entry that still has its own time.
pub proof fn kept_time_speaks_up(earliest: FileTime, latest: FileTime, pair: Pair) {
  require earliest < latest and is_kept(:times, pair) and not pair.is_in_lone_folder
  claim Cause { effect: :time_reset(earliest, latest) }.is_contradicted_by(pair)
}

// "Every link was replaced" overlooks no link. Whatever became of one, it either supports that or
// counts against it, unless that couldn't be found out, it went with its folder, or it leads to
// what replaced it.
pub proof fn every_link_is_counted(effect: Effect, pair: Pair) {
  require effect is :link_followed | :link_stored_as_text
  require pair.source.has_kind(:link) and not pair.is_in_lone_folder
  require pair.copied is not :unreadable
  require if pair.replacement is some(found) {
    not pair.copied.has_kind(:link)
      and found.is_target is not :untold
      and found.holds_name is not :untold
      and found.leads_here is not :yes
  }

  claim Cause { effect }.explains(pair) or Cause { effect }.is_contradicted_by(pair)
}

// A lost link that led somewhere, or may have, is never passed off as a dangling one.
pub proof fn only_dangling_links_are_excused(pair: Pair) {
  require Cause { effect: :left_out, scope: :dangling_link }.explains(pair)
  claim pair.dangles == true and pair.copied is :absent
}

// If it can't be told whether a link dangles, it counts neither for nor against a cause that asks.
pub proof fn untold_link_counts_neither_way(cause: Cause, pair: Pair) {
  require cause.scope is :dangling_link | :live_link and pair.dangles is none
  claim not cause.explains(pair) and not cause.is_contradicted_by(pair)
}
