// Grades each aspect of a copy, and gives the verdict on the whole of it.
import ./facts { is_changed, is_in_doubt, is_kept, is_only_copy }
import ./pairs { Aspect, Pair }

pub data Tally { kept: Size, differing: Size, unknown: Size }

pub fn tally(pairs: [Pair], aspect: Aspect) -> Tally {
  claim result.kept == pairs.count(pair => is_kept(aspect, pair))
  claim result.differing == pairs.count(pair => is_changed(aspect, pair))
  claim result.unknown == pairs.count(pair => is_in_doubt(aspect, pair))

  Tally {
    kept: pairs.count(pair => pair.outcome(aspect) is :kept),
    differing: pairs.count(pair => pair.differs(aspect)),
    // A folder that couldn't be listed stands for whatever is in it, in every aspect.
    unknown: pairs.count(pair => pair.outcome(aspect) is :unknown or pair.may_hide_entries()),
  }
}

pub table Grade  | title: Str {
  preserved      | "preserved"
  mostly         | "mostly preserved"
  partly         | "partly preserved"
  lost           | "lost"
  unknown        | "unknown"
  not_applicable | "none to compare"
}

pub fn Tally.grade(self) -> Grade {
  claim (result is :preserved) == (@kept > 0 and @differing == 0 and @unknown == 0)
  claim (result is :mostly) == (@differing > 0 and 10 * @kept >= 9 * (@kept + @differing))
  claim (result is :partly) == (@kept > 0 and 10 * @kept < 9 * (@kept + @differing))
  claim (result is :lost) == (@kept == 0 and @differing > 0)
  claim (result is :unknown) == (@differing == 0 and @unknown > 0)

  if @differing > 0 {
    return if @kept == 0 { :lost } else if @kept >= 9 * @differing { :mostly } else { :partly }
  }

  if @unknown > 0 { :unknown } else if @kept > 0 { :preserved } else { :not_applicable }
}

pub table Verdict | exit_code: u8 {
  identical       | 0
  different       | 1
  unknown         | 3
}

// What someone who is about to delete the source relies on. It doesn't use `Pair.outcome`, so that
// it can't share a mistake with it.
spec fn is_faithful(pair: Pair) -> Bool {
  :present(source) = pair.source else return false
  :present(copied) = pair.copied else return false
  pair.problems.size == 0
    and not is_only_copy(pair)
    and source.kind == copied.kind
    and source.kind != :unknown
    and pair.replacement?.is_target != :yes
    and pair.sharing.parted_from is none
    and pair.sharing.joined_to is none
    and source.owner == copied.owner
    and source.group == copied.group
    and source.modified == copied.modified
    and (if source.kind is :link {
      source.target == copied.target
    } else {
      source.mode == copied.mode
    })
    and (source.kind != :file or pair.contents is :same)
    and (source.kind is not :char_device | :block_device
      or source.device_numbers == copied.device_numbers)
}

spec fn has_difference(pair: Pair) -> Bool {
  any aspect in Aspect.all { is_changed(aspect, pair) }
}

// A path that's the same in both trees, as far as it could be read.
spec fn looks_alike(pair: Pair) -> Bool {
  pair.source is not :absent
    and pair.copied is not :absent
    and (pair.source is :unreadable or pair.copied is :unreadable or pair.source == pair.copied)
    and pair.contents is :unread | :same
    and pair.replacement?.is_target != :yes
    and pair.sharing.parted_from is none
    and pair.sharing.joined_to is none
}

fn verdict_on(pair: Pair) -> Verdict {
  claim (result is :identical) == is_faithful(pair)
  claim (result is :different) == has_difference(pair)

  if Aspect.all.any(aspect => pair.differs(aspect)) { return :different }
  has_gap = Aspect.all.any(aspect => pair.outcome(aspect) is :unknown)
  if has_gap or pair.is_one_folder() or not pair.problems.is_empty() {
    :unknown
  } else {
    :identical
  }
}

pub fn verdict(pairs: [Pair]) -> Verdict {
  claim (result is :identical) == every pair in pairs { is_faithful(pair) }
  claim (result is :different) == any pair in pairs { has_difference(pair) }

  // Nobody is told that a good copy is bad because some of it couldn't be read.
  claim if every pair in pairs { looks_alike(pair) } { result is not :different }

  if pairs.all(pair => verdict_on(pair) is :identical) { return :identical }
  if pairs.any(pair => verdict_on(pair) is :different) { :different } else { :unknown }
}

// The table never tells another story than the verdict above it.
pub proof fn table_agrees_with_verdict(pairs: [Pair], aspect: Aspect) {
  claim if verdict(pairs) is not :different { tally(pairs, aspect).differing == 0 }
  claim if verdict(pairs) is :identical { tally(pairs, aspect).unknown == 0 }
}

// Whatever else is true of an entry, if it's someone else's now, the copy is called different.
pub proof fn new_owner_is_never_identical(pairs: [Pair], pair: Pair) {
  require pairs.has(pair)
  require pair.source is :present(source)
    and pair.copied is :present(copied)
    and (source.owner != copied.owner or source.group != copied.group)
  claim verdict(pairs) is :different
}

// If what replaced a link was never held against that link's target, whichever of them couldn't be
// read, nothing that it has is called preserved.
pub proof fn uncompared_is_never_preserved(pairs: [Pair], pair: Pair, aspect: Aspect) {
  require pairs.has(pair) and pair.source.has_kind(:link) and pair.replacement?.is_target == :untold
  require pair.copied is :present(copied) and copied.kind != :link
  require aspect is :modes | :owners | :groups | :times
    or (aspect is :contents and pair.copied.has_kind(:file))
  claim tally(pairs, aspect).unknown > 0 and tally(pairs, aspect).grade() is not :preserved
}
