// The blanket explanations, and what one pair says for or against each.
import system { FileKind, FileTime }
import ./conversions { Conversion }
import ./pairs { Aspect, Entry, Mode, Pair }

// A statement that every entry in the scope has undergone the effect.
pub data Cause { effect: Effect, scope: Scope = :everything }

// Something that a copying tool does to an entry.
pub type Effect =
  | bits_changed(stripped: Mode, added: Mode)
  | mode_forced(Mode)
  | time_converted(Conversion)
  | time_reset(earliest: FileTime, latest: FileTime)

pub type Scope = everything | of_kind(FileKind)

pub fn Effect.aspect(self) -> Aspect {
  match self {
    :bits_changed(_, _) | :mode_forced(_) => :modes
    :time_converted(_) | :time_reset(_, _) => :times
  }
}

pub fn Scope.covers(self, pair: Pair) -> Bool {
  match self {
    :everything => true
    :of_kind(kind) => pair.source.has_kind(kind)
  }
}

// How well the copy of an entry fits an effect.
type Fit =
  | exact     // it's just what the effect would have made
  | silent    // it neither shows the effect alone nor rules it out
  | contrary  // it can't have undergone the effect

fn exact_if(is_expected: Bool) -> Fit {
  if is_expected { :exact } else { :contrary }
}

fn Effect.fit(self, pair: Pair) -> Fit {
  :present(source) = pair.source else return :silent
  :present(copied) = pair.copied else return :silent
  match self {
    :bits_changed(stripped, added) => fit_of_bits(source, copied, stripped, added)
    :mode_forced(mode) => exact_if(copied.mode == mode)
    :time_converted(conversion) => exact_if(conversion.turns(source.modified, copied.modified))
    :time_reset(earliest, latest) => exact_if(earliest <= copied.modified <= latest)
  }
}

fn fit_of_bits(source: Entry, copied: Entry, stripped: Mode, added: Mode) -> Fit {
  if (copied.mode & stripped) != 0 or (copied.mode & added) != added { return :contrary }
  if copied.mode == ((source.mode & ~stripped) | added) { :exact } else { :silent }
}

// Whether this cause accounts for the whole of a difference that the pair has.
pub fn Cause.explains(self, pair: Pair) -> Bool {
  pair.differs(@effect.aspect()) and @scope.covers(pair) and @effect.fit(pair) is :exact
}

// Whether the cause's statement is known to be false of this pair.
pub fn Cause.is_contradicted_by(self, pair: Pair) -> Bool {
  claim not (result and @explains(pair))

  pair.outcome(@effect.aspect()) is :kept | :differs
    and @scope.covers(pair)
    and @effect.fit(pair) is :contrary
}

// A report that only says that bits were stripped never hides a permission that was gained.
pub proof fn stripping_hides_no_gain(stripped: Mode, scope: Scope, pair: Pair) {
  require Cause { effect: :bits_changed(stripped, 0), scope }.explains(pair)
  claim pair.source is :present(source)
    and pair.copied is :present(copied)
    and (copied.mode & ~source.mode) == 0
}
