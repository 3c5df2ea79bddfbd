// What each effect's sentence means, for claims to use. It says how the copy stands to the source,
// and calls none of the code that tests an entry against a cause.
import system { FileTime }
import ./causes { Effect }
import ./conversions { Conversion }
import ./pairs { Aspect, Pair }

spec fn nanos(time: FileTime) -> Int { time.seconds * 1_000_000_000 + time.subsecond_nanos }

pub spec fn is_conversion(conversion: Conversion, before: FileTime, after: FileTime) -> Bool {
  unit = conversion.unit.nanos
  rounded = nanos(after) - conversion.shift_seconds * 1_000_000_000
  moved = rounded - nanos(before)
  rounded.floor_mod(unit) == 0 and match conversion.rounding {
    :down => -unit < moved <= 0
    :up => 0 <= moved < unit
    :nearest => -unit < 2 * moved <= unit
  }
}

// Whether this is an effect on that aspect, and doing it to the source gives just what the copy
// has.
pub spec fn would_make(effect: Effect, aspect: Aspect, pair: Pair) -> Bool {
  if effect is :left_out { return aspect is :names and pair.copied is :absent }
  if effect is :added { return aspect is :names and pair.source is :absent }
  :present(source) = pair.source else return false
  :present(copied) = pair.copied else return false
  match (aspect, effect) {
    (:kinds, :link_followed) => pair.replacement?.is_target == :yes
    (:kinds, :link_stored_as_text) => pair.replacement?.holds_name == :yes
    (:contents, :cut_to(size)) =>
      pair.contents is :cut_short and copied.size == size and size < source.size
    (:contents, :lf_to_crlf) => pair.source_endings.has_lf and pair.contents is :now_crlf
    (:contents, :crlf_to_lf) => pair.source_endings.has_crlf and pair.contents is :now_lf
    (:modes, :bits_changed(stripped, added)) => (copied.mode & stripped) == 0
      and (copied.mode & added) == added
      and ((source.mode ^ copied.mode) & ~(stripped | added)) == 0
    (:modes, :mode_forced(mode)) => copied.mode == mode
    (:owners, :number_set(:owner, to)) => copied.owner == to
    (:groups, :number_set(:group, to)) => copied.group == to
    (:owners, :renumbered(:owner, from, to)) => source.owner == from and copied.owner == to
    (:groups, :renumbered(:group, from, to)) => source.group == from and copied.group == to
    (:owners, :number_shifted(:owner, amount)) => copied.owner == source.owner + amount
    (:groups, :number_shifted(:group, amount)) => copied.group == source.group + amount
    (:times, :time_converted(conversion)) =>
      is_conversion(conversion, source.modified, copied.modified)
    (:times, :time_reset(earliest, latest)) => earliest <= copied.modified <= latest
      and (copied.modified != source.modified or not (earliest < latest))
    (:targets, :target_rewritten(from, to)) =>
      from.is_prefix_of(source.target) and copied.target == to + source.target[from.size..]
    (:sharing, :hard_link_broken) =>
      pair.sharing.names_in_source > 1 and pair.sharing.names_in_copy == 1
    else => false
  }
}

// Whether the effect's sentence, said of this entry, is known to be false.
pub spec fn is_false_of(effect: Effect, aspect: Aspect, pair: Pair) -> Bool {
  if effect is :left_out | :added {
    return pair.source is not :absent and pair.copied is not :absent and pair.path != "."
  }

  :present(source) = pair.source else return false
  if pair.copied is :absent {
    return source.kind == :link and effect is :link_followed | :link_stored_as_text
  }

  :present(copied) = pair.copied else return false
  is_still_link = source.kind == :link and pair.replacement is none
  not would_make(effect, aspect, pair) and match effect {
    :link_followed => is_still_link or pair.replacement?.is_target == :no
    :link_stored_as_text => is_still_link or pair.replacement?.holds_name == :no
    :cut_to(size) => source.size > size or (size == 0 and copied.size > 0)
    :lf_to_crlf => pair.source_endings.has_lf
    :crlf_to_lf => pair.source_endings.has_crlf
    :bits_changed(stripped, added) => (copied.mode & stripped) != 0 or (~copied.mode & added) != 0
    :renumbered(:owner, from, _) => source.owner == from
    :renumbered(:group, from, _) => source.group == from
    :number_set(_, _) | :number_shifted(_, _) => true
    :target_rewritten(from, _) => from.is_prefix_of(source.target)
    :hard_link_broken => pair.sharing.names_in_source > 1
    :left_out | :added | :mode_forced(_) | :time_converted(_) | :time_reset(_, _) => true
  }
}
