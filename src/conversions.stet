// How a time is changed on its way through a coarser format, or the wrong time zone.
import system { FileTime }
import ./meanings

// The precisions of common file systems, archives and protocols.
pub table Unit  | nanos: Int     | title: Str {
  nanosecond    | 1              | "1 ns"
  hundred_nanos | 100            | "100 ns"
  microsecond   | 1000           | "1 µs"
  millisecond   | 1_000_000      | "1 ms"
  ten_millis    | 10_000_000     | "10 ms"
  second        | 1_000_000_000  | "1 s"
  two_seconds   | 2_000_000_000  | "2 s"
  minute        | 60_000_000_000 | "1 min"
}

pub type Rounding = down | up | nearest

pub data Conversion { unit: Unit = :nanosecond, rounding: Rounding = :down, shift_seconds: Int = 0 }

// The furthest apart that two time zones are.
const max_zone_seconds = 26 * 3600

pub fn is_within_zones(seconds: Int) -> Bool { -max_zone_seconds <= seconds <= max_zone_seconds }

// A disk can hold times whose nanoseconds overflow an Int.
pub fn nanos_of(time: FileTime) -> i128 {
  i128(time.seconds) * 1_000_000_000 + time.subsecond_nanos
}

fn round(time: FileTime, unit: Unit, rounding: Rounding) -> i128 {
  nudge = match rounding {
    :down => 0
    :up => unit.nanos - 1
    :nearest => unit.nanos / 2
  }

  nudged = nanos_of(time) + nudge
  nudged - nudged.floor_mod(unit.nanos)
}

pub fn Conversion.turns(self, before: FileTime, after: FileTime) -> Bool {
  claim result == meanings.is_conversion(self, before, after)

  round(before, @unit, @rounding) + i128(@shift_seconds) * 1_000_000_000 == nanos_of(after)
}

// Returns the conversion with this rounding that turns one time into the other, if there is one.
pub fn between(before: FileTime, after: FileTime, unit: Unit, rounding: Rounding) -> Conversion? {
  shift = nanos_of(after) - round(before, unit, rounding)
  if shift % 1_000_000_000 != 0 { return none }
  Conversion { unit, rounding, shift_seconds: try Int.of(shift / 1_000_000_000) }
}

// Rounding is never blamed for a time that's out by a whole unit or more.
pub proof fn rounding_hides_little(
  unit: Unit,
  rounding: Rounding,
  before: FileTime,
  after: FileTime,
) {
  require Conversion { unit, rounding }.turns(before, after)

  spec moved = (after.seconds - before.seconds) * 1_000_000_000
    + after.subsecond_nanos
    - before.subsecond_nanos
  claim -unit.nanos < moved < unit.nanos
}

expect round(FileTime.from_nanos(-1), :second, :down) == -1_000_000_000
expect round(FileTime.from_nanos(100), :hundred_nanos, :up) == 100
expect round(FileTime.from_nanos(101), :hundred_nanos, :up) == 200
expect round(FileTime.from_nanos(149), :hundred_nanos, :nearest) == 100
expect round(FileTime.from_nanos(150), :hundred_nanos, :nearest) == 200
