// Guesses what was done to the modification times.
import system { FileTime }
import ./causes { Cause, Effect, Scope, in_each_scope }
import ./conversions { Conversion, Rounding, Unit, is_within_zones, nanos_of }
import ./pairs { Pair }
import ./votes { commonest }

type Change { before: FileTime, after: FileTime }

// Any whole second is some shift of any rounded time, so a rounding only goes with a time zone's.
fn is_plausible(conversion: Conversion) -> Bool {
  if conversion.unit is :nanosecond { return conversion.rounding is :down }
  conversion.shift_seconds % (15 * 60) == 0 and is_within_zones(conversion.shift_seconds)
}

fn common_conversions(changes: [Change]) -> List<Effect> {
  var votes = Map<Conversion, Int>()
  for change in changes {
    for unit in Unit.all {
      for rounding in Rounding.all {
        conversion = conversions.between(change.before, change.after, unit, rounding) else continue
        if is_plausible(conversion) { votes.increment(conversion) }
      }
    }
  }

  commonest(votes).map(conversion => Effect.time_converted(conversion))
}

const max_pause_nanos = 24 * 3600 * 1_000_000_000

// Times that follow each other with no longer pause than that.
type Group { first: FileTime, last: FileTime, count: Size }

fn groups_of(times: [FileTime]) -> List<Group> {
  var groups = List<Group>()
  for time in times.sorted() {
    if edit groups.last() is some(group)
        and nanos_of(time) - nanos_of(group.last) <= max_pause_nanos {
      group.last = time
      group.count += 1
    } else {
      groups.push(Group { first: time, last: time, count: 1 })
    }
  }

  groups
}

// A copy may take several passes, but a few times far from the rest are strays for the user to see.
fn span_without_strays(times: [FileTime]) -> Effect? {
  groups = groups_of(times)
  large = groups.filter(group => group.count >= 2 and 10 * group.count >= times.size)
  spanned = if large.is_empty() { groups } else { large }
  :time_reset(try spanned.first()?.first, try spanned.last()?.last)
}

// A tool that doesn't keep times leaves those of its own run, which came after the source's. The
// newest tenth of the source's are ignored, as it may have been in use, or have dates in the
// future.
fn time_of_copying(changes: [Change]) -> Effect? {
  later = changes.filter(change => change.after > change.before).sorted_by(change => change.before)
  recent = try later.get((later.size - 1) * 9 / 10)
  run = later.map(change => change.after).filter(time => time >= recent.before)
  (earliest, latest) = (try run.min(), try run.max())

  // An entry that was dated in the future isn't in `run`, but its new time counts toward a group.
  span_without_strays(
    changes.map(change => change.after).filter(time => earliest <= time <= latest)
  )
}

// Some tools give everything one time, such as the start of 1970.
fn one_fixed_time(changes: [Change]) -> Effect? {
  times = changes.map(change => change.after).sorted()
  median = try times.get(times.size / 2)  // If most are the same, the median is one of them.
  :time_reset(median, median)
}

fn effects(pairs: [Pair], scope: Scope) -> List<Effect> {
  var changes = List<Change>()
  for pair in pairs {
    (source, copied) = pair.compared_entries(:times) else continue
    if scope.covers(pair) and pair.differs(:times) {
      changes.push(Change { before: source.modified, after: copied.modified })
    }
  }

  resets = [time_of_copying(changes), one_fixed_time(changes)].filter_map(reset => reset)
  resets + common_conversions(changes)
}

pub fn guesses(pairs: [Pair]) -> List<Cause> { in_each_scope(scope => effects(pairs, scope)) }
