import ./pairs { Entry }
import ./samples { entry }

const second = 1_000_000_000
const day = 86_400 * second

// How long after the last new time a batch starts.
table Pause  | nanos: Int {
  instant    | 0
  hour       | 3600 * second
  whole_day  | day
  over_a_day | day + 1
  year       | 365 * day
}

table Count | entries: Int {
  one       | 1
  two       | 2
  three     | 3
  many      | 17
}

// Entries that got their new times a second apart. Some had been dated in the future.
type Batch { pause: Pause, count: Count, was_in_future: Bool = false }

// The model below is slow, and an Int holds under 300 years of nanoseconds.
type Batches = List<Batch> where it.size <= 30

// The old and the new time of each entry.
fn times_of(batches: [Batch]) -> List<(Int, Int)> {
  var times = List<(Int, Int)>(), now = day
  for batch in batches {
    for number in 0..batch.count.entries {
      now += if number == 0 { batch.pause.nanos } else { second }
      times.push((if batch.was_in_future { Int.max_value() } else { 0 }, now))
    }
  }

  times
}

fn guessed_span(times: [(Int, Int)]) -> Effect {
  pairs = times.map(((before, after)) => samples.pair(entry(nanos: before), entry(nanos: after)))
  effects(pairs.reversed(), :everything)[0]
}

fn span(first: Int, last: Int) -> Effect {
  :time_reset(FileTime.from_nanos(first), FileTime.from_nanos(last))
}

// How many of the times can be reached from `start`, in steps of a day at most.
fn company(start: Int, times: [Int]) -> Int {
  var first = start, last = start
  while times.filter(time => first - day <= time < first).min() is some(time) { first = time }
  while times.filter(time => last < time <= last + day).max() is some(time) { last = time }
  times.count(time => first <= time <= last)
}

test "a span reaches just as far as the times that have enough company" (batches: Batches) {
  times = times_of(batches)
  later = times.filter(((before, after)) => before < after).map(((_, after)) => after)
  if later.is_empty() { return }

  covered =
    times.map(((_, after)) => after).filter(time => later[0] <= time <= later[later.size - 1])
  usual = covered.filter(time => company(time, covered) >= max(2, covered.size.ceil_div(10)))
  expected = if usual.is_empty() { covered } else { usual }
  expect guessed_span(times) == span(expected[0], expected[expected.size - 1])
}

test "two entries in twenty are a pass of the copy, and two in twenty-one are strays" {
  (first, last_in_span) = each((Count.one, 19), (Count.two, 18))
  times = times_of([
    Batch { pause: :hour, count: first },
    Batch { pause: :whole_day, count: :many },
    Batch { pause: :over_a_day, count: :two },
  ])

  expect guessed_span(times) == span(times[0].1, times[last_in_span].1)
}

test "the furthest time that a disk can hold is a stray like any other" {
  stray =
    samples.pair(copied: Entry { ..entry(), modified: FileTime.from_seconds(Int.max_value()) })
  pairs = [stray, samples.with_times(0, 1000), samples.with_times(0, 2000)]
  expect effects(pairs, :everything)[0] == span(second, 2 * second)
}
