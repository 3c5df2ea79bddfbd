// How the report words the causes of times.
import system { FakeDisk }
import time
import ./conversions { Unit }
import ./results { findings }
import ./sentences
import ./trees { make_file, set_time }

with Fs, Disk, FileInfo, FileControl = FakeDisk.new()

fn seconds_at(stamp: Str) -> Int { time.Timestamp.parse(stamp).to_parts().0 }

// Copies nine files from 2020, a second apart, and doesn't keep their times.
fn make_undated_copy() {
  (written, copied) = (seconds_at("2020-01-01T00:00:00Z"), seconds_at("2027-01-06T10:00:00Z"))
  for number in 1..=9 {
    for top in ["s", "c"] { make_file("{top}/f{number}") }
    set_time("s/f{number}", written + (number - 1) * 86_400)
    set_time("c/f{number}", copied + number)
  }

  set_time("s", written + 9 * 86_400)
  set_time("c", copied)
}

test "a span of time leaves out strays" {
  make_undated_copy()
  set_time("c/f8", seconds_at("2021-01-01T00:00:00Z"))
  set_time("c/f9", seconds_at("2099-01-01T00:00:00Z"))
  expect findings() == [
    "Every entry had its time reset to between 2027-01-06T10:00:00Z and 2027-01-06T10:00:07Z",
    "explains 8 differences, contradicted by 2 entries",
    "Leftovers (2)",
    "f8: time 2020-01-08T00:00:00Z became 2021-01-01T00:00:00Z",
    "f9: time 2020-01-09T00:00:00Z became 2099-01-01T00:00:00Z",
  ]
}

test "a copy that took two passes has one span" {
  make_undated_copy()
  for number in 5..=9 {
    set_time("c/f{number}", seconds_at("2027-01-09T10:00:00Z") + number)
  }

  expect findings() == [
    "Every entry had its time reset to between 2027-01-06T10:00:00Z and 2027-01-09T10:00:09Z",
    "explains 10 differences, contradicted by 0 entries",
  ]
}

test "each unit of time is as long as its title says" {
  unit = each(Unit.all)
  expect sentences.nanos_in(unit.title) == unit.nanos
}
