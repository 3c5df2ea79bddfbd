// How the report is laid out. What it says is tested by subject, in the files named report_*.tests.
import system { FakeDisk }
import ./results { report_lines, report_on }
import ./samples
import ./trees { level_times, make_file }

with Fs, Disk, FileInfo, FileControl = FakeDisk.new()

test "a cause is shown with its counts and a few examples" {
  for name in ["a", "b", "c", "d", "e", "f"] {
    make_file("s/{name}", "x")
    make_file("c/{name}", if name == "f" { "y" } else { "" })
  }

  level_times()
  expect report_lines(false).last_items(10).join("\n") == """
    Causes (1)
      Every file was emptied
        explains 5 differences, contradicted by 1 entry
          a: contents differ, and 1 byte became 0
          b: contents differ, and 1 byte became 0
          c: contents differ, and 1 byte became 0
          and 2 more (--all lists them)

    Leftovers (1)
      f: contents differ
    """
}

test "a thousand causes are counted with a comma" {
  set_time_limit(120s)
  var found = List<Pair>()
  for user in 1..=1000 {
    (old_file, new_file) = (
      Entry { ..samples.entry(), owner: u32(user) },
      Entry { ..samples.entry(), owner: u32(5000 - user) },
    )
    for number in 0..30 {
      found.push(samples.pair(old_file, new_file, "{user}-{number}"))
    }
  }

  expect report_on(found, false).contains("\nCauses (1,000)\n")
}

// The fake disk can't hold a device.
test "a device's contents are its numbers" {
  null = Entry { ..samples.entry(:char_device), device_numbers: (1, 3) }
  pair = samples.pair(null, Entry { ..null, device_numbers: (1, 5) })
  expect difference_line([pair], pair, :contents) == "a: device (1, 3) became (1, 5)"
}
