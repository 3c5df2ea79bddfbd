import system { FakeDisk }
import ./results { pair_at }
import ./trees { make_file, make_folder, make_link, set_mode }

with Fs, Disk, FileInfo, FileControl = FakeDisk.new()

test "a link dangles if it leads to a name that doesn't exist" {
  (target, dangles): (Str, Bool?) = each(
    ("nowhere", true),
    ("lost", true),
    ("a/below", true),
    ("a", false),
    ("../locked", false),
    ("l", none),
    ("../locked/nowhere", none),
  )

  make_file("s/a")
  for path in ["c", "locked"] { make_folder(path) }
  make_link("s/lost", "nowhere")
  make_link("s/l", target)
  set_mode("locked", 0)
  expect pair_at("l").dangles == dangles and pair_at("l").problems == []
}

test "no link is followed if the copy kept them all" {
  for top in ["s", "c"] { make_link("{top}/l", "nowhere") }
  expect pair_at("l").dangles is none
  expect FileInfo.stat(follow: true) never called
}

test "a link that has gone or changed since it was looked up isn't said to dangle" {
  make_link("s/l", "d/a")
  make_file("s/d/a")
  link = entries.look_up(io.Folder.open_to_read("s"), "l")
  expect not is_dangling("s/l", link)
  io.remove("s/l")
  expect is_dangling("s/l", link) fails io.Error { reason: :changed, .. }
  make_link("s/l", "nowhere")
  expect is_dangling("s/l", link) fails io.Error { reason: :changed, .. }
}
