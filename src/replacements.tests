import system { FakeDisk }
import ./causes { Cause }
import ./mounts { Mounts }
import ./recopy
import ./results { fail_each_call, listed, pair_at }
import ./samples
import ./trees { level_times, make_file, make_folder, make_hard_link, make_link, set_mode }
import ./walk { walk }

with Fs, Disk, FileInfo, FileControl = FakeDisk.new()

const followed = Cause { effect: :link_followed }
const stored_as_text = Cause { effect: :link_stored_as_text }

test "a file in a link's place is compared with the target, even outside the source" {
  make_file("outside/a", "data")
  for name in ["same", "other", "text", "kept"] { make_link("s/{name}", "../outside/a") }
  make_link("s/dangling", "nowhere")
  make_link("c/kept", "../outside/a")
  make_file("c/same", "data")
  make_file("c/other", "date")
  make_file("c/text", "../outside/a")
  make_file("c/dangling", "data")
  set_mode("c/same", 0o600)

  expect followed.explains(pair_at("same")) and pair_at("same").differs(:modes)
  expect pair_at("same").outcome(:contents) == :kept
  expect stored_as_text.explains(pair_at("text"))
  expect ["other", "text", "kept", "dangling"].all(
    name => followed.is_contradicted_by(pair_at(name))
  )
}

test "a folder in a link's place is compared entry by entry" {
  for path in ["s/d/a", "s/d/b", "c/l/a"] { make_file(path) }
  make_file("c/l/b", "damaged")
  for name in ["l", "hollow"] { make_link("s/{name}", "d") }
  make_folder("c/hollow")

  expect followed.explains(pair_at("l")) and followed.is_contradicted_by(pair_at("hollow"))
  expect pair_at("l/a").contents is :same and pair_at("l/b").differs(:contents)
}

test "a link to its own folder is followed only as deep as the copy goes" {
  make_link("s/l", ".")
  make_folder("c/l/l/l")
  expect walk("s", "c").map(pair => pair.path).join(" ") == ". l l/l l/l/l"
}

test "an unreadable target is unknown, and counts neither way" {
  make_file("outside/a")
  make_link("s/l", "../outside/a")
  make_file("c/l")
  set_mode("outside/a", 0)

  expect pair_at("l").problems.map(problem => (problem.tree, problem.reason))
    == [(:source, :denied)]
  expect not followed.explains(pair_at("l")) and not followed.is_contradicted_by(pair_at("l"))
}

test "what's opposite an unreadable target folder isn't called extra" {
  make_file("outside/a")
  make_link("s/l", "../outside")
  make_file("c/l/a")
  set_mode("outside", 0)

  expect walk("s", "c").map(pair => pair.path).join(" ") == ". l"
  expect pair_at("l").may_hide_entries()
}

test "a file can be both a link's target and that target's name" {
  make_file("s/a", "a")
  make_link("s/l", "a")
  make_file("c/l", "a")
  expect followed.explains(pair_at("l")) and stored_as_text.explains(pair_at("l"))
}

test "an unreadable target doesn't hide whether the copy holds its name" {
  make_file("outside/a")
  make_link("s/l", "../outside/a")
  make_file("c/l")
  set_mode("outside/a", 0)
  expect stored_as_text.is_contradicted_by(pair_at("l"))
}

test "a link to an empty folder isn't an empty folder that was kept" {
  for path in ["s/d", "c/l"] { make_folder(path) }
  make_link("s/l", "d")
  skipped = Cause { effect: :left_out, scope: :empty_folder }
  expect skipped.explains(pair_at("d")) and not skipped.is_contradicted_by(pair_at("l"))
}

test "a link's target that kept its line endings contradicts their conversion" {
  for path in ["s/a", "c/l"] { make_file(path, "line\n") }
  make_link("s/l", "a")
  expect Cause { effect: :lf_to_crlf }.is_contradicted_by(pair_at("l"))
}

test "a device is a link's target only if it has the target's numbers" {
  null = Entry { ..samples.entry(:char_device), device_numbers: (1, 3) }
  folder = io.Folder.open_to_read(".")
  substitute = Substitute { folder, name: "l", entry: null, link_target: copy "target".bytes }
  var memo = Memo.new()
  expect substitute.match_with("target", null, edit memo) is not none
  zero = Entry { ..null, device_numbers: (1, 5) }
  expect substitute.match_with("target", zero, edit memo) is none
}

test "a loop of links that was replaced is unknown" {
  make_link("s/l", "l")
  make_file("c/l", "l")
  expect pair_at("l").problems.map(problem => (problem.tree, problem.reason))
    == [(:source, :invalid)]
  expect stored_as_text.explains(pair_at("l")) and not followed.is_contradicted_by(pair_at("l"))
}

test "a link that was left out wasn't replaced" {
  make_link("s/l", "nowhere")
  make_folder("c")
  expect followed.is_contradicted_by(pair_at("l"))
    and stored_as_text.is_contradicted_by(pair_at("l"))
}

test "a link whose name has two dots and a backslash is followed like any other" {
  for path in ["outside/a", `c/..\l`] { make_file(path) }
  make_link(`s/..\l`, "../outside/a")
  expect pair_at(`..\l`).problems == [] and followed.explains(pair_at(`..\l`))
}

// Each of these means something to some system, or isn't text.
const name_pieces: List<List<u8>> = [[], ['.', '.'], ['\\'], ['c', ':'], [' '], ['\n'], [0xff]]

test "what a link and its folder are called makes no difference" {
  name = system.decode_file_name(concat([each(name_pieces), each(name_pieces), each(name_pieces)]))
  if name is "" | ".." { return }
  (target, inner) = each(("outside/a", ""), ("outside", "/a"))
  path = "{name}/{name}"
  make_file("outside/a")
  make_link("s/{path}", "../../{target}")
  make_file("c/{path}{inner}")

  expect followed.explains(pair_at(path)) and pair_at("{path}{inner}").contents is :same
  expect walk("s", "c").all(pair => pair.problems.is_empty())
}

test "whichever call fails, a link to what replaced it isn't listed" {
  make_file("c/l/a")
  make_link("s/l", each("../c/l", "../c/l/gone"))
  level_times()
  expect listed() == []
  calls = fail_each_call(pairs => { expect recopy.render(pairs) == [] })
  expect calls > 20
}

test "a loop of links that was replaced is listed" {
  make_link("s/l", each("l", "l/below", "/here/s/l"))
  make_file("c/l")
  level_times()
  expect listed() == "l\0".bytes
}

test "a link leads to what replaced it through a second mount of the copy" {
  make_file("c/l")
  make_folder("mounted")
  make_hard_link("mounted/l", "c/l")
  make_link("s/l", "../mounted/l")
  expect pair_at("l").replacement?.leads_here == :no

  var twice = Mounts {}
  for path in ["c", "mounted"] { twice.renumber(path, device: 101, inode: 2) }
  with FileInfo = take twice { expect pair_at("l").replacement?.leads_here == :yes }
}
