#!/bin/sh
set -eu
# Saves lists on a real disk, where the program's limits are enforced. It runs in an empty folder.
umask 022
. "$(dirname "$0")/checks.sh"

has_list() { printf '.\0Z\0a b\0d\0d.txt\0d/x\0n\nl\0\377\0' | cmp - "$1"; }

mend() {
  tar -C old --null --no-recursion -T "$PWD/todo" --format=posix -cf archive
  tar -C new --delay-directory-restore -xpf archive
}

mkdir -p old/d old/kept lists
for name in Z 'a b' d/x d.txt kept/k "$(printf 'n\nl')" "$(printf '\377')"; do
  echo text > "old/$name"
done
ln -s ../lists/far old/far
touch -d 2020-01-02 old
mkdir new
cp -a old/kept old/far new
ln -s lists/linked linked
ln -s old/kept shortcut
ln -s new/./todo dangling
ln old/Z twin
ln old/Z triplet
mkfifo pipe

for file in todo "$PWD/lists/todo" linked old/far twin; do
  check 1 --list "$file" old new
  has_list "$file"
done
[ -L linked ] && [ "$(cat old/Z)" = text ] || exit 1

# Any write would show in an entry's change time.
snapshot() { ls -lAiR --time=ctime --full-time old new; }

snapshot > before
for file in old/Z new/todo shortcut/todo shortcut/../todo dangling; do
  check 2 --list "$file" old new
  grep -q "the list wasn't saved: FILE is inside the" errors
done
for file in nowhere/todo nowhere/ lists pipe /dev/full; do
  check 2 --list "$file" old new
  grep -q "the list wasn't saved" errors
done

# A descriptor is written in place, unless that's another name for a tree's file.
check 1 --list /dev/null old new
check 1 --list /dev/fd/3 old new 3> by-number
has_list by-number
check 2 --list /dev/fd/3 old new 3>> triplet
grep -q "the list wasn't saved: FILE is inside the source" errors
mkdir held
check 2 --list /dev/fd/3/todo old new 3< held
has 'Verdict: different'
grep -q "the list wasn't saved" errors
rmdir held
snapshot | diff before -

# A report that was lost is no verdict, but the list is still saved.
rm todo
code=0
"$PROGRAM" --list todo old new > /dev/full 2> errors || code=$?
[ "$code" = 2 ]
has_list todo

# The list never takes the report's place.
"$PROGRAM" old new > report || true
check 2 --list out old new
cmp report out
grep -q "the list wasn't saved" errors

# A copying tool can read the list, and then there's nothing left to copy.
mend
check 0 --list todo old new
[ ! -s todo ]

# What was moved to the copy, with a link to it left behind, outlives copying from the list.
mkdir new/moved-folder
mkfifo new/moved-pipe
echo precious > new/moved-file
for kind in file folder pipe; do ln -s ../new/moved-$kind old; done
touch -r old new
check 1 --list todo old new
[ ! -s todo ]
has 'moved-pipe: link became the pipe that it leads to'
tar -C old --null --no-recursion -T "$PWD/todo" -cf - | tar -C new -xpf -
[ "$(cat new/moved-file)" = precious ]

# A link into /proc leads elsewhere, though it has no real path.
ln -s /dev/stdin old/stream
touch -r old new/stream new
true | check 1 --list todo old new
printf 'stream\0' | cmp - todo

# One name of a hard link is copied as a file of its own, so the mend takes a second round.
rm -r old new
mkdir old
echo text > old/h1
ln old/h1 old/h2
cp -a old new
rm new/h2
touch -d 2020-01-02 old new
check 1 --list todo old new
has_below_table <<END
Leftovers (1)
  h2: file is missing from the copy
END
printf 'h2\0' | cmp - todo
mend
check 1 --list todo old new
grep -A 1 'Every name that shared a file was given a file of its own' out | grep -q 'explains 2 diff'
printf '.\0h1\0h2\0' | cmp - todo
mend
check 0 --list todo old new

# The fake disk can't hold a socket.
python3 -c 'import socket; socket.socket(socket.AF_UNIX).bind("new/s")'
ln -s ../new/s old/s
touch -r old new
check 1 --list todo old new
has_below_table <<END
Leftovers (1)
  s: link became the socket that it leads to
END
[ ! -s todo ]
