#!/bin/sh
set -eu
# Grades copies that real tools made on a real disk. It runs in an empty folder.
umask 022
. "$(dirname "$0")/checks.sh"

has_no_leftovers() { ! grep -q Leftovers out errors || complain "expected no leftovers"; }

odd_name=$(printf 'odd\n\377')
mkdir -p source/docs
for name in a b "$odd_name"; do echo text > "source/docs/$name"; done
echo shared > source/first
ln source/first source/second
echo outside > outside
ln -s docs source/to_folder
ln -s docs/a source/to_file
ln -s "$PWD/outside" source/to_outside
mkfifo source/pipe
chmod -R g+w source
touch -h -d '2020-01-02 03:04:05.678' outside source source/* source/docs/*

cp -a source exact
check 0 source exact
has 'Verdict: identical'

# Any write, even of a mode or a time, would show in an entry's change time.
snapshot() { ls -lAiR --time=ctime --full-time source careless; }

cp -RL source careless
snapshot > before
check 1 source careless
snapshot | diff before -
has 'Causes (4)'
has 'Every link was replaced by its target'
has 'Every entry was stripped of mode bit 0020 (group write)'
grep -q '^  Every entry had its time reset to' out
has 'Every name that shared a file was given a file of its own'
has_no_leftovers

mkdir unpacked
tar -C source --format=gnu -cf archive .
tar -C unpacked -xpf archive
check 1 source unpacked
has 'Causes (1)'
has 'Every entry had its time rounded down to a multiple of 1 s'
has_no_leftovers

# Damage that keeps the size and the time.
echo next > "exact/docs/$odd_name"
touch -r source/docs/a "exact/docs/$odd_name"
check 1 source exact
has 'Leftovers (1)'
has '"docs/odd\x0a\xff": contents differ'

# The fake disk can't hold a socket. tar leaves them out.
mkdir sockets no-sockets
python3 -c 'import socket; socket.socket(socket.AF_UNIX).bind("sockets/first")'
ln sockets/first sockets/second
ln -s first sockets/link
cp -a sockets same-sockets
check 0 sockets same-sockets
cp -RLp sockets split-sockets
check 1 sockets split-sockets
has 'link: link became a socket that matches its target'
has 'first: no longer shares a file with second'
tar -C sockets --format=posix -cf - . 2> /dev/null | tar -C no-sockets -xpf -
check 1 sockets no-sockets
has 'Every socket was left out'
has_no_leftovers

# A file in /proc says that its size is 0. On many servers, /etc/mtab is a link to one.
mkdir etc
ln -s /proc/version etc/version
cp -RL etc etc-copy
check 1 etc etc-copy
has 'version: link became a file that matches its target'

# cp complains of each dangling link, and leaves it out.
mkdir links
for n in 1 2 3; do echo $n > links/f$n; ln -s f$n links/live$n; done
for name in a.js b.js "$odd_name.js"; do ln -s nowhere "links/$name"; done
ln -s f1/below links/c.js
cp -RLp links no-links 2> /dev/null || true
check 1 links no-links
has 'Causes (2)'
has 'Every dangling link was left out'
has 'explains 4 differences, contradicted by 0 entries'
has "Every link that doesn't dangle was replaced by its target"
has 'explains 3 differences, contradicted by 0 entries'
has_no_leftovers

ln -s source alias
check 2 source alias
has 'faithful: SOURCE and COPY are the same folder'
check 2 source source/pipe
ln -s loop loop
check 2 source loop

# A report that was lost is no verdict.
code=0
"$PROGRAM" source exact > /dev/full 2> out || code=$?
[ "$code" = 2 ]
