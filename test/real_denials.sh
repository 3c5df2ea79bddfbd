#!/bin/sh
set -eu
# Runs the program on a real disk, where the kernel denies it access. It runs in an empty folder.
umask 022
. "$(dirname "$0")/checks.sh"

# Root may read anything, so its command gives up the two capabilities that override a mode.
unprivileged() {
  if [ "$(id -u)" = 0 ]; then
    without=-dac_override,-dac_read_search
    setpriv --bounding-set=$without --inh-caps=$without "$@"
  else
    "$@"
  fi
}
launcher=unprivileged

echo text > probe
chmod 0 probe
if ! unprivileged true || unprivileged cat probe > /dev/null 2>&1; then
  echo "this machine can't deny a command access to a file" > "$SKIP_FILE"
  exit 0
fi

# Makes a new source s and an exact copy c, in a folder of their own.
top=$PWD
trap 'chmod -R u+rwx "$top"' EXIT
twins() {
  mkdir "$top/$1"
  cd "$top/$1"
  mkdir -p s/d outside
  for name in s/a s/d/b outside/far; do echo text > $name; done
  ln -s ../outside/far s/l
  touch -h -d 2020-01-02 s s/* s/d/* outside outside/*
  cp -a s c
}

twins readable
check 0 s c
has_below_table < /dev/null

# The list can be saved in a folder that can't be listed.
chmod 300 outside
check 0 --list outside/todo s c
has_below_table < /dev/null
cmp /dev/null outside/todo

# Size, mode and time all match, so only reading the files could show that they differ.
twins file
echo next > c/a
touch -r s/a c/a
chmod 0 s/a c/a
check 3 s c
has_below_table <<END
Unknown (2)
  a: can't read the file in the copy: access is denied
  a: can't read the file in the source: access is denied
END
has 'Verdict: unknown. No difference was found, but not everything could be read.'
has 'contents 1 0 1 unknown'
has 'modes 4 0 0 preserved'
cp below unknowns
check 3 --list todo s c
has_below_table < unknowns
cmp /dev/null todo

# A folder may be closed, or only listed, or only searched.
for mode in 000 600 300; do
  twins folder-$mode
  rm c/d/b
  touch -r s/d c/d
  chmod $mode s/d c/d
  check 3 s c
  has_below_table <<END
Unknown (2)
  d: can't read the folder in the copy: access is denied
  d: can't read the folder in the source: access is denied
END
  has 'names 4 0 1 unknown'
done

# What's opposite a closed folder is neither missing nor extra.
for side in s:source c:copy; do
  twins one-side-${side%:*}
  chmod 0 ${side%:*}/d
  if [ $side = s:source ]; then change='0000 became 0755'; else change='0755 became 0000'; fi
  check 1 s c
  has_below_table <<END
Leftovers (1)
  d: mode $change
Unknown (1)
  d: can't read the folder in the ${side#*:}: access is denied
END
done

twins missing
rm c/a
touch -r s c
chmod 0 s/a
check 1 s c
has_below_table <<END
Leftovers (1)
  a: file is missing from the copy
Unknown (1)
  a: can't read the file in the source: access is denied
END

# A link that was kept needs no access to its target, but one that was replaced does.
for closed in outside outside/far; do
  twins "target-$(basename $closed)"
  cp -aL s followed
  chmod 0 $closed
  check 0 s c
  has_below_table < /dev/null
  check 1 s followed
  has_below_table <<END
Leftovers (1)
  l: link became a file
Unknown (1)
  l: can't read the link's target in the source: access is denied
END
  has 'contents 2 0 1 unknown'
done

# Whether l dangles can't be told, so it's neither unknown nor a contradiction.
twins dangling
for n in 1 2 3 4; do ln -s nowhere s/dead$n; done
cp -a s/dead* c
touch -r s c
chmod 0 outside
check 0 s c
has_below_table < /dev/null
rm c/dead[123]
touch -r s c
check 1 s c
has_below_table <<END
Causes (1)
  Every dangling link was left out
    explains 3 differences, contradicted by 1 entry
      dead1: link is missing from the copy
      dead2: link is missing from the copy
      dead3: link is missing from the copy
END

twins top
chmod 0 c
check 1 s c
has_below_table <<END
Leftovers (1)
  .: mode 0755 became 0000
Unknown (1)
  .: can't read the folder in the copy: access is denied
END
chmod 0 s
check 3 s c
has_below_table <<END
Unknown (2)
  .: can't read the folder in the copy: access is denied
  .: can't read the folder in the source: access is denied
END
cp below unknowns
check 3 --list todo s c
has_below_table < unknowns
cmp /dev/null todo

twins above-top
mv s outside
chmod 0 outside
check 3 outside/s c
has_below_table <<END
Unknown (1)
  .: can't read the entry in the source: access is denied
END

# Nothing shows where this source is, so the list might be in it.
check 2 --list todo outside/s c
has_below_table <<END
Unknown (1)
  .: can't read the entry in the source: access is denied
faithful: the list wasn't saved: "outside/s": access is denied
END
[ ! -e todo ]
