# faithful

`faithful` tells you what a copying tool did to your data. Run it on Linux after you've copied a
folder, as when moving to a new server, and before you delete the original.

It walks the source and the copy together, and compares nine aspects of each entry: its name, kind,
contents, mode, owner, group, modification time, link target, and which other names share its file.
It grades each aspect, explains thousands of differences with a few common causes, and prints the
differences left over. Anything that it can't read is reported as unknown, and then the copy isn't
called identical. It never writes to either tree.

## Running it

    stet build                          # writes the program to tmp/main
    tmp/main SOURCE COPY                # shows three differences under each cause
    tmp/main --all SOURCE COPY          # shows them all, and so does -a
    tmp/main --list FILE SOURCE COPY    # also saves the paths to copy again in FILE

| Exit code | Meaning |
|-|-|
| 0 | The trees are identical. |
| 1 | The trees differ. Some entries may be unknown as well. |
| 2 | There's no verdict, because the arguments were wrong, SOURCE or COPY isn't a folder, both are the same folder, the report was lost, or the list wasn't saved. |
| 3 | No difference was found, but something couldn't be read, or a subfolder is the same folder in both trees. |

## An example
After `stet build`, these commands make a small tree, damage a copy of it, and compare the two:

    umask 022; mkdir tmp/old
    for name in a b c d; do echo $name > tmp/old/$name; done
    chmod -R g+w tmp/old; cp -a tmp/old tmp/new
    chmod g-w tmp/new tmp/new/[abc]; chmod u+x tmp/new/d
    tmp/main tmp/old tmp/new

One cause explains four of the five differences. The top folder is called `.`, and `d` both
contradicts the cause and is left over:

    Verdict: different

                        kept   different     unknown  grade
    names                  5           0           0  preserved
    kinds                  5           0           0  preserved
    contents               4           0           0  preserved
    modes                  0           5           0  lost
    owners                 5           0           0  preserved
    groups                 5           0           0  preserved
    times                  5           0           0  preserved
    link targets           0           0           0  none to compare
    shared files           0           0           0  none to compare
    Not compared: access times, extended attributes and ACLs.

    Causes (1)
      Every entry was stripped of mode bit 0020 (group write)
        explains 4 differences, contradicted by 1 entry
          .: mode 0775 became 0755
          a: mode 0664 became 0644
          b: mode 0664 became 0644
          and 1 more (--all lists them)

    Leftovers (1)
      d: mode 0664 became 0764

To mend the copy, save a list of the paths that differ, copy those with `tar`, and compare again:

    tmp/main --list tmp/todo tmp/old tmp/new > /dev/null
    tar -C tmp/old --null --no-recursion --format=posix -T - -cf - < tmp/todo |
      tar -C tmp/new --delay-directory-restore -xpf -
    tmp/main tmp/old tmp/new

Now the report begins with `Verdict: identical`. `tar` needs three of those options to get there:
- `--no-recursion` copies just what's listed. A folder may be listed only for its own mode or time,
  and `tar` would otherwise copy everything in it, even links that the list left out for safety.
- `--format=posix` keeps times to the nanosecond. The default format cuts them to whole seconds.
- `--delay-directory-restore` sets the folders' times last. The list's order can put `d.txt` between
  `d` and `d/x`, and `tar` would otherwise set the time of `d` and then change it by writing `d/x`.

## The list of paths to copy again
`--list FILE` saves each of the source's paths that has a difference, whether or not a cause
explains it. The paths are relative to SOURCE and sorted. Each is written as its raw bytes and then
a zero byte, as `tar --null -T FILE` and `rsync --from0 --files-from=FILE` read them.

The list leaves out what's only in the copy, what has only unknowns, and what's below a link that
was replaced by its target. So an empty list doesn't mean that the trees are identical. Only the
exit code says that.

It also leaves out a link that leads to, or into, the very entry that replaced it, since copying
that link would destroy the entry. The report always has such a link among its leftovers. A link
that leads to any other path is listed, even if that path is in the copy, or is another name for the
same file. So is one that a locked folder stops before it gets to that entry.

**Never force a tool to replace a folder with a listed link.** A link is listed if it only passes
through the folder that replaced it, and that folder may hold the only copy of what's in it.

FILE has to be outside both trees, and can't be the file or pipe that standard output or standard
error goes to. If it's refused or can't be saved, the report is still printed, standard error says
why, and the exit code is 2.

## The causes that it knows
Every difference appears once: under one cause, or among the leftovers. Each cause is shown with the
number of entries that contradict it.

| Aspect | Causes |
|-|-|
| names | Entries were left out by kind, name or extension, or for being hidden, an empty folder or a dangling link. Litter such as `._*` was added. Entries came or went with their folder |
| kinds | Links, or just those that don't dangle, were replaced by their targets. Links were replaced by files that hold the target's name |
| contents | Files were emptied or cut off at one size. Line endings were converted |
| modes | Bits were stripped or added. One mode was forced |
| owners, groups | All were set to one number, or raised or lowered by one amount. One number became another, for any number of users. A set-user-ID file's new owner, or a set-group-ID file's new group, is always a leftover |
| times | Times were rounded, shifted, or reset to one time or to the time of copying |
| link targets | The start of each target was rewritten |
| shared files | Hard links were broken into separate files |

A cause of modes or times, or one that sets owners or groups to one number, may cover only files,
only folders or only links. NOTES.md has the finer rules.

## What's proved, and what's only tested
`stet prove` checks the proofs, and `stet test --scripts` runs the tests.

### Proved
The walk records what each tree has at each path. These are proved of whatever it recorded:
- The verdict is identical exactly when every entry was read on both sides and matches in all nine
  aspects (the table's rows), and no folder was compared with itself. It's different exactly when
  something is known to differ, and otherwise unknown. Extended attributes and ACLs play no part.
- An entry that was looked up in both trees, and has another owner or group in the copy, makes the
  verdict different.
- The table counts the entries that kept each aspect, that differ in it, and for which it's unknown,
  and each grade follows from those counts. A file that's missing, added or of another kind isn't
  counted as unknown, even if it can't be read. So an aspect can be "preserved" in a report that has
  Unknown lines.
- But if what replaced a link couldn't be compared with that link's target, then modes, owners,
  groups and times aren't "preserved". Nor are contents, if it's a file.
- In every aspect, each difference goes under exactly one cause or among the leftovers.
- If a regular file has a new owner and its copy is set-user-ID, or a new group and its copy is
  set-group-ID, that difference is among the leftovers, and under no cause.
- If a link was found to lead to or into what replaced it, its changed kind is among the leftovers,
  and under no cause.
- A cause takes only differences that it would have made. Of the entries that it's about, it's
  contradicted by just those that it's known to be false of, and that count is right. No entry
  counts both for and against it. A missing entry counts only toward causes of names and kinds.
  src/meanings.stet says what each cause means.
- A link that was kept or left out counts against "every link was replaced…", unless it went with
  its folder.
- "Every dangling link was left out" takes only links that were found to dangle. One for which that
  couldn't be told counts neither for nor against the two causes that speak of dangling.
- A cause that only strips bits never takes a gained permission. One that only rounds times never
  takes a time that's out by a whole unit. A time that was kept counts against "every entry had its
  time reset to between…". No cause of contents takes a file that was found to be neither cut off
  nor converted.
- `--list` lists just the source's paths that have a difference, less those below a link that was
  replaced by its target, and links that were found to lead to or into what replaced them, or for
  which finding that out failed. They're sorted by their bytes, and none is there twice. If no
  difference was found, the list is empty.

These are proved of the other steps:
- If a comparison of two files gives an answer, and nothing wrote to them meanwhile, they're found
  to be the same exactly when their bytes are, and cut off exactly when the copy is a shorter start
  of the source.
- A name's hard links are found to differ exactly when the trees disagree on which other names share
  its file. That's among the names that count toward sharing, which NOTES.md gives.
- The step that asks which links dangle records nothing else, so it changes neither the unknowns,
  the table nor the verdict.
- Unless the arguments are refused or ask for help, the exit code is the verdict on what the walk
  recorded, given only after the report was written and, with `--list`, the whole list was saved.
  It's 2 only if the walk, that write or that save failed.
- The only file that's saved is the one that `--list` names, or that it's a link to. It's saved only
  after both trees were walked, its real path was found to be outside both, and it was checked
  against standard output and standard error. Unless it's in /dev, /dev/fd or /dev/pts, it's saved
  through a folder that's held open, and those checks were made again there.

The compiler checks that the program otherwise only reads files. The proofs cover runs that don't
panic, and arithmetic and indexes that aren't proved are checked at run time.

### Only tested
- The walk is only tested. It has to be given SOURCE and COPY the right way round, refuse only bad
  operands, visit every path, record it faithfully, and report all that's unreadable. It has to
  compare a folder that changed before its turn as it is then.
- Only tests show that two files that can be read do get an answer, and that the answer is reused
  only for other names of the same two files.
- Only tests show that it's right about whether a link dangles, was replaced by its target or leads
  to what replaced it, whether line endings were converted, and which names count toward sharing.
- Guessing and ranking the causes is only tested, so the proofs would allow a report with only
  leftovers. So is which entries a cause is about, such as those that match `*.log`, and where a
  span of time starts and ends.
- Only tests show that the checks of FILE give the right answers, so that it's refused in a tree or
  a second mount of one, and does get saved outside. The same goes for a failed save leaving the old
  FILE or the whole new one, and for the saved bytes splitting back into the same paths.
- The printed text is only tested, including that a cause's sentence says what the proofs take it to
  mean.

The main test makes damaged copies on a fake disk, with every two of 47 kinds of damage and with
random mixes. The trees have hard links, pipes, live and dangling links, and unreadable entries. A
model that imports none of the program checks the list, and each line of the report. It reads each
cause's sentence, does what it says to the source, and compares that with the copy. These trees have
short files and plain names, and no devices or sockets. Links are also tried under a few hundred odd
names. Long files, devices and sockets have just a few examples each. Mounts are only simulated, by
giving the fake disk's entries other device and inode numbers.

A second model tries every cause of owners or groups that a few small numbers allow, to check that
none is missed and that ties go the right way.

Other tests fail each disk call of a walk in turn, and kill a run or cut its power as it saves a
list. They also switch a link on the way to FILE before each call of a save in turn.

On a real disk, the built program grades copies made by `cp` and `tar`, very wide and deep trees,
and trees where the kernel denies it access. If root runs the tests, that last one gives up root's
power to override modes. It's run while links and folders change, and with each name for its own
output as FILE. `tar` also mends a copy from a saved list. Trees with set-user-ID programs, and with
a thousand users, are made only if the tests may give files away.

## Limits
### What "identical" doesn't cover
- Access times, extended attributes and ACLs aren't compared, so a copy that lost them can be
  identical. Every report says so.
- It takes no snapshot, so it misses a change to an entry that it has already read. A folder that's
  removed and made again before its turn may pass for the same one, if the disk reuses its number
  and doesn't record when it was made. It's then compared as it is.
- A single file that's mounted in both trees matches, since it can't be told from a hard link that
  the trees share, as after `cp -al`. Deleting the source may then delete the only copy.
- Owners and groups are the numbers that the kernel reports. A container or a network mount may
  show all the owners that it can't map as one number, such as 65534, and those then match.

### Mending a copy
- A mend can take two rounds. Copying a file can change its folder's time, and one name of a hard
  link becomes a separate file if it's copied alone. The next list has those.
- `--list` needs /proc, and refuses a name below a descriptor, such as `/dev/fd/3/todo`.
- FILE's folder is held open from the check to the save, so no link that changes can lead it into a
  tree. It's known to be in a tree by its real path, or because the walk met it. That misses a
  second mount of a folder that the walk couldn't reach, and a folder that's itself moved into a
  tree during the save. Links in /dev are trusted.

### Causes and names
- One pattern of missing names can crowd out another, whose names are then leftovers. A real `*` in
  a name is printed as it is in a pattern, where it looks like a wildcard.
- Two spellings of an accent are different names that look alike. One is reported as missing, and
  the other as only in the copy.
- Summer time leaves its second shift among the leftovers. An exact shift of over 26 hours can be
  called a reset.
- It can't know when the copy ran. "Reset to between…" splits the new times wherever they're more
  than 24 hours apart, and runs from the first large group to the last. A large group has at least
  two entries, and a tenth of them all. So a stray is still hidden if it's within a day of a large
  group, lies between two, or has enough company to be one, and so are all strays if no group is
  large. A span for only files, folders or links is judged by just their times. A real pass that
  was small, and over a day before or after the rest, is taken for strays.

### Reading, time and memory
- It reads every byte of both trees, even a sparse file's holes, and that may update access times.
  A file with many names is read again for each if the copy broke its hard links, but not if the
  copy kept them.
- To tell whether a link was replaced by its target, it reads that target, even outside SOURCE. If a
  link was left out or replaced by its target, it also looks up where the source's other links lead,
  to tell which dangle. It follows no other link below the two tops.
- It can't follow a path that's over about 4,000 bytes once its links are expanded. A SOURCE or COPY
  with such a path is refused. For a link with one, it can't tell whether the link dangles, or
  whether what replaced it is its target.
- A tree can be of any depth, but time and memory grow with the square of the depth. What's below
  more levels that branch than half of `ulimit -Hn` is unknown.
- A million empty files on each side took 24 s and 475 MB, and listing a million paths added about
  35 MB. Memory doesn't grow with a file's size. A thousand renumbered users and groups over 100,000
  entries took 2 s.
