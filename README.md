# faithful

Was the copy faithful? `faithful` walks a tree and its copy together, on Linux. It compares names,
kinds, contents, modes, owners, groups, modification times, link targets and which names share one
file. It grades each of those, explains what it can with a few blanket causes, and prints the
differences left over.

    stet build                          # writes tmp/main
    tmp/main SOURCE COPY                # shows three differences under each cause
    tmp/main --all SOURCE COPY          # lists them all
    tmp/main --list FILE SOURCE COPY    # also saves the paths to copy again

| Exit code | Meaning |
|-|-|
| 0 | Identical |
| 1 | Different. Some entries may be unknown as well |
| 2 | No verdict: an operand isn't a folder, both are the same folder, the report was lost, or the list wasn't saved |
| 3 | Unknown: no difference was found, but something couldn't be read, or a subfolder is the same folder in both trees |

## An example

    umask 022; mkdir tmp/old
    for name in a b c d; do echo $name > tmp/old/$name; done
    chmod g+w tmp/old/*; cp -a tmp/old tmp/new
    chmod g-w tmp/new/[abc]; chmod u+x tmp/new/d
    tmp/main tmp/old tmp/new

prints

    Verdict: different

                        kept   different     unknown  grade
    names                  5           0           0  preserved
    kinds                  5           0           0  preserved
    contents               4           0           0  preserved
    modes                  1           4           0  partly preserved
    owners                 5           0           0  preserved
    groups                 5           0           0  preserved
    times                  5           0           0  preserved
    link targets           0           0           0  none to compare
    shared files           0           0           0  none to compare
    Not compared: access times, extended attributes and ACLs.

    Causes (1)
      Every entry was stripped of mode bit 0020 (group write)
        explains 3 differences, contradicted by 1 entry
          a: mode 0664 became 0644
          b: mode 0664 became 0644
          c: mode 0664 became 0644

    Leftovers (1)
      d: mode 0664 became 0764

## Copying again
`--list FILE` saves each of the source's paths that has a difference, under a cause or not. The
paths are relative to SOURCE and sorted. Each is written as its raw bytes and then a zero byte, as
`tar --null -T FILE` and `rsync --from0 --files-from=FILE` read them. A folder may be listed just
for its own mode or time, so tell `tar` `--no-recursion`.

The list leaves out what's only in the copy, what has only unknowns, and what's below a link that
was replaced by its target. So an empty list doesn't mean identical: the exit code says that.

It also leaves out a link that leads to, or into, the very entry that replaced it, since copying
that link would destroy the entry. The report always has such a link among its leftovers. **A link
that leads to any other path is listed,** even if that path is in the copy, or is another name for
the same file. So is one that a locked folder stops before it gets to that entry.

FILE has to be outside both trees, which are never written to, even if a link on the way to FILE
changes. It can't be the file or pipe that standard output or standard error goes to. If it's
refused or can't be saved, the report is still printed, standard error says why, and the exit is 2.

## The causes that it knows

| Aspect | Causes |
|-|-|
| names | Entries were left out by kind, name or extension, or for being hidden, an empty folder or a dangling link. Litter such as `._*` was added. Entries came or went with their folder |
| kinds | Links, or just those that don't dangle, were replaced by their targets. Links were replaced by files that hold the target's name |
| contents | Files were emptied or cut off at one size. Line endings were converted |
| modes | Bits were stripped or added. One mode was forced |
| owners, groups | All were set to one number, or raised or lowered by one amount. One number became another, for any number of users. A set-user-ID file's new owner, or a set-group-ID file's new group, is always a leftover |
| times | Times were rounded, shifted, or reset to one time or to the time of copying |
| link targets | The start of each target was rewritten |
| shared files | Hard links were broken into separate files |

A cause of modes or times, or one that sets owners or groups to one number, may cover only files,
only folders or only links. NOTES.md has the finer rules.

## What to expect
- It reads every byte of both trees, which may update access times. A file with many names isn't
  read again for each. To tell whether a link was replaced by its target, it reads that target, even
  outside SOURCE. If a link was left out or replaced by its target, it also looks up where the
  source's other links lead, to tell which dangle. It follows no other link below the two tops.
- A tree can be of any depth, but two things are then unknown: what replaced a link whose path is
  over about 4,000 bytes, and what's below more levels that branch than half of `ulimit -Hn`. Nor
  can it tell whether a link with so long a path dangles.
- A million empty files on each side took 24 s and 475 MB. Memory doesn't grow with a file's size.
  Listing a million paths added about 35 MB.
  A thousand renumbered users and groups over 100,000 entries took 2 s.
- A single file that's mounted in both trees matches, since it can't be told from a hard link that
  the trees share, as after `cp -al`. Deleting the source may then delete the only copy.
- FILE's folder is held open from the check to the save. It's known to be in a tree by its real
  path, or because the walk met it. That misses a second mount of a folder that the walk couldn't
  reach, and a folder that's itself moved into a tree during the save. Links in /dev are trusted.
- Owners and groups are the numbers that the kernel reports. A container or a network mount may
  show all the owners that it can't map as one number, such as 65534, and those then match.
- It can't know when the copy ran. "Reset to between…" splits the new times wherever they're more
  than 24 hours apart, and runs from the first large group to the last. A large group has at least
  two entries, and a tenth of them all. So a stray is still hidden if it's within a day of a large
  group, lies between two, or has enough company to be one, and so are all strays if no group is
  large. A span for only files, folders or links is judged by just their times. A real pass that
  was small, and over a day before or after the rest, is taken for strays.
- It takes no snapshot, so it misses a change to an entry that it has already read. A folder that's
  removed and made again before its turn may pass for the same one, if the disk reuses its number
  and doesn't record when it was made. It's then compared as it is.

## What's proved, and what's tested
### Proved
The walk records what each tree has at each path. These are proved of whatever it recorded:
- The verdict is identical exactly when every entry was read on both sides and matches in all nine
  aspects (the table's rows), and no folder was compared with itself. It's different exactly when
  something is known to differ, and otherwise unknown. Extended attributes and ACLs play no part.
- An entry that was looked up in both trees, and has another owner or group in the copy, makes the
  verdict different.
- The table counts the entries that kept each aspect, that differ in it, and for which it's unknown,
  and each grade follows from those counts. A file that's missing, added or of another kind isn't
  counted as unknown, even if it can't be read. So an aspect can be "preserved" in a report that has
  Unknown lines.
- But if what replaced a link couldn't be compared with that link's target, then modes, owners,
  groups and times aren't "preserved". Nor are contents, if it's a file.
- In every aspect, each difference goes under exactly one cause or among the leftovers.
- If a regular file has a new owner and its copy is set-user-ID, or a new group and its copy is
  set-group-ID, that difference is among the leftovers, and under no cause.
- If a link was found to lead to or into what replaced it, its changed kind is among the leftovers,
  and under no cause.
- A cause takes only differences that it would have made. Of the entries that it's about, it's
  contradicted by just those that it's known to be false of, and that count is right. No entry
  counts both for and against it. A missing entry counts only toward causes of names and kinds.
  src/meanings.stet says what each cause means.
- A link that was kept or left out counts against "every link was replaced…", unless it went with
  its folder.
- "Every dangling link was left out" takes only links that were found to dangle. One for which that
  couldn't be told counts neither for nor against the two causes that speak of dangling.
- A cause that only strips bits never takes a gained permission. One that only rounds times never
  takes a time that's out by a whole unit. A time that was kept counts against "every entry had its
  time reset to between…". No cause of contents takes a file that was found to be neither cut off
  nor converted.
- `--list` lists just the source's paths that have a difference, less those below a link that was
  replaced by its target, and links that were found to lead to or into what replaced them, or for
  which finding that out failed. They're sorted by their bytes, and none is there twice. If no
  difference was found, the list is empty.

And of the steps around those:
- If a comparison of two files gives an answer, and nothing wrote to them meanwhile, they're found
  to be the same exactly when their bytes are, and cut off exactly when the copy is a shorter start
  of the source.
- A name's hard links are found to differ exactly when the trees disagree on which other names share
  its file. That's among the names that count toward sharing, which NOTES.md gives.
- The step that asks which links dangle records nothing else, so it changes neither the unknowns,
  the table nor the verdict.
- Unless the arguments are refused or ask for help, the exit code is the verdict on what the walk
  recorded, given only after the report was written and, with `--list`, the whole list was saved.
  It's 2 only if the walk, that write or that save failed.
- The only file that's saved is the one that `--list` names, or that it's a link to. That's only
  after both trees were walked, and its real path was found to be outside both, and it was
  checked against standard output and standard error. But for a name in /dev, /dev/fd or /dev/pts,
  it's saved through an open folder, which passed the checks for the trees and the streams itself.

The compiler checks that the program otherwise only reads files. The proofs cover runs that don't
panic, and arithmetic and indexes that aren't proved are checked at run time.

### Only tested
- The walk: that it's given SOURCE and COPY the right way round, refuses only bad operands, visits
  every path, records it faithfully, and reports all that's unreadable. That a folder that changed
  before its turn is compared as it is then.
- That files that can be read do get an answer, and that it's reused only for other names of the
  same two files.
- Whether a link dangles, was replaced by its target or leads to what replaced it, whether line
  endings were converted, and which names count toward sharing.
- Which entries a cause is about, such as those that match `*.log`, and guessing and ranking the
  causes. The proofs would allow a report with no causes, and only leftovers.
- Where a span of time starts and ends.
- That the checks of FILE's open folder and of the streams give the right answers, so that FILE is
  refused in a tree or a second mount of one, and one outside does get saved. That a failed save
  leaves the old FILE or the whole new one, and that the saved bytes split back into the same paths.
- The printed text, and that a cause's sentence says what the proofs take it to mean.

The main test makes damaged copies on a fake disk, with every two of 47 kinds of damage and with
random mixes. The trees have hard links, pipes, live and dangling links, and unreadable entries. A
model that imports none of the program checks the list, and each line of the report. It reads each
cause's sentence, does what it says to the source, and compares that with the copy. These trees have
short files and plain names, and no devices or sockets. Links are also tried under a few hundred odd
names. Long files, devices and sockets have just a few examples each. Mounts are only simulated, by
giving the fake disk's entries other device and inode numbers.

A second model tries every cause of owners or groups that a few small numbers allow, to check that
none is missed and that ties go the right way.

Other tests fail each disk call of a walk in turn, and kill a run or cut its power as it saves a
list. They also switch a link on the way to FILE before each call of a save in turn.

On a real disk, the built program grades copies made by `cp` and `tar`, very wide and deep trees,
and trees where the kernel denies it access. If root runs the tests, that last one gives up root's
power to override modes. It's run while links and folders change, and with each name for its own
output as FILE. `tar` also mends a copy from a saved list. Trees with set-user-ID programs, and with
a thousand users, are made only if the tests may give files away.
