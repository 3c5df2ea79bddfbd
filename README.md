# faithful

Was the copy faithful? `faithful` walks a tree and its copy together, on Linux. It compares names,
kinds, contents, modes, modification times, link targets and which names share one file. It grades
each of those, explains what it can with a few blanket causes, and prints the differences left over.

    stet build                    # writes tmp/main
    tmp/main SOURCE COPY          # shows three differences under each cause
    tmp/main --all SOURCE COPY    # lists them all

| Exit code | Meaning |
|-|-|
| 0 | Identical |
| 1 | Different. Some entries may be unknown as well |
| 2 | No verdict: an operand isn't a folder, both are the same folder, or the report was lost |
| 3 | Unknown: no difference was found, but something couldn't be read |

## An example

    umask 022; mkdir tmp/old
    for name in a b c d; do echo $name > tmp/old/$name; done
    chmod g+w tmp/old/*; cp -a tmp/old tmp/new
    chmod g-w tmp/new/[abc]; chmod u+x tmp/new/d
    tmp/main tmp/old tmp/new

prints

    Verdict: different

                        kept   different     unknown  grade
    names                  5           0           0  preserved
    kinds                  5           0           0  preserved
    contents               4           0           0  preserved
    modes                  1           4           0  partly preserved
    times                  5           0           0  preserved
    link targets           0           0           0  none to compare
    shared files           0           0           0  none to compare
    Not compared: owners, access times, extended attributes and ACLs.

    Causes (1)
      Every entry was stripped of mode bit 0020 (group write)
        explains 3 differences, contradicted by 1 entry
          a: mode 0664 became 0644
          b: mode 0664 became 0644
          c: mode 0664 became 0644

    Leftovers (1)
      d: mode 0664 became 0764

## The causes that it knows

| Aspect | Causes |
|-|-|
| names | Entries were left out by kind, name or extension, or for being hidden or an empty folder. Litter such as `._*` was added. Entries came or went with their folder |
| kinds | Links were replaced by their targets, or by files that hold the target's name |
| contents | Files were emptied or cut off at one size. Line endings were converted |
| modes | Bits were stripped or added. One mode was forced |
| times | Times were rounded, shifted, or reset to one time or to the time of copying |
| link targets | The start of each target was rewritten |
| shared files | Hard links were broken into separate files |

A cause of modes or times may cover only files, only folders or only links. NOTES.md has the finer
rules.

## What to expect
- It reads every byte of both trees, which may update access times. To tell whether a link was
  replaced by its target, it reads that target, even outside SOURCE. It follows no other link below
  the two tops.
- A million empty files on each side took 15 s and 450 MB. Memory doesn't grow with a file's size.
- It takes no snapshot, so it misses a change to an entry that it has already read.

## What's proved, and what's tested
These are proved of whatever the walk found:
- The verdict is identical exactly when every entry was read on both sides and matches.
- Each difference in an aspect goes under exactly one cause or among the leftovers.
- A cause takes only differences that pass its own test, and its contradictions are counted over
  every entry. No entry both supports and contradicts a cause.
- A cause that only strips bits never takes a gained permission, and one that only rounds times
  never takes a time that's out by a whole unit.

The compiler checks that the program only reads files.

The rest is only tested: the walk and its reporting of what's unreadable, comparing bytes and hard
links, each cause's own test of an entry, guessing the causes, and printing the report. The tests
fail each disk call of a walk in turn, compare the report with a model on generated trees, and grade
real copies made by `cp` and `tar`. Arithmetic and indexes that aren't proved are checked at run time.
