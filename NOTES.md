# Notes

## Rules that must always hold
1. A copy is called identical only if nothing that's compared differs, owners and groups included,
   and never because a folder was compared with itself.
2. Anything that can't be read, on either side, is reported as unknown, and then the copy isn't
   called identical.
3. A faithful copy is identical wherever its links lead. Asking whether a link dangles never adds an
   unknown, or changes the table or the verdict.
4. Every difference appears exactly once: under one cause, or among the leftovers.
5. A cause is never blamed for a difference that it wouldn't have made, and is shown with the true
   number of entries that contradict it.
6. A set-user-ID file with a new owner, or a set-group-ID file with a new group, is never hidden
   under a cause.
7. Nothing is ever written to either tree, even if a link on the way to FILE changes during the run.
8. The list that `--list` saves has each path that's to be copied again exactly once, and no other.
   It never has a link that leads to, or into, the entry that replaced it.
9. With `--list`, an exit of 0, 1 or 3 means that the report and the list are both whole, and apart.

## Other rules
These are the ones that neither SPEC.md nor README.md gives.

### What's compared
- A difference is one aspect of one path, so a file with the wrong mode and time has two. A missing
  name or a changed kind is that path's only difference, unless a link was replaced by its target.
- The two top folders are compared too, as ".". Either may be named through a link. Mounts below
  them are entered.
- Times are compared to the nanosecond. A link has its own time, owner and group compared, but not
  its mode. Owners and groups are compared, or unknown, wherever a time is.
- Whether two files match is decided by their bytes. The sizes that are printed, or that choose
  among causes of contents, are those that the file system reports.
- A device's contents are its numbers. Pipes, sockets and devices are never read.
- Sharing is compared among the names that are in both trees with the same kind. Hard links from
  outside a tree don't count, and nor do names below a link that was replaced by its target.

### What's unknown
- An entry that changes or vanishes while it's being read is unknown.
- A folder that changed before its turn came is compared as it is then, and is entered. One that has
  vanished, has been replaced by another entry, or changes while its names are read is unknown.
- Each of these counts as one unknown in every aspect, and nothing below it is reported from either
  tree:
  - an entry that can't be looked up at all
  - a folder that can't be both listed and searched
  - a folder in place of a link whose target can't be reached, or is such a folder
  - a folder that has one device and inode number at the same path in both trees, unless it replaced
    a link or is below one that did. It isn't opened, and its one line is `PATH: is the same folder
    in both trees`.

### Replaced links
- Whatever replaced a link is compared with that link's target. A folder counts as the target if the
  two share a name, or both are empty. A target of another kind isn't read, so it adds no unknown.
- If it is the target, then the target's mode, owner, group, time and entries are compared with the
  copy's. It counts as a link for causes of names and kinds, and as that target for the rest. A file
  that also holds the target's name supports both causes of kinds.
- If the two couldn't be compared, whichever was unreadable, that's one unknown in modes, owners,
  groups and times, and for a file or a device in contents too. For a loop of links, or a target
  that can't be reached or read, the line says `can't read the link's target in the source`.
- A link leads to or into the entry that replaced it if it ends at or below that entry, even by
  dangling or being denied there. One that only passes through, or is denied before it gets there,
  doesn't. The leftover is `link became the file that it leads to`, likewise for a pipe and the
  rest, or `link became the folder that it leads into`.

### Evidence for a cause
- A cause is shown only if it explains at least two differences, and more than contradict it. So a
  change to a minority of the tree, such as one subfolder's modes, stays among the leftovers.
- An entry contradicts a cause if the cause's sentence is false of it, and that aspect of it could
  be compared. So an unreadable file contradicts no cause of contents. An entry whose owner was 0,
  and still is, counts neither for nor against "had its owner set to 0".
- A difference that's always a leftover, for a set-ID file or a link that leads to what replaced it,
  contradicts a cause that's false of it, and otherwise counts neither way. Only the copy's mode
  makes a regular file set-user-ID or set-group-ID, and the leftover says which it is.
- A cause of contents, times or link targets says just what the copy has, so an entry that was
  damaged in a second way too contradicts it. A cause that strips or adds bits is about those bits
  alone, so a mode that has that change and others too counts neither way.
- "Was left out" is about the source's entries, and "was added" about the copy's. The top folder
  counts for neither, and what came or went with its folder counts for no other cause.
- A link dangles if, followed in the source, it leads to a name that doesn't exist, even one below a
  file. That can't be told if access is denied, or for a loop or a link that changed during the run.
- A text file is one with no zero byte in its first 8,000, and those decide what line endings it
  has.
- In rounding a time to the nearest unit, a half rounds up.
- A span of time is looked for among the entries whose times moved later, from their first new time
  that's no earlier than nine in ten of their old ones, to their last. Every new time in that range
  counts toward the groups that README.md describes. If no group is large, the span is the whole
  range. An entry outside the span contradicts it, and so does one inside it that kept its time.

### Choosing among causes
- Only the commonest guesses are tried, such as 32 patterns of missing names. The rest are
  leftovers. But no cause of owners or groups is missed, however many there are, and a thousand
  owners over 100,000 entries take ten seconds at most.
- If two causes explain a difference, the one with the most support, less contradictions, takes it.
  But a rounding, or a shift of up to 26 hours, comes before any other cause of times.
- Of causes that tie, these win:
  - "Every link was left out" over "Every dangling link was left out", and that over any pattern of
    names.
  - "Every link was replaced…" over "Every link that doesn't dangle was replaced…".
  - For owners or groups, the earlier of these: every entry's was set to one number, one number was
    changed to another, every entry's was raised or lowered, and every file's, folder's or link's
    was set. Changes of one number to another are listed by old number.
  - A rewriting of the shortest start of the targets that fits, over one of the deepest folder that
    all the rewritten targets were in.

### The report
- An aspect with differences is "lost" if nothing was kept, "mostly preserved" if at least nine in
  ten were, and otherwise "partly preserved". One with only unknowns against it is "unknown".
- A name with a space, a quote, a backslash or an unprintable byte is printed in quotes, with
  unprintable bytes as `\xNN`. Times are printed in UTC. Owners and groups are printed as plain
  numbers, and their names are never looked up.

### The list and FILE
- The top is listed as `.`. The paths are sorted by their bytes, so it needn't come first.
- To keep rule 8, a replaced link isn't listed if a failing disk or too long a path hides where it
  leads.
- The list is saved after the report is printed, and each is tried even if the other fails. If
  SOURCE or COPY is refused, FILE is left as it was.
- FILE is replaced whole or not at all, even by an empty list. If it's a link, the file that it
  leads to is replaced. But a FILE such as `/dev/null`, a terminal or `/dev/fd/3` is written in
  place.
- FILE is refused if:
  - it can't be told whether it's in a tree, as when a folder above SOURCE can't be searched. What a
    link in a tree leads to outside it isn't part of that tree.
  - it would be written in place, and is another name for a tree's file
  - it's a pipe
  - standard output or standard error goes to it, by any name, unless it's a device.
