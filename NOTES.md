# Notes

## Open questions
- **Should a link be left off the list if it only passes through the folder that replaced it?** An
  example is `old/d`, to `../new/d/x`, where `x` is a link to somewhere else. It ends at another
  path, so today it's listed, and a tool that's forced to replace `new/d` would lose what's in it.

## Rules that must always hold
1. A copy is called identical only if nothing that's compared differs.
2. Anything that can't be read, on either side, is reported as unknown, and then the copy isn't
   called identical.
3. Every difference appears exactly once: under one cause, or among the leftovers.
4. A cause is never blamed for a difference that it wouldn't have made.
5. A cause is shown with the true number of entries that contradict it.
6. Nothing is ever written to either tree, even if a link on the way to FILE changes during the run.
7. A copy is never called identical because a folder was compared with itself.
8. A faithful copy is identical wherever its links lead. Asking whether a link dangles never adds an
   unknown, or changes the table or the verdict.
9. A copy in which any entry's owner or group changed is never called identical.
10. A set-user-ID file with a new owner, or a set-group-ID file with a new group, is never hidden
    under a cause.
11. The list that `--list` saves has each path that's to be copied again exactly once, and no other.
12. With `--list`, an exit of 0, 1 or 3 means that the report and the list are both whole, and apart.
13. The list never has a link that leads to, or into, the entry that replaced it.

## Other rules
- Extended attributes and ACLs aren't compared, so a copy that lost them can be "identical". Every
  report says so.
- Owners and groups are two aspects. They're compared and printed as plain numbers, and names are
  never looked up. They're compared, or unknown, wherever a time is, so a link's own owner counts.
- If a regular file's owner changed and its copy is set-user-ID, that difference is a leftover, and
  says so. The file contradicts a cause of owners that's false of it, and otherwise counts neither
  way. The same goes for its group and set-group-ID. The source's mode plays no part. Only a new
  owner or group singles out such a file: one that gained the bit, or that's only in the copy, can
  go under a cause of modes or names.
- A difference is one aspect of one path, so a file with the wrong mode and time has two.
- A missing name or a changed kind is that path's only difference. But a link that was replaced by
  its target also has that target's mode, owner, group, time and entries compared with the copy's.
- A file that matches a link's target, and also holds that target's name, supports both causes.
  Whatever replaced a link is compared with its target, so a target that can't be reached or read,
  or a loop of links, is unknown. The line says `can't read the link's target in the source`.
- A link's target that's known to be of another kind than what replaced the link needn't be read, so
  it adds no unknown.
- If what replaced a link couldn't be compared with its target, whichever was unreadable, it counts
  as one unknown in modes, owners, groups and times. A file or a device does in contents too.
- If a link leads to or into the entry that replaced it, its changed kind is a leftover: `link
  became the file that it leads to`, likewise for a pipe and the rest, or `link became the folder
  that it leads into`. It contradicts a cause that's false of it, and otherwise counts neither way.
  A link that gets as far as that entry, and then dangles or is denied there, is one of these.
- A folder counts as a link's target if the two share a name, or both are empty.
- The two top folders are compared too, as ".". Either may be named through a link. Mounts below
  them are entered.
- Only modification times are compared, to the nanosecond. A link's mode isn't compared. A device's
  contents are its numbers, and pipes, sockets and devices are never read.
- Sharing is compared among the names that are in both trees with the same kind. Hard links from
  outside a tree don't count, and nor do names below a link that was replaced by its target.
- An entry that changes or vanishes while it's being read is unknown.
- A folder that changed before its turn came is compared as it is then, and is entered. One that has
  vanished, has been replaced by another entry, or changes while its names are read is unknown.
- A folder that can't be both listed and searched counts as one unknown in every aspect, and nothing
  below it is reported from either tree. So does a folder in place of a link whose target can't be
  reached, or is such a folder, and an entry that can't be looked up at all.
- A folder that has one device and inode number at the same path in both trees is counted that way
  too, and isn't opened. Its one line is `PATH: is the same folder in both trees`. This doesn't
  apply to what replaced a link or is below that, or to files that the trees share (`cp -al`).
- An aspect with differences is "lost" if nothing was kept, "mostly preserved" if at least nine in
  ten were, and otherwise "partly preserved". One with only unknowns against it is "unknown".
- A cause is shown only if it explains at least two differences, and more than contradict it. So a
  change to a minority of the tree, such as one subfolder's modes, stays among the leftovers.
- An entry contradicts a cause if the cause's sentence is false of it, and that aspect of it could
  be compared. So an unreadable file contradicts no cause of contents, and a missing one no cause
  of contents, modes, owners, groups, times, link targets or sharing. But a link that was left out
  does contradict "every link was replaced". An entry whose owner was 0, and still is, counts
  neither for nor against "had its owner set to 0".
- A link dangles if, followed in the source, it leads to a name that doesn't exist, even one below a
  file. Where that can't be told, as with denied access, a loop or a link that has changed during
  the run, it counts neither for nor against the two causes that speak of dangling.
- "Every dangling link was left out" wins a tie with any pattern of names, and loses one with "Every
  link was left out". "Every link that doesn't dangle was replaced by its target" is shown in place
  of "Every link was replaced…" only when fewer links contradict it.
- "Was left out" is about the source's entries, and "was added" about the copy's. The top folder
  counts for neither, and what came or went with its folder counts for no other cause.
- A cause of contents, times or link targets says just what the copy has, so an entry that was
  damaged in a second way too contradicts it. A cause that strips or adds bits is about those bits
  alone, so a mode that has that change and others too counts neither way. To the nearest, a half
  rounds up.
- A link that was replaced by its target counts as a link for causes of names and kinds, and as that
  target for the rest.
- A span of time is looked for among the entries whose times moved later, from their first new time
  that's no earlier than nine in ten of their old ones, to their last. Every new time in that range
  counts toward the groups that README.md describes. If no group is large, the span is the whole
  range. An entry outside the span contradicts it. The same goes for a span for one kind of entry.
- A time that was kept contradicts a reset to a span of time, even if it lies in that span.
- If two causes explain a difference, the one with the most support, less contradictions, takes it.
  But a rounding, or a shift of up to 26 hours, comes before any other cause of times.
- Of causes of owners or groups that tie, the earlier of these wins: every entry's was set to one
  number, one number was changed to another, every entry's was raised or lowered, and every file's,
  folder's or link's was set. Changes of one number to another that tie are listed by old number.
- A rewriting of targets is shown with the shortest start that fits, unless fewer links contradict
  it for the deepest folder that all the rewritten targets were in.
- Only the commonest guesses are tried, such as 32 patterns of missing names. The rest are
  leftovers. But no cause of owners or groups is missed, however many there are, and a thousand
  owners over 100,000 entries take ten seconds at most.
- Whether two files match is decided by their bytes. The sizes that are printed, or that choose
  among causes of contents, are those that the file system reports.
- A text file is one with no zero byte in its first 8,000, and those decide what line endings it
  has.
- A name with a space, a quote, a backslash or an unprintable byte is printed in quotes, with
  unprintable bytes as `\xNN`. Times are printed in UTC.
- A path is to be copied again if the source has an entry there, and it has a difference in any
  aspect, under a cause or not. Unknowns alone don't count. A link that was replaced by its target
  is listed, but nothing below it is. To keep rule 13, a replaced link isn't listed if a failing
  disk or too long a path hides where it leads. One that's denied outside what replaced it is.
- The list has each path's raw bytes, relative to SOURCE, and then a zero byte. The top is `.`. The
  paths are sorted by their bytes, so the top needn't come first.
- FILE is replaced whole or not at all, even by an empty list. If it's a link, the file that it
  leads to is replaced. A pipe is refused. If SOURCE or COPY is refused, FILE is left as it was.
- The list is saved after the report is printed, and each is tried even if the other fails.
- A FILE inside SOURCE or COPY is refused, and the exit is 2. So is one for which that can't be
  told, as when a folder above SOURCE can't be searched, or /proc isn't mounted. What a link in a
  tree leads to outside it isn't part of that tree.
- A FILE such as `/dev/null`, a terminal or `/dev/fd/3` is written in place, unless it's another
  name for a tree's file. A name below a descriptor, such as `/dev/fd/3/todo`, is refused.
- FILE is refused if it's the file, pipe or socket that standard output or standard error goes to,
  by any name. A device isn't refused for that.
