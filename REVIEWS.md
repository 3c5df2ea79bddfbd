# Reviews

## 2027-01-06, at 8177d99
Two small bugs. Neither gives a wrong verdict or loses data.

### What was tried
All of it ran the built program on real file systems (ext4 and tmpfs).
- 12,466 random damaged copies, against a separate model of the exit code, each aspect's count of
  differences, the number of lines that report them, and the list's bytes. All agreed. They had odd
  and 255-byte names, hard links, dangling links, pipes, sockets, and extreme times and owners.
- 15,000 real entries, copied by `cp -a`, `-r`, `-aL`, `-rL`, `-as` and `-al`, and by `tar`.
- A million differing files with `--all --list` (28 s), 3,000 levels, a 6 GB file with one wrong
  byte, a link to its own folder, and one tree inside the other.
- Denied files, folders and tops, few descriptors, and a file cut short or replaced as it's read.
- FILE as a link, a hard link, a folder, a device, a pipe, a descriptor, and a way into a tree by
  links and `..`. Twenty runs saving one FILE, a failed save, and slow, closed or full output.

Not tried: mounts and unmapped owners, since this session may make no mount or namespace.

### Bugs
**1. A pipe isn't refused as FILE if it's standard output or error, and the first path is garbled.**

    mkdir old; echo a > old/a; echo b > old/b; cp -a old new; chmod 600 new/a new/b
    faithful --list /dev/stdout old new | tar -C old --null --no-recursion -T - -cf x.tar

- Right answer: no list, a reason on standard error, and exit 2. NOTES.md says "A pipe is refused",
  as a named pipe, `>(cmd)` and a pipe on `/dev/fd/3` are.
- What it did: exit 1, with no warning. The list follows the report with no zero byte between, so
  its reader takes the whole report and `a` as one name. `tar` complains of that name, and archives
  only `b`. `--list /dev/stderr` writes to a pipe too, though that list is whole.

**2. A source file with many names is read again for each, if the copy broke its hard links.**

    mkdir old new; head -c 20M /dev/urandom > old/0
    for i in $(seq 20); do ln old/0 old/$i; done; cp -p old/* new
    strace -f -y -e trace=pread64,preadv2,read faithful old new

- Right answer: README.md says "A file with many names isn't read again for each."
- What it did: it read the one source file 21 times (3,381 reads, where 161 cover it). The report
  is right, and this at most doubles the reading, so the sentence may be all that's wrong.

### For the owner to decide
These follow the rules or are named gaps, but could hurt a user. Each was seen, apart from the last.
1. **Copying from the list can break a hard link.** `h1` and `h2` share a file, and the copy lacks
   `h2`. The list has just `h2`, so `tar` makes it a separate file. Only a second run shows that, and
   lists both. Should a listed file's other names be listed too?
2. **A link that's changed during the save does put FILE in a tree.** With `sw` switching between a
   folder outside and SOURCE, 400 runs of `--list sw/q` left a file `q` in SOURCE. It matters if
   someone else controls a folder on the way to FILE. Is that acceptable, given rule 6?
3. **The table can say "preserved" beside a file that was never compared.** A link was replaced by a
   file with the wrong bytes, and its target can't be read. The exit is 1 and there's an Unknown
   line, but contents, modes and times are "preserved", with 0 unknown. A folder in a link's place
   does count as unknown there. Should a file?
4. **An emptied file isn't listed if it can't be read.** `f` has 2 bytes in the source and none in
   the copy, with one time and mode 0000. The exit is 3, "No difference was found", and the list is
   empty. Should the report at least give the two sizes?
5. **One pattern of missing names can crowd out a second.** Sixty folders each have `1.o` to `40.o`,
   and the top has fifty `*.log` files. After `tar --exclude='*.o' --exclude='*.log'`, only `*.o` is
   a cause. The fifty logs are leftovers, though nothing contradicts their pattern. Is the limit of
   32 guesses meant to bite with just two exclusions?
6. **"Identical" can still come before a loss,** if the source is then deleted. It was given for a
   copy that lacked an extended attribute, and for a source file that grew later in the same run.
7. **A cause can cover something alarming.** Five files that gained set-user-ID went under "Every
   file had its mode set to 4644", with two not shown. Folders dated 2021 and 2099 went under "reset
   to between…", contradicted by 0. The notes say that both are meant.
8. **Gaps that weren't tried:** a single file that's mounted in both trees matches, so do owners
   that a mount can't map, and FILE can be saved in a second mount of a folder that wasn't reached.
