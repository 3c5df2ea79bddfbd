# Reviews

## 2027-01-06, at 8177d99
Two small bugs. Neither gives a wrong verdict or loses data.

### What was tried
All of it ran the built program on real file systems (ext4 and tmpfs).
- 12,466 random damaged copies, against a separate model of the exit code, each aspect's count of
  differences, the number of lines that report them, and the list's bytes. All agreed. They had odd
  and 255-byte names, hard links, dangling links, pipes, sockets, and extreme times and owners.
- 15,000 real entries, copied by `cp -a`, `-r`, `-aL`, `-rL`, `-as` and `-al`, and by `tar`.
- A million differing files with `--all --list` (28 s), 3,000 levels, a 6 GB file with one wrong
  byte, a link to its own folder, and one tree inside the other.
- Denied files, folders and tops, few descriptors, and a file cut short or replaced as it's read.
- FILE as a link, a hard link, a folder, a device, a pipe, a descriptor, and a way into a tree by
  links and `..`. Twenty runs saving one FILE, a failed save, and slow, closed or full output.

Not tried: mounts and unmapped owners, since this session may make no mount or namespace.

### Bugs
**1. A pipe isn't refused as FILE if it's standard output or error, and the first path is garbled.**

    mkdir old; echo a > old/a; echo b > old/b; cp -a old new; chmod 600 new/a new/b
    faithful --list /dev/stdout old new | tar -C old --null --no-recursion -T - -cf x.tar

- Right answer: no list, a reason on standard error, and exit 2. NOTES.md says "A pipe is refused",
  as a named pipe, `>(cmd)` and a pipe on `/dev/fd/3` are.
- What it did: exit 1, with no warning. The list follows the report with no zero byte between, so
  its reader takes the whole report and `a` as one name. `tar` complains of that name, and archives
  only `b`. `--list /dev/stderr` writes to a pipe too, though that list is whole.

**2. A source file with many names is read again for each, if the copy broke its hard links.**

    mkdir old new; head -c 20M /dev/urandom > old/0
    for i in $(seq 20); do ln old/0 old/$i; done; cp -p old/* new
    strace -f -y -e trace=pread64,preadv2,read faithful old new

- Right answer: README.md says "A file with many names isn't read again for each."
- What it did: it read the one source file 21 times (3,381 reads, where 161 cover it). The report
  is right, and this at most doubles the reading, so the sentence may be all that's wrong.

### For the owner to decide
These follow the rules or are named gaps, but could hurt a user. Each was seen, apart from the last.
1. **Copying from the list can break a hard link.** `h1` and `h2` share a file, and the copy lacks
   `h2`. The list has just `h2`, so `tar` makes it a separate file. Only a second run shows that, and
   lists both. Should a listed file's other names be listed too?
2. **A link that's changed during the save does put FILE in a tree.** With `sw` switching between a
   folder outside and SOURCE, 400 runs of `--list sw/q` left a file `q` in SOURCE. It matters if
   someone else controls a folder on the way to FILE. Is that acceptable, given rule 6?
3. **The table can say "preserved" beside a file that was never compared.** A link was replaced by a
   file with the wrong bytes, and its target can't be read. The exit is 1 and there's an Unknown
   line, but contents, modes and times are "preserved", with 0 unknown. A folder in a link's place
   does count as unknown there. Should a file?
4. **An emptied file isn't listed if it can't be read.** `f` has 2 bytes in the source and none in
   the copy, with one time and mode 0000. The exit is 3, "No difference was found", and the list is
   empty. Should the report at least give the two sizes?
5. **One pattern of missing names can crowd out a second.** Sixty folders each have `1.o` to `40.o`,
   and the top has fifty `*.log` files. After `tar --exclude='*.o' --exclude='*.log'`, only `*.o` is
   a cause. The fifty logs are leftovers, though nothing contradicts their pattern. Is the limit of
   32 guesses meant to bite with just two exclusions?
6. **"Identical" can still come before a loss,** if the source is then deleted. It was given for a
   copy that lacked an extended attribute, and for a source file that grew later in the same run.
7. **A cause can cover something alarming.** Five files that gained set-user-ID went under "Every
   file had its mode set to 4644", with two not shown. Folders dated 2021 and 2099 went under "reset
   to between…", contradicted by 0. The notes say that both are meant.
8. **Gaps that weren't tried:** a single file that's mounted in both trees matches, so do owners
   that a mount can't map, and FILE can be saved in a second mount of a folder that wasn't reached.

## 2027-01-06, a second review, at 85f3686
Four small bugs, all on rare input. None calls a bad copy identical. The first point for the owner
matters more than any of them, since it lost a file. The code is the same as at the review above.

### What was tried
All of it ran the built program, where the first review hadn't looked.
- 45,000 replaced links, leading through random chains, loops, `..` and trailing slashes. Each was
  judged as the kernel resolves it. Also 40 links in a row, other users' links in a sticky folder,
  and targets in /proc and /sys.
- 1,500 trees of files up to 256 KB, cut off or converted, with CR and LF at the edges of a chunk.
  Each cause of contents, its differences and its contradictions agreed with a separate model.
- 4,836 runs in which `strace` failed one system call, each in turn, with six errors. None crashed,
  hung or called a bad copy identical. Also a kernel without `openat2`, and leased and locked files.
- 4,938 real entries copied by `zip` across time zones, by `git` with CR LF and no links, and by
  Python's `tarfile`. Real devices, 50,000 renumbered users (3 s), and 100,000 replaced links (7 s).
- Odd names and spellings for the operands, a deleted working folder, FILE in a folder that can't be
  listed, and ways into a tree through /dev/fd and /proc, which were all refused.

Not tried, again: mounts and unmapped owners. Nor was `rsync`, which isn't installed.

### Bugs
**1. A link's unreadable target isn't reported if an entry of another kind replaced the link.**
As a user whom modes bind:

    mkdir old new new/l; echo x > f; chmod 0 f; ln -s ../f old/l; echo z > new/l/z
    touch -r old new; faithful old new

- Right answer: an Unknown line for `l`, one unknown in every aspect, and nothing about `l/z`.
  NOTES.md says so of "a folder in place of a link whose target can't be read", and that "whatever
  replaced a link is compared with its target, so a target that can't be reached or read… is unknown".
- What it did: no unknowns at all, `l: link became a folder that doesn't match its target`, and
  `l/z: file is only in the copy`. A file in place of a link to a locked folder has no unknown
  either. What it printed is true, so the notes may be all that's wrong.

**2. A short path fails if its links expand to over 4,096 bytes.**

    p=$(printf '%0200d/' $(seq 12)); mkdir -p old new $p; ln -s $p s; mkdir -p s/$p
    echo x > s/${p}f; ln -s ../s/${p}f old/l; cp -pL old/l new; ln -s s/$p top
    faithful old new; faithful top new

- Right answer: `l: link became a file that matches its target`, and then a report on `top`. `cp`
  and `ls` follow both. README.md excepts only a link "whose path is over about 4,000 bytes", and
  this one's is `old/l`. NOTES.md says that either top may be named through a link.
- What it did: `l: can't read the link in the source: the path or the operation is invalid`. It
  refused `top` for the same reason, with exit 2.

**3. A cause's pattern is false if the names have a real `*` in them.**

    mkdir old; touch old/{a,b}.'*' old/{c,d,e}.txt; cp -a old new; rm new/*.'*'
    faithful old new

- Right answer: a sentence that shows the second `*` to be literal, or no cause. Rule 5 asks for the
  true number of entries that contradict a cause.
- What it did: "Every entry whose name matches `*.*` was left out", "contradicted by 0 entries",
  though `c.txt`, `d.txt` and `e.txt` were kept.

**4. "The list wasn't saved" can be said after FILE was replaced.** It takes a disk that fails to
sync FILE's folder.

    mkdir old new; echo x > old/a; echo OLD > todo
    strace -f -o /dev/null -e inject=fsync:error=EIO:when=2 faithful --list todo old new

- Right answer: README.md says that "a failed save leaves the old FILE".
- What it did: exit 2 and "the list wasn't saved", but `todo` held the whole new list. The exit is
  the safe one, so the message and that sentence may be all that's wrong.

### For the owner to decide
These follow the rules, but could hurt a user. Each was seen.
1. **Copying from the list can destroy the only copy of a file.** A file was moved to COPY, and a
   link to it was left in SOURCE. The report says "link became a file that matches its target", and
   lists `f`, as the ticket asks. `tar` then replaces the file with a link to itself, and exits with
   0. Should a link that leads to the very entry that replaced it be flagged, and left off the list?

       mkdir old new; echo precious > new/f; ln -s ../new/f old/f
       faithful --list todo old new
       tar -C old --null --no-recursion -T - -cf - < todo | tar -C new -xpf -

2. **A sparse file's holes are all read.** An empty sparse file of 292 GB and its copy take no disk,
   but took 197 s, with nothing printed. A server's `lastlog` is about that size if a user's number
   is near a billion. Should holes that both files have be skipped?
3. **One passing file hides a whole folder.** While `a/big` was being read, `z/tmp` was made and
   removed. `z` hadn't been opened yet, but became unknown, so a lost `z/sub/lost` was neither
   reported nor listed. The exit was 3. On a long run, that can happen to any busy folder near the
   top. Should such a folder still be entered?
4. **Summer time leaves a second shift unexplained.** After `zip -X` in UTC and `unzip` in US
   Eastern time, 3,504 times went under "moved 4 h later". The winter's moved 5 h, and were among
   1,357 leftovers. Should two shifts that are an hour apart be one cause?
5. **An exact shift of over 26 hours can be called a reset.** Twenty-one times over 20 days, each
   moved by just 365 days, went under "reset to between…", though they could all be put back. With
   one of them changed again, the cause became "moved 8760 h later". Should the shift win the tie?
6. **Different names can look the same in the report.** If a copy decomposes accents, as a Mac's may,
   `café` is both "missing from the copy" and "only in the copy", with no hint why. A zero-width or
   no-break space is printed as it is, with no quotes. Should those be escaped?
7. **Time and memory grow with the square of the depth.** A chain of 5,000 empty folders took 3 s and
   180 MB, and one of 20,000 took 47 s and 2.8 GB. Any user of the server could make one. Should
   README.md's "any depth" say so?
