# Reviews
All five bugs below have since been fixed. The owner has left the other cases as they are.

## 2027-01-07, after `--exclude`
Two bugs, and neither loses data or exits with 0.

### Bugs
Both were seen with the built program on a real disk, run as test/modes.sh does it: by root, under
`setpriv --bounding-set -dac_override,-dac_read_search,-fowner`.

**1. When one file can't be replaced, others are copied without their attributes, and aren't listed.**

    mkdir -p s/d c/d; echo new > s/d/b; echo old > c/d/b     # somebody else's, in a sticky folder
    chmod 1777 s/d c/d; chown 9:9 s/d c/d c/d/b
    echo z > s/z; chmod 644 s/z; touch -d 2026-01-01 s/z     # an unrelated new file
    mirror s c

- Right: `d/b` is the one problem. `c/z` has mode 644 and its time, and `add file z` is under
  `Changed:`. SPEC.md says that a run lists what changed, NOTES.md that files keep their permissions
  and times, and README.md that exit code 1 means that the rest was done.
- Seen: exit code 1, `may have failed to add file z: c/d/b: access is denied`, and `Finished with 0
  changes and 2 problems.` Yet `c/z` was added, with mode 600 and the time of the run. The next run
  sets its attributes, but no run ever lists its addition as a change.
- With 120 files to update and one like `d/b`, 119 were overwritten, and the run said `0 changes and
  120 problems`.

**2. With any `--exclude`, an unreadable folder of the copy can be blamed on an exclusion.**

    mkdir -p s/a/b c/a/b; chmod 711 s/a c/a; chown 9:9 c/a   # can be entered, but not listed
    mirror s c --exclude Thumbs.db

- Right: what the run prints without the option, since the pattern matches nothing. That's `can't read
  c/a: access is denied`, and 1 problem.
- Seen: also `can't add folder a/b: something excluded in the copy is in its way`, and 2 problems.
  Nothing is excluded, and `c/a/b` is there already.

### For the owner to decide
README.md or NOTES.md warns of the first five, and each happened as they say.
- **Moving a file into an excluded folder deletes its backup unasked.** After `mv s/pay s/hr/`, a run
  with `--exclude /hr` deletes `c/pay` and exits with 0. Only `--keep-days` saves it.
- **An approval can still delete the only backup** of a file that was moved into a locked folder that
  the copy already has.
- **An old `Thumbs.db` can hold every night's deletions,** if its folder has become a file or a link.
  This is NOTES.md's first question. The run offers an approval, which deletes the rest of that folder
  though the new file still can't be copied. After `a/x` had become the file `a`, that left no copy of
  it.
- **Cutting every source file to nothing isn't braked,** even with `--max-deletions 0`.
- **A kept version changes if it's edited through another hard link,** as in a copy that was seeded
  with `cp -al`. Rule 10 says that it never changes.
- **Where case is ignored, a file that's edited and renamed from `Report` to `report` isn't copied,**
  and holds each run's deletions. The run also says that the source's `Report` "has come back".
  NOTES.md only warns of a folder's rename. This was seen on a simulated disk alone, with both trees
  on it.

### Tried, with nothing found
- About 23,000 random pairs of trees against a separate model, with patterns, locked excluded entries,
  read-only folders, changes of type, links, pipes, odd names and times, `--keep-days`, dry runs and
  approvals. In over 4,000 of them the built program was killed, or had a system call fail, and then
  ran again.
- Patterns with commas, spaces, backslashes, brackets, a newline or invalid UTF-8, patterns that
  should be refused, and options in other orders.
- 50,000 files in a folder, 20,000 folders, and 320 levels with 300 open files. No run took over 11
  seconds. Also paths of 20,000 bytes, and 40,000 problems sent to a slow reader.
- Two runs at once, a file that grows while it's copied, a limit on file size, a full or closed output,
  a link to an excluded folder, and a link or a folder under an unfinished save's name.

Not tried: an ordinary user, a real power cut, a second disk inside COPY, or a network share.

## 2027-01-07, second look: a source in use, and getting things back
Three bugs, and each ends with exit code 0. The first loses data for good. All were seen with the
built program on a real disk, run by root, starting from empty `s` and `c`.

### Bugs
**1. README.md's commands for getting things back overwrite other files, where a link has replaced a
folder or a file.**

    mkdir s/projects disk2; echo old > s/projects/x; mirror s c
    mv s/projects disk2/; ln -s ../disk2/projects s/projects; echo newer > s/projects/x
    mirror s c --keep-days 30
    (cd c/.mirror-history/* && find . ! -type d -print0 |
        tar -cf - --format=posix --null -T -) | tar -xpf - -C s

- Right: the folder comes back in `s`, or the command stops, and `disk2` stays as it is. README.md
  says that this gets back everything that a night overwrote or deleted, and changes of type are in
  SPEC.md. Its only warning is of edits to the restored files, and nothing says that it writes outside
  SOURCE.
- Seen: no message, and exit code 0. `s/projects` is still a link, and `disk2/projects/x` says `old`.
  `newer` is nowhere, since `disk2` isn't mirrored. With a link inside SOURCE, such as
  `current -> 2027`, it overwrote `s/2027/x`.
- The command for one file does the same. After the file `d` had become a link to `k`,
  `cp -a c/.mirror-history/*/d s/` overwrote `s/k`, and left the link.
- Where a folder had become a file, or a file a folder that isn't empty, `tar` failed with 2 and
  didn't restore that entry.

**2. A file that's written through a memory map while it's copied is saved as a mix of two versions.**
Some databases write like this. The writer below puts the same count at both ends of the file, so in
any one version they differ by at most 1.

    head -c 100M /dev/zero > s/db; mirror s c
    python3 -c "
    import mmap, time
    f = open('s/db', 'r+b'); m = mmap.mmap(f.fileno(), 0); end = time.time() + 3; n = 0
    while time.time() < end: n += 1; m[:8] = m[-8:] = b'%08d' % n" &
    sleep 1; mirror s c; wait; head -c 8 c/db; tail -c 8 c/db

- Right: a problem, with the old copy left in place, as happens when the writer uses `pwrite`.
  NOTES.md says so of a file that "changes while it's copied", and README.md that it gets the bytes
  of one version, "or its old copy stays and the run says so".
- Seen, three times in three: `1 change and 0 problems`. The good copy was replaced by a file that the
  source never held, which began with `01258732` and ended with `01369870`. After the writer had
  stopped, a run with `--quick` said `Nothing to change.`
- An ordinary writer that puts the file's time back afterward also got a mixed copy, and exit code 0.

**3. Something that's moved within the source during the scan can lose its backup.**

    mkdir -p s/a/x/pay s/z; echo 1 > s/a/x/pay/jan
    (cd s/z; seq 50000 | xargs touch); mirror s c       # z only makes the scan last
    mirror s c & sleep 0.1; mv s/a/x/pay s/; wait

- Right: a rename, or else a problem with the old copy left in place. NOTES.md says that a file that
  "vanishes during the scan" is a problem and its old copy stays, and rule 6 that success means that
  the copy matches. `jan` was in the source all along.
- Seen, three times in three: `delete file a/x/pay/jan`, `delete folder a/x/pay` and `0 problems`.
  The copy has no `jan` anywhere until the next run adds it. Only `--keep-days` or the limit on
  deletions would have saved it.

### For the owner to decide
- **An approval also waves through problems that are new in the approved run.** With a code given for
  the limit, `report` was deleted though its successor `report-v2` had just failed to be copied. In
  another run, `s/g has come back` was printed, and `c/g` was then deleted. Both exit with 1.
- **A copy that was seeded from the source with `cp -al` isn't a second copy, and no run says so.**
  After a source file was scrambled in place, the copy was scrambled too. A run with `--keep-days`
  said `Nothing to change.`, and there was no version.
- **`--quick` can leave the wrong file and delete the right one.** After `mv s/b s/a`, where both had
  the same size and time, it deleted `c/b`, left the old `c/a`, and exited with 0. Rule 6 allows it.
- **A deleted file has no version if the same bytes turn up elsewhere that night.** It counts as a
  rename, so `--versions` of the old path says `No versions.`, and only that night's output says where
  it went.
- **Dropping an ACL can open a file to its whole group.** One whose ACL let in a single user, and not
  its group, was copied as plain 660. NOTES.md says to keep COPY private.
- **Getting a night back opens a private folder.** A deleted `hr` with mode 700 came back as 755, with
  its files readable by all. README.md says to check.

### Tried, with nothing found
- Changes after the plan: a file that becomes a pipe, a folder of either tree that becomes a link to
  outside it, COPY removed, and a file that's cut short or replaced while it's copied. Also a file that
  a server holds a lease on, SIGTERM, SIGINT and SIGHUP, and syncs that take 70 seconds.
- The log in SOURCE or COPY, the program mirroring itself, and SOURCE and COPY given as links, with
  `..`, with odd characters or empty. Options with missing, repeated or huge values.
- Every one-byte name, names of 220 to 255 bytes, and the characters that stand for invalid bytes, as
  files, folders and links, through a rename, a kill and the history. Times out to ±2^63 seconds.
- What an old kernel or a network share might refuse, by making system calls fail with `strace`. A
  failure among large files only showed the first review's bug 1 again.
- 200,000 files (half of them empty) in 20,000 folders, copied, renamed, kept and expired; 200 patterns;
  1,500 levels with 300 open files; a file of 4.5 GB; and a disk that's busy with another writer. No
  run took over 26 seconds or 220 MB.

Still not tried: an ordinary user, a real power cut, a really full disk, a second disk inside COPY, or
a real network share. They take another user, a mount or other hardware.
