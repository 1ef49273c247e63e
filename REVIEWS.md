# Reviews

## 2027-01-07, after `--exclude`
Two bugs, and neither loses data or exits with 0.

### Bugs
Both were seen with the built program on a real disk, run as test/modes.sh does it: by root, under
`setpriv --bounding-set -dac_override,-dac_read_search,-fowner`.

**1. When one file can't be replaced, others are copied without their attributes, and aren't listed.**

    mkdir -p s/d c/d; echo new > s/d/b; echo old > c/d/b     # somebody else's, in a sticky folder
    chmod 1777 s/d c/d; chown 9:9 s/d c/d c/d/b
    echo z > s/z; chmod 644 s/z; touch -d 2026-01-01 s/z     # an unrelated new file
    mirror s c

- Right: `d/b` is the one problem. `c/z` has mode 644 and its time, and `add file z` is under
  `Changed:`. SPEC.md says that a run lists what changed, NOTES.md that files keep their permissions
  and times, and README.md that exit code 1 means that the rest was done.
- Seen: exit code 1, `may have failed to add file z: c/d/b: access is denied`, and `Finished with 0
  changes and 2 problems.` Yet `c/z` was added, with mode 600 and the time of the run. The next run
  sets its attributes, but no run ever lists its addition as a change.
- With 120 files to update and one like `d/b`, 119 were overwritten, and the run said `0 changes and
  120 problems`.

**2. With any `--exclude`, an unreadable folder of the copy can be blamed on an exclusion.**

    mkdir -p s/a/b c/a/b; chmod 711 s/a c/a; chown 9:9 c/a   # can be entered, but not listed
    mirror s c --exclude Thumbs.db

- Right: what the run prints without the option, since the pattern matches nothing. That's `can't read
  c/a: access is denied`, and 1 problem.
- Seen: also `can't add folder a/b: something excluded in the copy is in its way`, and 2 problems.
  Nothing is excluded, and `c/a/b` is there already.

### For the owner to decide
README.md or NOTES.md warns of the first five, and each happened as they say.
- **Moving a file into an excluded folder deletes its backup unasked.** After `mv s/pay s/hr/`, a run
  with `--exclude /hr` deletes `c/pay` and exits with 0. Only `--keep-days` saves it.
- **An approval can still delete the only backup** of a file that was moved into a locked folder that
  the copy already has.
- **An old `Thumbs.db` can hold every night's deletions,** if its folder has become a file or a link.
  This is NOTES.md's first question. The run offers an approval, which deletes the rest of that folder
  though the new file still can't be copied. After `a/x` had become the file `a`, that left no copy of
  it.
- **Cutting every source file to nothing isn't braked,** even with `--max-deletions 0`.
- **A kept version changes if it's edited through another hard link,** as in a copy that was seeded
  with `cp -al`. Rule 10 says that it never changes.
- **Where case is ignored, a file that's edited and renamed from `Report` to `report` isn't copied,**
  and holds each run's deletions. The run also says that the source's `Report` "has come back".
  NOTES.md only warns of a folder's rename. This was seen on a simulated disk alone, with both trees
  on it.

### Tried, with nothing found
- About 23,000 random pairs of trees against a separate model, with patterns, locked excluded entries,
  read-only folders, changes of type, links, pipes, odd names and times, `--keep-days`, dry runs and
  approvals. In over 4,000 of them the built program was killed, or had a system call fail, and then
  ran again.
- Patterns with commas, spaces, backslashes, brackets, a newline or invalid UTF-8, patterns that
  should be refused, and options in other orders.
- 50,000 files in a folder, 20,000 folders, and 320 levels with 300 open files. No run took over 11
  seconds. Also paths of 20,000 bytes, and 40,000 problems sent to a slow reader.
- Two runs at once, a file that grows while it's copied, a limit on file size, a full or closed output,
  a link to an excluded folder, and a link or a folder under an unfinished save's name.

Not tried: an ordinary user, a real power cut, a second disk inside COPY, or a network share.
