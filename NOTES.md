# Notes

## Rules that must always hold
1. **Unreadable isn't empty.** A folder that couldn't be read is never treated as empty: my copy at
   that path stays as it is. While something unreadable in the source has nothing at its path in my
   copy, nothing is deleted, even with approval. It's the scan that decides what's unreadable.
2. **Renames.** A rename replaces a copy only when the bytes match exactly.
3. **The brake.** When planned deletions exceed my limit, or the source looks emptied or partly
   unreadable, none of them happen without my approval, not even by way of unlocking a folder.
4. **Only the copy changes.** Nothing outside the copy is ever changed, and a dry run changes nothing
   at all.
5. **Success.** When a run reports success, the copy matches the source, whatever has changed type.
   With `--quick`, I accept that a file whose size and time agree isn't looked at. What's excluded
   doesn't have to match, and nor do the copy's folders that only stay to hold it.
6. **Crashes.** A crash never leaves half a file under a real name, and the next run finishes the work.
7. **Keeping.** With `--keep-days`, whatever a run deletes or overwrites is whole at its old path or in
   the history, even after a crash.
8. **Expiry.** A kept version never changes or goes until it expires, and a run that's held or has had
   a problem expires nothing.
9. **Exclusion.** Nothing that's excluded is copied, and what's excluded in my copy stays as it is.
   Rule 6 makes one exception: saving a file uses up the unfinished save that a killed run left of
   that same file.
10. **Restoring.** Getting something back changes only what I asked to get back.
11. **A source in use** doesn't cost me a good backup silently, within README.md's limits.
12. **Reports.** One file's failure isn't another's: a run lists what it changed, and reports only real
    problems.

## Other rules

### What's copied
- Links are copied as they are, and never followed below SOURCE or COPY. Pipes, sockets, devices and
  Stet programs' unfinished saves (`.NAME.TAG.saving~`, where TAG is 16 hex digits) are skipped,
  with a line that says so.
- Files and folders keep their permissions, and files their modification times. Set-ID bits are
  dropped, and the owner can always read a copied file and change a copied folder. COPY's own
  permissions are never changed. ACLs, extended attributes, hard links and the holes in sparse files
  aren't mirrored.
- A link's owner isn't kept. Other owners are only kept when root runs it, and groups when root or a
  member does. A group that isn't kept gets no more rights than everybody had.
- A time that the copy's disk can't hold is set as nearly as it can be. That isn't a problem, but
  each run lists it again.
- A link that the copy's disk refuses is a problem. So is a folder's rename that only changes case, or
  two names that only differ in case, on a disk that ignores case.
- A file that vanishes during the scan is a problem, and its old copy stays. One that changes between
  the scan and its turn is copied as it is then, with the permissions, owner and time that it has
  then. A folder gets those that the scan saw. A name that appears during the scan isn't copied until
  the next run.

### Renames
- Only an addition and a deletion make a rename. A file that's moved over another is an update and a
  deletion.
- A rename that can't be made, as between two disks, is reported and becomes a copy. The old name is
  left for the next run to delete.
- Where a type changes, an entry that's being renamed waits under a name like
  `.mirror-1a2b3c4d5e6f`. If the run can't finish the rename, it stays there, and the next run takes
  it up.

### The brake
- Each file, link and folder that's deleted counts as one, and so does the old form of an entry that
  has changed type. The old folders above an empty one count with it, even if they were renamed.
- When a run judges whether the source looks emptied, links count as files, and what's excluded counts
  in neither tree.
- An entry of the copy that can't be read is left alone, and is a problem. What's below it can't be
  seen, so it doesn't count as a copy for rule 1. Approval waits until one of the two can be read.
- A dry run judges the brake as a real one does, new names in the source included, and exits with 3 if
  the deletions would be held.

### Runs that overlap or are cut short
- A second run on the same copy exits at once with 2. A dry run and `--versions` don't wait or lock.
- A run that's killed has printed its plan and what it had changed, apart from the change that it
  was making, which may be a whole batch of 200 files.
- If an approved run is cut short among its deletions, those that are left are a new list, which the
  brake judges afresh.

### Read-only folders
- A read-only folder is also unlocked to remove an unfinished save from it. One that's still in the
  source gets a copied folder's permissions, as a change in the plan, even if the run is held.
- A run that's killed just after unlocking a folder may leave it writable with nothing taken. If the
  owner isn't in the folder's group, the system drops its set-group-ID bit when it's unlocked.

### The history
- Versions are kept before the first update, and before the first deletion. So a run that's killed,
  or whose change then fails, may leave a version of something that's still in the copy.
- A deletion that can't be kept fails like any other, and the rest go ahead. An update that can't be
  kept comes before the brake, so it holds the deletions. With `--keep-days`, a history that can't be
  listed is a problem, and nothing can be kept in it.
- A file that's copied afresh because its attributes can't be set is listed as an update, but is only
  kept if its bytes change. Pipes, sockets and devices are deleted without being kept.
- A run's start counts in whole seconds, so a folder that's exactly N days old doesn't expire. A name
  is only a STAMP if it's a real date and time, and any kind of entry can take one.
- An expiry that fails is a problem, so the later ones wait. One that fails or is cut short may leave
  part of its folder for the next run. Read-only folders in an expired one are unlocked.
- `--versions` ignores `.` steps and doubled slashes, and exits with 2 if PATH is empty or COPY can't
  be opened. It follows no link, and doesn't say `No versions.` after a problem.

### Exclusion
- A `.mirror-history` at SOURCE's top isn't the history, so a pattern that matches it drops the line
  that says it's skipped.
- On a disk that ignores case, a name such as `HR` that leads to an excluded `hr` in the copy is a
  problem, and nothing at or below it is copied. For rule 9's sake, so is a folder that another
  spelling leads to inside an unreadable one, if there's any pattern.
