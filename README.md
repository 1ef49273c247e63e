# mirror

`mirror` keeps a second copy of a folder on Linux, and is meant to run every night. It makes the folder
COPY match the folder SOURCE, and never changes SOURCE. It renames what was only moved, and copes with
files that have become folders or links. When deletions look like a mistake, it holds them back until
you approve them. It can also keep what it deletes or overwrites, so that you can undo a bad night.

Many of its safety rules are proved, and others are only tested.
[The last section](#whats-proved-and-whats-only-tested) says which are which.

## Try it
From this project's folder, build the program, which takes a few minutes. Then put it on your path,
load the `restore` command, and go to an empty folder:

<!-- example: build -->

    $ stet release -o out/mirror
    $ PATH=$PWD/out:$PATH
    $ . ./restore.sh
    $ cd "$(mktemp -d)"

Both folders have to exist. A run prints its plan, carries it out and lists what changed. Here the
`touch` only serves to make your approval code below the same as ours.

<!-- example: first-run -->

    $ mkdir shared backup
    $ echo draft > shared/plan.txt; echo 42 > shared/budget.txt
    $ touch -d 2027-01-04T09:00Z shared/budget.txt
    $ mirror shared backup
    Plan:
      add file budget.txt
      add file plan.txt
    Changed:
      add file budget.txt
      add file plan.txt
    Finished with 2 changes and 0 problems.

Now rename one file and delete the other. With a limit of 0 deletions, the rename goes ahead, but the
deletion is held back:

<!-- example: held-run -->

    $ mv shared/plan.txt shared/final.txt; rm shared/budget.txt
    $ mirror shared backup --keep-days 30 --max-deletions 0
    Plan:
      rename file plan.txt -> final.txt
      delete file budget.txt
    Changed:
      rename file plan.txt -> final.txt
    Finished with 1 change and 0 problems.
    mirror: holding back 1 deletion: the limit is 0
    mirror: to go ahead, run again with --approve c1d913d1e5df6d4b

Approve it, and the file goes. Because of `--keep-days`, you can still get it back:

<!-- example: approved-run -->

    $ mirror shared backup --keep-days 30 --max-deletions 0 --approve c1d913d1e5df6d4b
    Plan:
      delete file budget.txt
    Changed:
      delete file budget.txt
    Finished with 1 change and 0 problems.
    $ newest=$(ls backup/.mirror-history | tail -n 1)
    $ restore backup/.mirror-history/$newest shared budget.txt
    $ cat shared/budget.txt
    42

## Run it every night
Copy the folder `out` to a lasting place, such as `/opt/mirror`, and make an empty folder for COPY. A
run never makes COPY itself, since a missing one often means that its disk isn't mounted. Then add a
line like this with `crontab -e`, as root if the copy is to keep each file's owner:

<!-- example: nightly -->

    0 2 * * * /opt/mirror/mirror /srv/shared /mnt/backup/shared --keep-days 30 >> /var/log/mirror.log || echo "mirror exited with $?"

That runs at 02:00, and keeps old versions for 30 days. The plan and the changes go to the log.
Problems and holds go to standard error, which cron mails to you with the exit code, if the machine can
send mail. A good night sends nothing.

Before the first night, check these:
- **Keep COPY private.** A run doesn't refuse one that's more open than SOURCE, and others could then
  read files that SOURCE's own permissions or ACLs hide, or that are held in a more open folder.
- **Don't seed COPY from SOURCE with `cp -al`.** That's no second copy: both trees then have the same
  files, so an edit or damage in one is in the other too, no version is kept, and no run says so. Start
  with an empty folder, or use `cp -a`.
- If a database or another program writes to SOURCE at night, read
  [A source that's in use](#a-source-thats-in-use).

### In the morning
| Exit code | What happened | What to do |
|-|-|-|
| 0 | The copy matches, apart from what's excluded. | There's nothing to do. |
| 1 | Something couldn't be read or changed, and the rest was done. | Mend each problem that the run named, and run it again. |
| 2 | The run didn't start, and nothing changed. | The message says why, such as a missing folder, a wrong option or another run on the same copy. Mend that, and run it again. |
| 3 | Deletions were held back, and there may have been problems too. | Mend any problems, and read the deletions in the log's plan. If they're right, run the same command by hand with the `--approve CODE` that it printed. If they're wrong, put SOURCE right, since COPY still has those files. If it printed no code, see [When no approval is taken](#when-no-approval-is-taken). |
| 101 | The output couldn't be written, or the program has a bug. | Check that the log's disk has room, and run it again. If that isn't the cause, report the message as a bug. |
| 141 | Whatever read the output has gone, as with `head`. That stops the run like a kill. | Run it again with its output going to a file. |

After a kill or a power cut, run it again, and it finishes the work.

## Options

    mirror SOURCE COPY [--dry-run] [--max-deletions N] [--approve CODE] [--quick] [--keep-days N]
                       [--exclude PATTERN]...
    mirror SOURCE COPY --versions PATH

- `--dry-run`, or `-n`, stops after the plan. It exits with 0 if it found nothing in the way.
- `--max-deletions N` sets the limit of [the brake](#the-brake), and `--approve CODE` releases it.
- `--quick` trusts files whose size and time agree. Without it, a run compares every byte.
- `--keep-days N` keeps what's deleted or overwritten in [the history](#the-history).
- `--exclude PATTERN` [leaves things out](#leaving-things-out).
- `--versions PATH` only [lists what's kept](#getting-things-back), and exits with 0 if it could.

## The brake
Additions, updates and renames go ahead, but every deletion is held back if:
- there are more than `--max-deletions`, which is 100 unless you set it;
- part of the source can't be read, or the run has had any other problem so far; or
- the source looks emptied: it has no files, or fewer than a quarter as many as the copy.

A rename isn't a deletion, and nor is removing a folder that renames alone have emptied. But empty
folders count against the limit, so renaming a folder that has 120 empty ones in it is held.
Overwriting doesn't count, so if every source file is scrambled or cut to nothing, the copy follows.
Use `--keep-days` to be able to undo that. A held run still removes the folders that its renames have
emptied. It also removes unfinished saves, which are the hidden, half-written files of a killed run.

An entry that has changed type waits too, since its old form has to be deleted. To go ahead, run again
with `--approve` and the code that was printed, which fits only that exact list of deletions. Even
then, the copy at an unreadable path is left alone. A code works whenever its exact list comes up
again, so keep it out of the nightly job.

An approval also overrides problems that are new in the approved run. If a file fails to be copied in
that run, or something on the list has come back, the deletions still go ahead, and the run exits with
1. So read that run's problems too, and use `--keep-days` to be able to undo it.

### When no approval is taken
An entry that can't be read may have been moved, and its only backup would then be among the
deletions. So while the scan finds one in the source, and the copy has nothing at its path, all
deletions are held whatever code you give. In place of a code, the run prints a line for each:

    mirror: no approval is taken while team/locked can't be read and has no copy

There are three ways out:
- make the entry readable;
- move its old copy to the path in that line, by hand; or
- if it never had a copy, put an empty folder or file at that path in COPY.

Something that's moved into or onto an unreadable path that the copy already has still looks deleted,
and an approval deletes its old copy. The same goes for a moved file that the scan can open, but whose
bytes then can't be read. So read the list first.

## The history
With `--keep-days N`, a run keeps each file or link that it deletes or overwrites, as
`COPY/.mirror-history/STAMP/PATH`. STAMP is the run's start in UTC, or the next free second. A file
keeps its bytes, permissions, owner and time. Renames, changes of attributes alone, empty folders and
unfinished saves keep nothing. A kept deletion still counts for the brake, and a held run keeps what
it overwrites.

A stamp's folder expires once it's more than N times 24 hours old, as the last change of a run.
Anything else in the history is left alone. A dry run, a held run or one with a problem lists
`expire history STAMP` in its plan, but expires nothing. So if the disk fills up, remove the oldest
folders by hand. Without `--keep-days`, nothing is kept and nothing expires.

`.mirror-history` at COPY's top is never part of the comparison, and one at SOURCE's top is skipped.
If COPY's isn't a real folder, `--keep-days` and `--versions` exit with 2.

What can't be kept isn't deleted or overwritten, and is a problem. A version is a hard link to the old
file, so COPY has to be on one disk that has hard links, and unless root runs it, its files should be
yours. Don't edit files in place in COPY, or through other hard links to them: after a run that was
killed or failed, one may still be the same file as its version.

### Getting things back
`--versions PATH` lists what's kept at or below a path of the copy, by path and then newest first,
with each size in bytes. `.` means everything. It changes nothing, works even if SOURCE is gone, and
takes no other option.

Don't copy versions over SOURCE with plain `cp` or `tar`. They write through any link that has taken a
file's or a folder's place, and so can destroy something else. Use `restore` instead. It's a
shell function, which you load from this project's folder with `. ./restore.sh`, and call as
`restore STAMP_FOLDER SOURCE PATH`.

To get back one file, or all that's below a folder, first find its stamp:

    $ mirror shared backup --versions docs/plan.txt
    2027-01-06T020000Z file 1204 docs/plan.txt
    2027-01-04T020000Z file 980 docs/plan.txt

Then restore it from that stamp's folder:

<!-- example: restore-file -->

    $ restore backup/.mirror-history/2027-01-06T020000Z shared docs/plan.txt

A stamp's folder has things as they were before that run. To get back everything that a bad night
overwrote or deleted:

<!-- example: restore-night -->

    $ restore backup/.mirror-history/2027-01-06T020000Z shared .

That gets back a few hundred files a second. It also undoes any good edits to them since the run
before, so give an empty folder in place of SOURCE if you want to choose. Restore to SOURCE, and the
next run brings COPY along.

`restore` follows no link below SOURCE, and only replaces a file by a file, or a link by a link. Where
a path or a folder above it has changed type, it leaves what's there, prints `not restored: PATH`, does
the rest and exits with 1. So it does if a version can't be copied. Look at what's in the way, with
`ls -ld` on the path and each folder above it. Then either move that aside with `mv` and restore the
path again, or restore it into an empty folder and take what you need from there.

The history doesn't keep folders' permissions, and its own folders are private. So don't `cp -a` one
of them over SOURCE, which would lock everybody else out. `restore` leaves the permissions of existing
folders alone, but check those of any that it has to make.

## Leaving things out
Give `--exclude PATTERN` as many times as you like, with quotes around any `*` or `$`:

    mirror shared backup --exclude Thumbs.db --exclude '~$*' --exclude /hr --exclude /lost+found

A pattern that begins with `/` is matched against an entry's whole path from the top, as in
`/jobs/*/tmp`. Any other is matched against its whole name, at any depth. `*` stands for any
characters but `/`, or for none, and matches a leading dot too. Every other character stands for
itself, and case matters. Write one that begins with a dash as `--exclude=-old`.

A run exits with 2 if a pattern is empty, has a slash without beginning with one, ends in a slash, or
has a doubled slash or a `.` or `..` step.

Whatever matches is left out of both SOURCE and COPY, with everything below it. It isn't read, copied,
updated, renamed, deleted or listed, and it's no problem if it's locked. What earlier runs copied
stays as it is, until a run without the option. Patterns don't apply to the history.

- A folder that's deleted or renamed in the source stays in the copy while it holds something
  excluded, such as an old `Thumbs.db`. That's no deletion, no problem and no line of output. The rest
  of what's in it goes as usual.
- If such a folder has become a file or a link, that can't be copied. It's a problem, and holds the
  deletions, until you move the folder out of the way in COPY.
- Something that's moved into an excluded folder, or given an excluded name, looks deleted, so its old
  copy goes like any other deletion.
- A pattern such as `.*` or `*~` also matches the temporary files that a killed run can leave. They
  then stay, except that an unfinished save goes when its own file is saved again.

## A source that's in use
A scan takes time, so it can miss something that's moved meanwhile, whose copy would then look deleted.
So right after scanning the source, a run lists its folders again. If there's anything to delete, each
new name, and each folder that can no longer be listed, is a problem, which holds the deletions:

    mirror: shared/pay has appeared during the scan

Just run again, and the move becomes a rename. Editing a file in place doesn't count, and nor does
anything that's excluded. The rule goes by names, and only holds deletions. So an old copy can still
go without a word, unless `--keep-days` keeps it, if during a run:
- something that the scan missed is moved again before the second listing finds it;
- something is moved over a file or a link that the scan has already seen; or
- a new file takes the name of one that was moved, and so overwrites its copy.

Each file that's copied is read a second time, also with `--quick`, and the two readings are compared
by a checksum. If it no longer has the bytes that were copied, it has changed, whatever its size and
time say. That's a problem, and its old copy stays.

That can't promise a usable copy of a file that's in use, such as a database:
- A program that pauses halfway through an update, or puts the same bytes back between the readings,
  can leave a copy that passes and is still no good.
- Files are copied one by one, so a database and its journal may be from different moments.
- A file that's always being written is never copied, and each night's problem holds the deletions.
- `--quick` doesn't look at a file whose size and time agree, and a memory map can move neither.

So stop such a program for the run, or mirror its own dump or a snapshot, and exclude the live files.

## Rarer cases
[NOTES.md](NOTES.md) has the finer rules, such as which attributes are mirrored.

### Open files
A run needs up to 300 open files, since it saves up to 200 at a time. If `ulimit -Hn` is lower, some
files may not be copied, and each is reported as a problem.

### Disks
Owners and permissions can't be left out. A disk that refuses them, such as exFAT, gets the files'
bytes, but each refusal is a problem. So every file is copied again each night, and every deletion is
held.

If COPY is the top of a disk, and root doesn't run the job, add `--exclude /lost+found`.

### Read-only folders
A copy that was seeded with `cp -a` may have read-only folders. If you own one, a run unlocks it to
delete or rename what's in it, and it may then stay writable by you. One from which nothing is taken,
as when its deletions are held, keeps its mode. A dry run unlocks nothing, and COPY itself and the
copy at an unreadable path are never unlocked. Somebody else's read-only folder is a problem.

## What's proved and what's only tested
The proofs are about what a run asks the system to do, given what its scans of the two folders saw.
They don't cover somebody else changing the copy during a run, or what the system then does. The
numbers below are those of the rules in [NOTES.md](NOTES.md).

Most tests use a simulated disk, and that's the only place where faults and runs that aren't root's are
tried. The scripts in `test/` use a real disk, and one of them tries locked and read-only folders there
without root's right to ignore modes.

### 1. Unreadable isn't empty
**Proved**
- A scan marks each entry that it couldn't list or look at as unreadable, and gives the others the type
  that the system reported. It leaves out nothing but the history and what's excluded.
- At or below an unreadable path of the source, nothing in the copy is deleted, moved, written, unlocked
  or given new attributes.
- If something in the source is unreadable, and the copy has nothing at its path, none of the plan's
  deletions happen, even with approval.

**Only tested**
- With any one or two entries of either tree unreadable, their copies stay, and the rest is done, apart
  from what waits for an approval that isn't taken.
- Whatever is moved to a new path and locked, an approved run leaves a copy of it.

### 2. Renames
**Proved**
- A rename only takes an entry that has left the source, and only to a place that it has been compared
  with and matches, perhaps by way of a temporary name.
- Two files match exactly when they have the same bytes, if both can be read and neither changes
  meanwhile. Two links only match if their targets are the same.

**Checked on every run**
- A plan only renames what it would otherwise delete. The run stops if that isn't so.

**Only tested**
- Renames are found.

### 3. The brake
**Proved**
- Just four kinds of removal aren't braked: expired history, an unfinished save, a temporary link that
  the same run has made, and an empty folder that has left the source and is above something that the
  plan renames. Apart from those, a run only deletes what's in its list of deletions, and the source has
  none of that with the same type.
- Without approval it deletes none of that list if the list is over your limit, if the source looks
  emptied or is partly unreadable, or if there's been a problem before the run gets to the deletions.
- A file is only overwritten where the source has a file, and a link where the source has a link.
- Unlocking deletes nothing that the brake would hold. A folder is only unlocked after a removal or a
  rename from it has failed, or as part of expired history that couldn't be removed. Otherwise,
  attributes are only set where the source has a file or a folder.

**Only tested**
- The files are counted rightly, a code fits only its own list, and a run isn't held without cause.
- An empty folder only escapes the brake if the renames alone were to empty it.
- Unlocking adds just the owner's right to write, and outside the history it's undone if nothing is
  taken. A run does and prints the same whether or not the copy's folders are read-only, on generated
  trees.

### 4. Only the copy changes
**Checked by the compiler**
- A run has no way to change the disk but those that the proofs are about. A dry run's work and
  `--versions` only read.

**Checked on every call, as it runs**
- Nothing outside COPY can be written.

**Only tested**
- A dry run lists exactly the changes that a run then makes, if root runs it and nothing goes wrong.

### 5. Success
**Proved**
- A real run never exits with 0 after a problem or a hold.

**Only tested**
- The plan leaves nothing out, each file gets the right bytes and attributes, and so the copy ends up
  matching. That's tried on a real disk and on generated pairs of trees. The generated ones vary
  permissions, owners and times, and run as root or not, with and without `--quick`.
- A dry run and `--versions` have the right exit codes.
- Two runs on one copy don't interfere, and a limit of 300 open files is enough.

### 6. Crashes
**Only tested**
- After a kill, a power cut or a failed call, no file is half written under its real name, a held run
  has lost nothing, and the next run finishes the work, with a new approval if the brake asks for one.
  That's tried at random points of routine, held and approved runs on generated trees, and at every
  point of held and approved runs on one sample. A routine run on that sample gets a power cut and a
  failed call at every point.

### 7. Keeping
**Proved**
- With `--keep-days`, a file or a link that the scan found is only removed or replaced once a hard link
  to it has been made, and that link's folder synced. The exceptions are an unfinished save, and a file
  that was found to have the source's bytes.

**Only tested**
- The link is under a free stamp in the history, and the folders above it are synced.
- The history gets exactly the files and links that a run lists as deleted or updated, with their
  attributes, and keeping changes no output, on generated trees.
- After a kill, a power cut or a failed call, each old file is whole at its path, in the history or where
  it was being renamed to, a file that was being updated is still at its path, and the next run leaves
  every version that isn't due as it is. That's tried at random points on generated trees, and at every
  point on one sample.

### 8. Expiry
**Proved**
- A run only removes history if it has `--keep-days`, and then only a stamp that's more than N times 24
  hours before its start. It never does if it's held, or after a problem.
- Nothing in the history is chosen for a rename or saved over.

**Only tested**
- The clock and a stamp's time are read rightly, only folders expire, and all that's due does go.
- A version keeps its attributes while it's still linked to the copy.
- What's in a stamp's folder costs a run no calls until it expires.

### 9. Exclusion
**Proved**
- Outside the history, nothing at or below a path that a pattern matches is scanned, copied, replaced,
  removed, chosen for a rename, unlocked or given new attributes.

**Only tested**
- A pattern matches the right paths, and a bad one is refused.
- A folder that holds something excluded stays, and syncing doesn't visit what's excluded. On a disk that
  ignores case, nothing gets into what's excluded by another spelling.
- The rest comes to match, and what's excluded adds no line and no problem, even locked, on generated
  trees. It also stays as it is through a power cut or a failed call.
- A pattern that's in nothing's way changes no output, whatever else is locked.

### 10. Restoring
**Only tested**
- `--versions` lists what's kept, and `restore` gets everything back, on a real disk. With any type of
  entry at the path or above it, `restore` changes only what was asked for, and names what it leaves out.

### 11. A source in use
**Proved**
- Without approval, none of the plan's deletions happen unless each folder that the scan found in the
  source was listed again, and had no new name but the history's or an excluded one.

**Only tested**
- That second listing notices a move to a new name or onto an empty folder, at each point of a run on one
  sample. Edits in place and what's excluded don't set it off.
- A file that changes during a run gets the bytes and the attributes of one version, or its old copy
  stays and the run says so. That's tried with a rewrite at each point of a run, even one that leaves the
  size and the time as they were, and with a memory map on a real disk.

### 12. Reports
**Proved**
- Each line that a run prints on standard output is flushed at once.

**Only tested**
- The lines say the right things. Whichever saves are refused, or whichever call fails, a run lists
  exactly the files that it saved, and each file either gets its bytes and attributes or is named in a
  problem, on one sample.

### Three gaps that several proofs share
- **What counts as a problem.** The proofs count any problem that a run reports, and any write, rename,
  removal or sync of the copy that fails, unless it then works with its folder unlocked. It's only tested
  that a run reports the others: something that can't be read, something excluded that's in the way, a
  version that can't be kept, and attributes that can't be set.
- **Unfinished saves.** They aren't copied, kept or braked. That an ordinary file is never taken for one
  is only tested.
- **Temporary names.** That a run's own temporary files and links get unused names, outside the history
  and unreadable or excluded folders, is only tested. A pattern may match their names.
