# mirror

Makes one folder match another, on Linux. It renames what was only moved, copes with files that have
become folders or links, and holds back deletions that look like a mistake. Build it with
`stet release -o out/mirror`.

    mirror SOURCE COPY [--dry-run] [--max-deletions N] [--approve CODE] [--quick]

Both folders have to exist. A run prints its plan, carries it out and lists what changed.

    $ mkdir shared backup
    $ echo draft > shared/plan.txt; echo 42 > shared/budget.txt
    $ mirror shared backup > /dev/null
    $ mv shared/plan.txt shared/final.txt; rm shared/budget.txt
    $ mirror shared backup --max-deletions 0
    Plan:
      rename file plan.txt -> final.txt
      delete file budget.txt
    Changed:
      rename file plan.txt -> final.txt
    Finished with 1 change and 0 problems.
    mirror: holding back 1 deletion: the limit is 0
    mirror: to go ahead, run again with --approve 3f6c0e1d9a2b7c45

`--dry-run` stops after the plan. A run compares every byte, unless `--quick` tells it to trust files
whose size and time agree. Problems and holds go to standard error.

| Exit code | Meaning |
|-|-|
| 0 | The copy matches, or a dry run found nothing in the way |
| 1 | Something couldn't be read or changed, and the rest was done |
| 2 | The run didn't start, and nothing changed |
| 3 | Deletions were held back |
| 101 | The output couldn't be written, or the program has a bug |

## The brake
Additions, updates and renames go ahead, but every deletion is held back if:
- there are more than `--max-deletions`, which is 100 unless you set it;
- part of the source can't be read, or the run has had any other problem so far; or
- the source looks emptied: it has no files, or fewer than a quarter as many as the copy.

An entry that has changed type waits too, since its old form has to be deleted. To go ahead, run again
with the code that was printed. Yours will differ from the one above, as it fits only that exact list
of deletions. Even then, the copy of an unreadable folder is left alone.

## What's proved
- Given what the scans found, no plan deletes anything at or below an unreadable path of the source,
  or an entry that the source still has with the same type. A rename only takes what would otherwise
  be deleted, which is checked on every run. The scan only records a folder with the names from a
  listing that worked. The rest of the scan is only tested.
- A run only deletes the entries in its plan's list, and none of them without approval if the list is
  over the limit, or the scan found the source emptied or partly unreadable. Counting the files and
  matching the approval code are only tested. The brake doesn't cover removing an empty folder that
  renames have left, or a hidden, half-written file from a run that was killed.
- The comparison before a file's rename passes exactly when the two files have the same bytes, if
  both can be read and neither changes meanwhile. The compiler checks that a rename needs its result.

The compiler also checks that a dry run's work only reads. That nothing outside COPY can be written
is checked at run time, on every call.

## What's only tested
- The copy ends up matching, on generated pairs of trees and on a real disk, with its attributes.
- Renames are found, links are compared, and problems that arise during a run hold the deletions.
- After a power cut or a failed call at any point of a sample run, no file is half written under its
  real name, and the next run finishes the work.
- Two runs on one copy don't interfere.
