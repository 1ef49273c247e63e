# Notes

## Open questions
- **May an approval release deletions while something is unreadable?** Today it does, or one locked
  folder would stop all deletions for good. What's inside that folder is never among them.
- **When does a source look emptied?** Today, when it has no files, or fewer than a quarter as many
  as the copy. Links count as files.
- **Should overwriting count against the limit?** Today it doesn't, since the spec only brakes
  deletions. So if every source file is scrambled or cut to nothing in place, the copy follows.

## Rules that must always hold
1. A folder that couldn't be read is never treated as empty: my copy of it stays as it is.
2. A rename replaces a copy only when the bytes match exactly.
3. When planned deletions exceed my limit, none of them happen without my approval.
4. If the source looks emptied or partly unreadable, nothing is deleted without my approval.
5. Nothing outside the copy is ever changed, and a dry run changes nothing at all.
6. When a run reports success, the copy matches the source, whatever has changed type.
7. A crash never leaves half a file under a real name, and the next run finishes the work.
