#!/bin/sh
# Tries locked and read-only folders on a real disk, with a program that has to obey their modes.
set -eu
. "$(dirname "$0")/helpers.sh"

# Root gives up the capabilities that let it ignore modes and owners.
mirror() {
  set -- "$PROGRAM" s c "$@"
  [ "$(id -u)" != 0 ] || set -- setpriv --bounding-set -dac_override,-dac_read_search,-fowner "$@"
  "$@"
}

mkdir -p s/dept/locked s/team c
echo a > s/a.txt
echo pay > s/dept/locked/pay.txt
expect_exit 0 mirror

# Even the code that fits these deletions is no use once the moved folder is locked.
mv s/dept/locked aside
expect_exit 3 mirror --dry-run --max-deletions 0
code_to_give=$(sed -n 's/.*--approve //p' err)
mv aside s/team/locked
chmod 000 s/team/locked
expect_exit 3 mirror --approve "$code_to_give"
[ "$(tail -n 1 err)" = "mirror: no approval is taken while team/locked can't be read and has no copy" ]
[ "$(cat c/dept/locked/pay.txt)" = pay ]
chmod 755 s/team/locked
expect_exit 0 mirror --max-deletions 0

# Read-only folders are left alone while their deletions are held, and then renamed or deleted.
mkdir -p c/ro/in c/old/in s/new/in
echo x > c/ro/in/x
echo moved | tee c/old/in/y > s/new/in/y
chmod 555 c/ro c/ro/in c/old c/old/in
expect_exit 3 mirror --max-deletions 0
grep -q 'rename file old/in/y -> new/in/y' out
[ ! -e c/old ]
[ "$(stat -c %a c/ro c/ro/in | tr '\n' ' ')" = '555 555 ' ]
expect_exit 0 mirror
diff -r s c

# A read-only file in a read-only folder is kept, and history that was made read-only expires.
mkdir -p c/ro c/.mirror-history/2001-01-01T020000Z/in
echo x | tee c/ro/x > c/.mirror-history/2001-01-01T020000Z/in/x
chmod -R a-w c/ro c/.mirror-history/2001-01-01T020000Z
chmod 444 c/ro/x
expect_exit 0 mirror --keep-days 1
[ ! -e c/ro ]
[ ! -e c/.mirror-history/2001-01-01T020000Z ]
[ "$(stat -c %a c/.mirror-history/*/ro/x)" = 444 ]

# Locked folders that are excluded hold back neither deletions nor expiry.
mkdir -p s/hr c/lost+found c/gone c/.mirror-history/2001-01-01T020000Z
echo x | tee s/hr/pay 's/~$plan.docx' s/-old c/lost+found/12 c/gone/Thumbs.db > c/gone/x
chmod 000 s/hr c/lost+found c/gone/Thumbs.db
expect_exit 0 mirror --keep-days 1 --exclude Thumbs.db --exclude '~$*' --exclude /hr \
  --exclude /lost+found --exclude=-old
[ "$(tail -n 1 out)" = 'Finished with 2 changes and 0 problems.' ]
[ "$(ls c/gone)" = Thumbs.db ]
[ ! -e c/.mirror-history/2001-01-01T020000Z ]
[ "$(stat -c %a c/lost+found c/gone/Thumbs.db | tr '\n' ' ')" = '0 0 ' ]
chmod 700 s/hr c/lost+found c/gone/Thumbs.db
expect_exit 0 mirror
diff -r -x .mirror-history s c

# Only root can make somebody else's folder.
if [ "$(id -u)" = 0 ]; then
  mkdir -p c/mine/theirs
  echo z > c/mine/theirs/z
  chmod 555 c/mine c/mine/theirs
  chown 9 c/mine/theirs
  expect_exit 1 mirror
  grep -q "can't delete file mine/theirs/z: c/mine/theirs/z: access is denied" err
  [ "$(stat -c %a c/mine c/mine/theirs | tr '\n' ' ')" = '555 555 ' ]
fi

# Somebody else's file in a sticky folder can't be replaced. That's no problem of the other files',
# whether they come before it or after a large one.
if [ "$(id -u)" = 0 ]; then
  rm -r s c
  mkdir -p s/d c/d
  for n in $(seq 119) d/b; do echo new > "s/$n"; echo old > "c/$n"; done
  chmod 1777 s/d c/d
  chown 9:9 s/d c/d c/d/b
  truncate -s 70M s/large
  echo z > s/z
  chmod 644 s/z
  touch -d 2026-01-01 s/z
  expect_exit 1 mirror
  [ "$(cat err)" = "mirror: can't update file d/b: c/d/b: access is denied" ]
  [ "$(sed -n '/^Changed:/,$p' out | grep -c '^  [a-z]* file [0-9lz]')" = 121 ]
  [ "$(tail -n 1 out)" = 'Finished with 121 changes and 1 problem.' ]
  [ "$(stat -c '%a %y' c/z c/7)" = "$(stat -c '%a %y' s/z s/7)" ]
  [ "$(cat c/d/b)" = old ]
fi

# A folder of the copy that can be entered but not listed is the only problem, with a pattern too.
rm -r s c
mkdir -p s/a/b c/a/b
chmod 300 c/a
expect_exit 1 mirror --exclude Thumbs.db
[ "$(cat err)" = "mirror: can't read c/a: access is denied" ]
chmod 700 c/a
