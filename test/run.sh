#!/bin/sh
# Tries the built program, $PROGRAM, on a real disk. It runs in an empty folder.
set -eu
. "$(dirname "$0")/helpers.sh"

mkdir -p from/old/deep to outside
echo secret > outside/keep
head -c 3000000 /dev/urandom > from/old/deep/large
echo one > from/old/private
chmod 600 from/old/private
echo two > from/read-only
chmod 444 from/read-only
echo three > "from/$(printf 'line\nbreak \033[31m')"
echo four > "from/$(printf 'not-utf8-\377')"
echo five > "from/$(printf '%0255d' 0)"
ln -s "$(printf './odd/.//\377')" from/dangling
ln -s "$PWD/outside" from/way-out
expect_exit 0 "$PROGRAM" from to
expect_match from to
if grep -q '^break' out; then echo "a name forged a line"; exit 1; fi

# A renamed folder keeps its files' inodes, and a link that becomes a folder isn't followed.
inode=$(stat -c %i to/old/deep/large)
mv from/old from/new
mv "from/$(printf 'not-utf8-\377')" "from/$(printf 'new/\376')"
rm -f from/way-out from/read-only
echo six > from/read-only
mkdir from/way-out
echo seven > from/way-out/keep
expect_exit 0 "$PROGRAM" from/ to/ --max-deletions 1
expect_match from to
[ "$(stat -c %i to/new/deep/large)" = "$inode" ]
[ "$(cat outside/keep)" = secret ]

# A pipe is skipped without waiting for a writer, and a second run gives way.
mkfifo from/pipe
expect_exit 0 "$PROGRAM" from to
rm from/pipe
expect_exit 2 flock to "$PROGRAM" from to

# An emptied source needs approval.
mkdir empty
expect_exit 3 "$PROGRAM" empty to
expect_match from to
expect_exit 0 "$PROGRAM" empty to --approve "$(sed -n 's/.*--approve //p' err)"
[ -z "$(ls -A to)" ]
[ "$(cat outside/keep)" = secret ]
