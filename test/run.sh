#!/bin/sh
# Tries the built program, $PROGRAM, on a real disk. It runs in an empty folder.
set -eu

mkdir from to
echo one > from/a
"$PROGRAM" from to > out
grep -q 'add file a' out
diff -r from to
