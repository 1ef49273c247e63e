#!/bin/sh
# README.md says that 300 open files are enough. A full batch, in many folders, needs the most.
set -eu

mkdir from to
for n in $(seq 100 250); do echo "$n" > "from/$n"; done
for n in $(seq 300 600); do
  mkdir "from/$n"
  echo "$n" > "from/$n/file"
done

(ulimit -n 300 && "$PROGRAM" from to > out)
diff -r from to

# Keeping the old versions needs no more.
find from -type f -exec truncate -s 0 {} +
(ulimit -n 300 && "$PROGRAM" from to --keep-days 1 > out)
diff -r -x .mirror-history from to
