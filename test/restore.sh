#!/bin/sh
# Runs README.md's commands for getting things back, after the source has changed under them.
set -eu

readme=$(cd "$(dirname "$0")" && pwd)/readme.py

expect_refusal() {
  python3 "$readme" "$1" "$(ls backup/.mirror-history)" > commands
  if sh commands 2> err; then echo "$1: nothing was refused"; exit 1; fi
  grep -q "$2" err
}

# A folder has moved to another disk and left a link, and a file has become a link to another.
mkdir -p shared/projects shared/docs disk2 backup
echo old | tee shared/projects/x > shared/docs/plan.txt
echo k > shared/docs/k
"$PROGRAM" shared backup > out
mv shared/projects disk2/
ln -s ../disk2/projects shared/projects
echo newer > shared/projects/x
ln -sf k shared/docs/plan.txt
"$PROGRAM" shared backup --keep-days 30 > out

expect_refusal file docs/plan.txt
expect_refusal night projects/x
[ "$(cat disk2/projects/x shared/docs/k | tr '\n' ' ')" = 'newer k ' ]
[ "$(readlink shared/projects shared/docs/plan.txt | tr '\n' ' ')" = '../disk2/projects k ' ]
