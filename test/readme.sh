#!/bin/sh
# Runs README.md's first examples as they're shown, and its nightly job.
set -eu
. "$(dirname "$0")/helpers.sh"

# The program is built already, so this stands in for `stet release -o PATH`.
stet() { mkdir -p "$(dirname "$3")" && ln -s "$PROGRAM" "$3"; }
ln -s "$project/restore.sh" restore.sh
top=$PWD
export TMPDIR="$top"

for example in build first-run held-run approved-run; do
  readme commands "$example" > "$top/commands"
  readme rest "$example" > "$top/shown"

  # They run in this shell, as they would in a user's, which goes on after a held run.
  set +e
  . "$top/commands" > "$top/printed" 2>&1
  set -e
  diff "$top/shown" "$top/printed"
done

# What cron would mail is in out and err.
job=$(readme rest nightly | cut -d ' ' -f 6- |
  sed 's|/opt/mirror/||; s|/srv/shared|shared|; s|/mnt/backup/shared|backup|; s|/var/log/||')
expect_exit 0 sh -c "$job"
[ -z "$(cat out err)" ]
grep -q 'add file budget.txt' mirror.log

rm shared/*
expect_exit 0 sh -c "$job"
grep -q 'run again with --approve' err
[ "$(cat out)" = 'mirror exited with 3' ]
