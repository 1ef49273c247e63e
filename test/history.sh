#!/bin/sh
# Has a bad night on a real disk, and gets everything back as README.md says. Set FOLDERS for a
# larger trial.
set -eu
. "$(dirname "$0")/helpers.sh"

mkdir shared backup
python3 - "${FOLDERS:-20}" <<'END'
import os, sys
for folder in range(int(sys.argv[1])):
    os.makedirs(f"shared/docs/{folder}")
    for file in range(100):
        with open(f"shared/docs/{folder}/{file}", "w") as out:
            out.write(f"{folder:06} {file:03}")
END
echo odd > "shared/$(printf 'line\nbreak \377')"
ln -s docs/0 shared/link
chmod 640 shared/docs/0/0
[ "$(id -u)" != 0 ] || chown 7:8 shared/docs/0/0
"$PROGRAM" shared backup --keep-days 30 > out
[ ! -e backup/.mirror-history ]
cp -a shared original

rm shared/docs/0/1
ln -sfn elsewhere shared/link
find shared -type f -exec truncate -s 0 {} +
"$PROGRAM" shared backup --keep-days 30 > out
diff -r --no-dereference -x .mirror-history shared backup
[ "$(stat -c %a backup/.mirror-history)" = 700 ]
stamp=$(ls backup/.mirror-history)
[ "$("$PROGRAM" gone backup --versions docs/0/0)" = "$stamp file 10 docs/0/0" ]
[ "$("$PROGRAM" gone/too backup --versions link)" = "$stamp link 6 link" ]
[ "$("$PROGRAM" shared backup --versions . | wc -l)" = $((${FOLDERS:-20} * 100 + 2)) ]

restore_script file "$stamp" | sed 's|docs/plan.txt|docs/0/0|' | sh
cmp shared/docs/0/0 original/docs/0/0
restore_script night "$stamp" | sh
expect_match original shared

# A path that's longer than the system takes in one call is kept, listed and expired.
python3 - <<'END'
import os
os.chdir("backup")
for level in range(60):
    os.mkdir("d" * 100)
    os.chdir("d" * 100)
open("bottom", "w").close()
END
"$PROGRAM" shared backup --keep-days 30 > out
"$PROGRAM" shared backup --versions . > out
grep -q ' file 0 d.*/bottom$' out

year=2000
for folder in backup/.mirror-history/*; do
  year=$((year + 1))
  mv "$folder" "backup/.mirror-history/$year-01-01T020000Z"
done
"$PROGRAM" shared backup --keep-days 30 > out
grep -qx 'Finished with 2 changes and 0 problems.' out
[ "$("$PROGRAM" shared backup --versions .)" = 'No versions.' ]
