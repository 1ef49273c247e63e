#!/bin/sh
# Mirrors a wide tree and a deep one, and then renames them. Set FOLDERS for a larger trial.
set -eu

mkdir from to
python3 - "${FOLDERS:-100}" <<'END'
import os, sys
for folder in range(int(sys.argv[1])):
    os.makedirs(f"from/wide/{folder}")
    for file in range(100):
        with open(f"from/wide/{folder}/{file}", "w") as out:
            out.write("same" if file % 2 else f"{folder:06} {file:03}")

# This path is longer than the system takes in one call.
os.chdir("from")
for level in range(60):
    os.mkdir("d" * 100)
    os.chdir("d" * 100)
with open("bottom", "w") as out:
    out.write("bottom")
END

"$PROGRAM" from to > out
diff -r from/wide to/wide
"$PROGRAM" from to | grep -x 'Nothing to change.'

mv from/wide from/renamed
mv from/d* from/deep
"$PROGRAM" from to --max-deletions 0 > out
if grep -q 'add file' out; then echo "a renamed file was copied"; exit 1; fi
diff -r from/renamed to/renamed
[ "$(ls to | tr '\n' ' ')" = 'deep renamed ' ]
[ "$(find to/deep -name bottom -execdir cat {} +)" = bottom ]
