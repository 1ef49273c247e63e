#!/bin/sh
# Kills a run among its deletions, and reads its log. Only a real run buffers its output.
set -eu

mkdir from to
python3 - <<'END'
import os, subprocess
names = [f"{n:04}" for n in range(3000)]
for name in names:
    open(f"to/{name}", "w").close()
command = [os.environ["PROGRAM"], "from", "to"]
code = subprocess.run(command, capture_output=True, text=True).stderr.split()[-1]

run = subprocess.Popen(command + ["--approve", code], stdout=open("log", "w"))
while os.path.exists("to/2900") and run.poll() is None:
    pass
run.kill()
run.wait()

# The kill may come between one deletion and its line.
gone = set(names) - set(os.listdir("to"))
plan, _, changed = open("log").read().partition("Changed:")
assert "2900" in gone and plan.count("delete file") == len(names)
unlisted = gone - set(changed.split())
assert len(unlisted) <= 1, f"{len(unlisted)} of {len(gone)} deletions aren't in the log"
END
