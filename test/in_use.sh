#!/bin/sh
# Mirrors a file while a program writes it through a memory map, which moves neither size nor time.
set -eu

mkdir from to
python3 - <<'END'
import mmap, os, subprocess

def ends_of(path):
    contents = open(path, "rb").read()
    return int(contents[:8]), int(contents[-8:])

with open("from/db", "wb") as out:
    out.write(b"0" * 30_000_000)
command = [os.environ["PROGRAM"], "from", "to"]
subprocess.run(command, capture_output=True, check=True)

with open("from/db", "r+b") as file:
    db, count = mmap.mmap(file.fileno(), 0), 0
for options in [], ["--quick"]:
    old = ends_of("to/db")
    os.utime("from/db")  # Otherwise a quick run might not look at it.
    run = subprocess.Popen(command + options, stdout=subprocess.PIPE, stderr=subprocess.PIPE)
    while run.poll() is None:
        count += 1
        db[:8] = db[-8:] = b"%08d" % count

    # On a busy machine the writer may get no turn, and the copy is then of one version.
    first, last = ends_of("to/db")
    assert first - last in (0, 1), f"the copy begins with {first} and ends with {last}"
    if run.returncode != 0:
        assert (run.returncode, first, last) == (1, *old)
        assert run.stderr.read().startswith(b"mirror: can't update file db: from/db: ")

subprocess.run(command, capture_output=True, check=True)
assert ends_of("to/db") == (count, count)
END
