#!/bin/sh
# Runs README.md's commands for getting things back, after the source has changed under them.
set -eu
. "$(dirname "$0")/helpers.sh"

expect_refusal() {
  restore_script "$1" "$(ls backup/.mirror-history)" > commands
  if sh commands 2> err; then echo "$1: nothing was refused"; exit 1; fi
  grep -q "$2" err
}

# A folder has moved to another disk and left a link, and a file has become a link to another.
mkdir -p shared/projects shared/docs disk2 backup
echo old | tee shared/projects/x > shared/docs/plan.txt
echo k > shared/docs/k
"$PROGRAM" shared backup > out
mv shared/projects disk2/
ln -s ../disk2/projects shared/projects
echo newer > shared/projects/x
ln -sf k shared/docs/plan.txt
"$PROGRAM" shared backup --keep-days 30 > out

expect_refusal file docs/plan.txt
expect_refusal night projects/x
[ "$(cat disk2/projects/x shared/docs/k | tr '\n' ' ')" = 'newer k ' ]
[ "$(readlink shared/projects shared/docs/plan.txt | tr '\n' ' ')" = '../disk2/projects k ' ]

# With the link moved aside, as README.md says, the folder comes back.
mv shared/projects shared/projects-link
expect_refusal night docs/plan.txt
[ "$(cat shared/projects/x disk2/projects/x | tr '\n' ' ')" = 'old newer ' ]

# A version that doesn't fit leaves the file that's there, and what a kept link leads to isn't one.
stamp=$(ls backup/.mirror-history)
mv shared/docs/k shared/docs/plan.txt
head -c 100000 /dev/zero > "backup/.mirror-history/$stamp/docs/plan.txt"
(ulimit -f 50 && expect_refusal file docs/plan.txt)
mv "backup/.mirror-history/$stamp/docs" disk2/
ln -s "$PWD/disk2/docs" "backup/.mirror-history/$stamp/docs"
expect_refusal file docs/plan.txt
[ "$(ls -A shared/docs) $(cat shared/docs/plan.txt)" = 'plan.txt k' ]

# Whatever is at the path or above it, only what was asked for changes, and only if its type is the
# same or it's missing. Anything else is named.
stamp=2001-01-01T020000Z
python3 - "$stamp" "$(restore_script file "$stamp")" "$(restore_script night "$stamp")" <<'END'
import itertools, os, stat, subprocess, sys, tempfile

stamp, file_commands, night_commands = sys.argv[1:]
path, odd = "docs/plan.txt", "-odd */it's\n\\n \udcff\n"
history = f"backup/.mirror-history/{stamp}"
makers = {
    "missing": ":",
    "file": "echo now > {}",
    "read-only file": "echo now > {0}; chmod 444 {0}",
    "file with a second name": "ln outside/plan.txt {}",
    "empty folder": "mkdir {}",
    "folder": "mkdir -m 750 {0}; echo now > {0}/beside",
    "pipe": "mkfifo {}",
    "link to a file": "ln -s $PWD/outside/plan.txt {}",
    "link to a folder outside": "ln -s $PWD/outside {}",
    "link to a folder inside": "ln -s $PWD/shared/inside {}",
    "link to nothing": "ln -s $PWD/outside/nothing {}",
}

def picture():
    nodes = {}
    for folder, folders, files in os.walk("."):
        for at in [os.path.join(folder, name)[2:] for name in folders + files]:
            found = os.lstat(at)
            nodes[at] = [found.st_mode, found.st_uid, found.st_gid]
            if stat.S_ISLNK(found.st_mode):
                nodes[at] += [os.readlink(at)]
            if stat.S_ISREG(found.st_mode):
                nodes[at] += [open(at).read(), found.st_mtime_ns]
    return nodes

def check(which, commands, kept, above, leaf):
    subprocess.run(["sh", "-ec", f"""
        mkdir -p outside shared/inside {history}/docs "{history}/${{0%/*}}"
        echo mine | tee outside/plan.txt > shared/inside/plan.txt
        echo odd > "{history}/$0"
        {kept.format(f"{history}/{path}")}
        {makers[above].format("shared/docs")}
        {makers[leaf].format(f"shared/{path}")}
    """, odd], check=True)
    before = picture()
    run = subprocess.run(["timeout", "20", "sh", "-c", commands], capture_output=True)
    after = picture()

    version, present = before[f"{history}/{path}"], before.get(f"shared/{path}")
    is_reachable = above in ("missing", "folder")
    fits = is_reachable and (not present or stat.S_IFMT(present[0]) == stat.S_IFMT(version[0]))
    wanted = dict(before)
    for restored in [path] * fits + [odd] * (which == "night"):
        wanted[f"shared/{restored}"] = before[f"{history}/{restored}"]
        folder = f"shared/{os.path.dirname(restored)}"
        wanted.setdefault(folder, before["outside"])  # A new folder has the usual permissions.

    wrong = sorted(at for at in {*wanted, *after} if wanted.get(at) != after.get(at))
    told = (run.returncode != 0, path.encode() in run.stderr)
    if wrong:
        return f"wrong at {wrong}"
    if told != (not fits, not fits) or (fits and run.stderr):
        return f"exit code {run.returncode} with {run.stderr}"

kept_kinds = ["echo old > {0}; chmod 640 {0}; touch -d @5.5 {0}", "ln -s ../elsewhere {}"]
states = [("folder", leaf) for leaf in makers]
states += [(above, "missing") for above in makers if above not in ("folder", "empty folder")]
top, failures = os.getcwd(), []
for which, commands in ("file", file_commands), ("night", night_commands):
    for kept, (above, leaf) in itertools.product(kept_kinds, states):
        os.chdir(tempfile.mkdtemp(dir=top))
        if fault := check(which, commands, kept, above, leaf):
            failures.append(f"{which}, kept by `{kept}`, over {leaf} in {above}: {fault}")
assert not failures, "\n".join(failures)
END
