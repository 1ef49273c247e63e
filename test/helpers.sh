# What the scripts share. Each reads this with `. "$(dirname "$0")/helpers.sh"`.

project=$(cd "$(dirname "$0")/.." && pwd)
export project

# Runs a command, saves what it prints in the files out and err, and checks its exit code.
expect_exit() {
  expected=$1
  shift
  code=0
  "$@" > out 2> err || code=$?
  [ "$code" = "$expected" ] || { echo "$*: exit code $code, not $expected"; cat out err; exit 1; }
}

# Prints each entry of a folder, the folder included, with all the attributes that are mirrored.
listing() {
  (cd "$1" && find . -printf '%p %y %m %U %G %l' \( -type f -printf ' %s %T@' -o -true \) \
    -printf '\n' | LC_ALL=C sort)
}

# Checks that two folders hold the same entries, bytes and attributes.
expect_match() {
  diff -r --no-dereference "$1" "$2"
  listing "$1" > wanted.list
  listing "$2" | diff wanted.list -
}

readme() { python3 "$project/test/readme.py" "$@"; }

# Prints a script that runs README.md's command for getting back a `file` or a `night`, from a stamp.
restore_script() {
  echo '. "$project/restore.sh"'
  readme commands "restore-$1" | sed "s/2027-01-06T020000Z/$2/"
}
