# Defines `restore`, which gets versions back from a copy's history. Read it into your shell with
# `. ./restore.sh`, and see "Getting things back" in README.md.
#
#     restore STAMP_FOLDER SOURCE PATH
#
# Unlike `cp` and `tar`, it follows no link below SOURCE, and only replaces an entry by one of the
# same type. It names each version that it leaves out, does the rest, and then exits with 1.

# The parentheses run it in a subshell, so that your own shell keeps its folder and its variables.
restore() (
  top=$(realpath -e -- "${2:?}") && cd -P -- "${1:?}" && export top stamp="$PWD" &&
  # `find` hands the kept files and links to a second shell as arguments, so any name is safe. That
  # script is in single quotes, so its comments can have no apostrophe.
  find "./${3:?}" ! -type d -exec sh -c '
    # Makes the folder if it is missing. `cd -P` follows a link, but then sets $PWD to where it led,
    # so comparing $PWD tells a real folder from a link. Testing first would leave a moment in which
    # a link could take its place.
    enter_real_folder() {
      [ -e "./$1" ] || [ -L "./$1" ] || mkdir "./$1"
      wanted=${PWD%/}/$1
      cd -P "./$1" 2> /dev/null && [ "$PWD" = "$wanted" ]
    }

    # $1 is what SOURCE has now, and $2 is the version.
    is_missing_or_same_type() {
      if [ -L "$1" ]; then [ -L "$2" ]; elif [ -e "$1" ]; then [ -f "$1" ] && [ ! -L "$2" ]; fi
    }

    # Goes down SOURCE and the history a step at a time, through no link in either. The version is
    # copied beside its place and then renamed, so a copy that fails leaves what was there, and other
    # hard links to that keep their bytes.
    put_back() {
      cd -P "$top" && kept=$stamp name=./${1##*/} || return
      for step in ${1%/*}; do
        case $step in "" | .) continue; esac
        kept=$kept/$step
        [ ! -L "$kept" ] && enter_real_folder "$step" || return
      done
      is_missing_or_same_type "$name" "$kept/$name" || return
      cp -aT --remove-destination "$kept/$name" "$draft" && mv -fT "$draft" "$name" && return
      rm -f "$draft"; false
    }

    # `for step` in put_back has to split a path at slashes alone, and to leave a * in a name as it is.
    IFS=/
    set -f

    # This has the form of an unfinished save, which mirror skips. So half a file is never mirrored,
    # even if a run comes along meanwhile or this is killed.
    draft=.restore.$(printf %016x "$$").saving~

    code=0
    for path; do
      put_back "$path" || { printf "not restored: %s\n" "${path#./}" >&2; code=1; }
    done
    exit "$code"' sh {} +
)
