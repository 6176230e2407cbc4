#!/bin/sh
# Checks that README.md's programs and commands do what it says.
. test/common.sh

# The example proves three compositions in turn, and the second runs out of memory.
readme_blocks c >example.c
build example example.c
passes='Passes: it comes round after 36 changes, at change 12 of lead 3, with no row repeated.'
printed=$(dist/example) || fail "README.md's example exited with $?"
[ "$printed" = "$passes
Stopped: there isn't enough memory to prove it.
$passes" ] || fail "README.md's example printed: $printed"

build conduct hosts/c/conduct.c

# In a console block, a line that begins with $ is a command, and the others are what it prints.
# Without -r, `read` joins a line that ends in a backslash to the next.
readme_blocks console | while IFS= read line; do
  case $line in
    '$ '*) printf '%s\n' "${line#'$ '}" >>commands.sh ;;
    *) printf '%s\n' "$line" >>shown.txt ;;
  esac
done

[ -s shown.txt ] || fail "README.md shows no commands"
sh commands.sh 2>&1 | diff shown.txt - || fail "README.md's commands printed something else"
