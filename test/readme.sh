#!/bin/sh
# Checks that README.md's programs and commands do what it says.
. test/common.sh

# Its commands check what each program prints.
for name in first carry_on; do
  save_readme_program $name.c
  build strict $name.c
  dist/strict >/dev/null || fail "README.md's $name.c exited with $?"
done

# In a console block, a line that begins with $ is a command, and the others are what it prints.
# Without -r, `read` joins a line that ends in a backslash to the next.
readme_blocks '```console' | while IFS= read line; do
  case $line in
    '$ '*) printf '%s\n' "${line#'$ '}" >>commands.sh ;;
    *) printf '%s\n' "$line" >>shown.txt ;;
  esac
done

[ -s shown.txt ] || fail "README.md shows no commands"
sh commands.sh 2>&1 | diff shown.txt - || fail "README.md's commands printed something else"
