# The start of each script here. They run side by side, so it moves to a new folder, and builds the
# library there. That folder has dist/c, hosts and README.md, as the project's own would.
set -e

work=$(mktemp -d)
trap 'rm -rf "$work"' EXIT
stet build --lib c bellproof.stet -o "$work/dist/c"
ln -s "$PWD/hosts" "$PWD/README.md" "$work"
cd "$work"

fail() {
  printf 'FAILED: %s\n' "$1"
  exit 1
}

# build PROGRAM SOURCE FLAG...: each function's stack has to be small, whatever its input.
build() {
  program=$1
  shift
  cc -O2 -Wall -Wextra -Wvla -Walloca -Wframe-larger-than=16384 -Werror -Idist/c "$@" \
    dist/c/libbellproof.a -pthread -o "dist/$program"
}

# readme_blocks LINE: prints README.md's code from each such line to the end of its block.
readme_blocks() {
  sed -n '\|^'"$1"'$|,/^```$/p' README.md | grep -v '^```'
}

# save_readme_program FILE: each of README.md's programs begins with its file's name, in a comment.
save_readme_program() {
  readme_blocks "// $1" >"$1"
}
