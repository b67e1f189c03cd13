#!/bin/sh
# Releases programs that say `must terminate`, in a project that has added the package. A user's
# release doesn't use this project's proofs to see that a loop ends, so only this shows that it can.
set -eu

package=$PWD
work=$(mktemp -d)
trap 'rm -rf "$work"' EXIT
cd "$work"
stet new . tool empty
stet add "$package" local/stackforest

# Releases the program on standard input, and expects it to print $1.
release() {
  { printf 'must terminate\n\n'; cat; } > src/main.stet
  stet release
  out/main > out/printed
  printf '%s\n' "$1" | diff - out/printed
}

# Prints one of README.md's fenced blocks, counting from 1.
readme_block() {
  awk -v wanted="$1" '/^```/ { fences++; next } fences == 2 * wanted - 1' "$package/README.md"
}

# The first example shows what it prints in comments.
readme_block 1 | release "$(readme_block 1 | sed -n 's|.*Console\.print.*// ||p')"
readme_block 2 | release "$(readme_block 3)"
