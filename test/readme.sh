#!/bin/sh
# Follows README.md as a user would: adds the package to a new project, grants it nothing, and runs
# each example. It runs in the package's folder.
set -eu

package=$PWD
work=$(mktemp -d)
trap 'rm -rf "$work"' EXIT

stet new "$work/user" tool empty
cd "$work/user"
stet add "$package" flash/remapper

# Takes the example's number, and then the lines that it should print.
run_example() {
  awk -v wanted="$1" '/^```/ { inside = /stet$/ && ++seen == wanted; next } inside' \
    "$package/README.md" > src/main.stet
  shift
  stet run > printed
  printf '%s\n' "$@" | diff - printed

  # The example shows each line in a comment beside the call that prints it.
  sed -n 's|.*Console\.print(.*)  // ||p' src/main.stet | diff - printed
}

run_example 1 'copying 2 to 100' 'redirected [0]' 'reading block 100'
run_example 2 'held: true' 'writing block 101' 'block 2 is at 101'
