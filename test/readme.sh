#!/bin/sh
# Follows README.md as a user would: adds the package to a new project, grants it nothing, and runs
# the example. It runs in the package's folder.
set -eu

package=$PWD
work=$(mktemp -d)
trap 'rm -rf "$work"' EXIT

stet new "$work/user" tool empty
cd "$work/user"
stet add "$package" flash/remapper
sed -n '/^```stet$/,/^```$/p' "$package/README.md" | grep -v '^```' > src/main.stet

stet run > printed
printf '%s\n' 'copying 2 to 100' 'redirected [0]' 'reading block 100' | diff - printed

# The example shows each line in a comment beside the call that prints it.
sed -n 's|.*Console\.print(.*)  // ||p' src/main.stet | diff - printed
