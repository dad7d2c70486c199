#!/bin/sh
# Follows README.md as a user would: adds the package to a new project, grants it nothing, and runs
# each example there. Adding it proves much of it again, which takes about a minute with no cache.
# Run it in the package's folder.
set -eu

package=$PWD
work=$(mktemp -d)
trap 'rm -rf "$work"' EXIT

stet new "$work/user" tool empty
cd "$work/user"
stet add "$package" flash/remapper
sh "$package/test/readme.sh" "$package/README.md" src/main.stet flash/remapper
