#!/bin/sh
# Follows README.md as a user would: adds the package to a new project, grants it nothing, and runs
# each example there, and a program that makes every public call. Adding the package proves much of
# it again, which takes about a minute with no cache. Run this in the package's folder.
set -eu

package=$PWD
work=$(mktemp -d)
trap 'rm -rf "$work"' EXIT

stet new "$work/user" tool empty
cd "$work/user"
stet add "$package" flash/remapper
sh "$package/test/readme.sh" "$package/README.md" src/main.stet flash/remapper

sed 's|^import remapper|import flash/remapper|' "$package/demo/every_call.stet" > src/main.stet
stet build
tmp/main > "$work/printed"
cd "$package"
stet run demo/every_call.stet | diff - "$work/printed"
