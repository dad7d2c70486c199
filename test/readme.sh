#!/bin/sh
# Follows README.md as a user would: adds the package to a new project, and runs the example. It
# runs in the package's folder.
set -eu

package=$PWD
work=$(mktemp -d)
trap 'rm -rf "$work"' EXIT

stet new "$work/user" tool empty
cd "$work/user"
stet add "$package" flash/remapper
echo '  may use Random' >> package.stet
sed -n '/^```stet$/,/^```$/p' "$package/README.md" | grep -v '^```' > src/main.stet

stet run > printed
printf '%s\n' 'copying 2 to 100' 'redirected [0]' 'reading block 100' | diff - printed
