#!/bin/sh
# Runs each of README.md's examples, in the package's folder. slow/install.sh runs them in a user's
# project, by passing the README, the file to write them to, and the package's name there.
set -eu

readme=${1:-README.md}
program=${2:-tmp/readme.stet}
name=${3:-remapper}
mkdir -p tmp
printed=tmp/readme.out
trap 'rm -f "$program" "$printed"' EXIT

# Takes the example's number, and then the lines that it should print.
run_example() {
  awk -v wanted="$1" '/^```/ { inside = /stet$/ && ++seen == wanted; next } inside' "$readme" |
    sed "s|^import flash/remapper|import $name|" > "$program"
  shift
  stet run "$program" > "$printed"
  printf '%s\n' "$@" | diff - "$printed"

  # The example shows each line in a comment beside the call that prints it.
  sed -n 's|.*Console\.print(.*)  // ||p' "$program" | diff - "$printed"
}

run_example 1 'copying 2 to 100' 'redirected [0]' 'reading block 100'
run_example 2 'held: true' 'writing block 101' 'block 2 is at 101'

# demo/firmware.tests tests a copy of the second example, so the two have to match.
sed "s|^import remapper|import $name|" "$(dirname "$readme")/demo/firmware.stet" | diff - "$program"
