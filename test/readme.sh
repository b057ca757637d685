#!/bin/sh
# Runs each example in README.md, in a new project that imports this package, and compares what it
# prints with the text block that follows it.
set -eu

package=$PWD
work=$(mktemp -d)
trap 'rm -rf "$work"' EXIT

awk -v work="$work" '
  /^```stet$/ { count += 1; file = work "/" count ".stet"; next }
  /^```text$/ { file = work "/" count ".expected"; next }
  /^```$/ { file = ""; next }
  file != "" { print > file }
' README.md

stet new "$work/user" tool empty
cd "$work/user"
stet add "$package" local/discriminant

for example in "$work"/*.stet; do
  cp "$example" src/main.stet
  stet run src/main.stet > "$work/printed"
  diff -B "${example%.stet}.expected" "$work/printed"
done
