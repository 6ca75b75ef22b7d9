#!/bin/sh
# Each whole program in README.md runs as a user would run it, and prints the text that follows it.
set -eu
package=$PWD
scratch=$(mktemp -d)
trap 'rm -rf "$scratch"' EXIT
cd "$scratch"
awk '
  /^```stet$/ { count++; file = "example" count ".stet"; next }
  /^```text$/ { file = "example" count ".expected"; next }
  /^```/ { file = "" }
  file { print > file }
' "$package/README.md"
programs=$(grep -l '^fn main' example*.stet)

stet new survey tool empty > /dev/null
cd survey
stet add "$package" field/reserves > /dev/null
for program in $programs; do
  cp "../$program" src/main.stet
  stet run > ../printed
  diff "../${program%.stet}.expected" ../printed
done
