#!/bin/sh
# Runs each program in README.md as its reader would, and compares what it prints with the block
# that follows it.
set -eu
package=$PWD
folder=$(mktemp -d)
trap 'rm -rf "$folder"' EXIT

awk -v folder="$folder" '
  /^```stet$/ { examples += 1; file = folder "/" examples ".example"; next }
  /^```text$/ { file = folder "/" examples ".printed"; next }
  /^```$/ { file = ""; next }
  file != "" { print > file }
' README.md

stet new "$folder/user" tool empty
cd "$folder/user"
stet add "$package" local/latin

for example in "$folder"/*.example; do
  cp "$example" src/main.stet
  stet run > "$folder/actual"
  diff "${example%.example}.printed" "$folder/actual"
done
