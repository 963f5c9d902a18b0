#!/bin/sh
# Runs each program in README.md as a user would, and checks that it prints the text shown after it.
set -eu

package=$PWD
work=$(mktemp -d)
trap 'rm -rf "$work"' EXIT

awk -v work="$work" '
  /^```stet$/ { count += 1; file = work "/" count ".stet"; next }
  /^```text$/ { file = work "/" count ".txt"; next }
  /^```$/     { file = ""; next }
  file        { print > file }
' README.md

mkdir -p "$work/user/src"
cp package.stet "$work/user/"
cd "$work/user"
stet add "$package" local/stitch
for program in "$work"/*.stet; do
  cp "$program" src/main.stet
  stet run src/main.stet > printed.txt
  diff "${program%.stet}.txt" printed.txt
done
