#!/bin/sh
# Runs each whole program in the README, and compares what it prints with the block that follows it.
set -eu

mkdir -p tmp
folder=$(mktemp -d tmp/readme_XXXXXX)
trap 'rm -rf "$folder"' EXIT

# Inside its own folder, the package is imported without a scope.
sed 's|^import data/cutoffs|import cutoffs|' README.md | awk -v folder="$folder" '
  /^```text$/ { file = folder "/example_" count ".txt"; next }
  /^```/ { file = ""; next }
  /^import cutoffs/ { file = folder "/example_" ++count ".stet" }
  file != "" { print > file }
'

for program in "$folder"/example_*.stet; do
  stet run "$program" > "$folder/printed"
  diff "${program%.stet}.txt" "$folder/printed"
done
