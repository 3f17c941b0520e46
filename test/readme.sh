#!/bin/sh
# Runs each whole program in the README, and compares what it prints with the block that follows it.
set -eu

mkdir -p tmp
folder=$(mktemp -d tmp/readme_XXXXXX)
trap 'rm -rf "$folder"' EXIT

# Inside its own folder, the package is imported without a scope.
sed 's|^import data/cutoffs|import cutoffs|' README.md | awk -v folder="$folder" '
  /^```text$/ { file = folder "/example_" count ".txt"; next }
  /^```/ { file = ""; next }
  /^import cutoffs/ { file = folder "/example_" ++count ".stet" }
  file != "" { print > file }
'

for program in "$folder"/example_*.stet; do
  stet run "$program" > "$folder/printed"
  diff "${program%.stet}.txt" "$folder/printed"

  # Callers copy these lookups, so each has to treat a source that's absent as one that's empty.
  sed 's|history\["\([a-z]*\)"\] =|history["other \1"] =|' "$program" > "$folder/absent.stet"
  sed 's|history\["other \([a-z]*\)"\] =|history["\1"] = []; &|' "$folder/absent.stet" > "$folder/empty.stet"
  stet run "$folder/absent.stet" > "$folder/absent"
  stet run "$folder/empty.stet" > "$folder/empty"
  diff "$folder/empty" "$folder/absent"
done
