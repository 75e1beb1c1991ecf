#!/bin/sh
# Runs each program in README.md, and compares what it prints with the text that's shown after it.
set -eu

folder=tmp/readme
rm -rf "$folder"
mkdir -p "$folder"

# Inside the package, its name has no scope.
awk -v folder="$folder" '
  /^```stet$/ { count += 1; file = folder "/example" count ".stet"; next }
  /^```text$/ { file = folder "/example" count ".txt"; next }
  /^```$/ { file = ""; next }
  file != "" { sub(/^import local\//, "import "); print > file }
' README.md

for program in "$folder"/*.stet; do
  stet run "$program" > "$folder/printed"
  diff "${program%.stet}.txt" "$folder/printed"
done

rm -r "$folder"
