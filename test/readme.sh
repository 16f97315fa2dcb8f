#!/bin/sh
# Runs each sample in README.md, and compares what it prints with what its comments say it does.
set -eu

folder=tmp/readme
mkdir -p "$folder"
trap 'rm -r "$folder"' EXIT

# Inside this project, the package is imported without a scope.
awk -v folder="$folder" '
  /^```stet$/ { file = folder "/sample" ++count ".stet"; next }
  /^```$/ { file = "" }
  file { sub("local/spanjoin", "spanjoin"); print > file }
' README.md

for sample in "$folder"/*.stet; do
  grep '// Prints' "$sample" | grep -o '"[^"]*"' | tr -d '"' > "$folder/expected"
  stet run "$sample" > "$folder/printed"
  diff "$folder/expected" "$folder/printed"
done
