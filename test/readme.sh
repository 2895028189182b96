#!/bin/sh
# Each example in README.md has to print the text that follows it.
set -e

mkdir -p tmp/readme
trap 'rm -rf tmp/readme' EXIT

awk '
  /^```stet$/ { count += 1; file = "tmp/readme/example" count ".stet"; next }
  /^```text$/ { file = "tmp/readme/example" count ".expected"; next }
  /^```$/ { file = ""; next }
  file != "" { sub("import power/phases", "import phases"); print > file }
' README.md

for example in tmp/readme/*.stet; do
  stet build "$example" --dev -o tmp/readme/program
  tmp/readme/program | diff "${example%.stet}.expected" -
done
