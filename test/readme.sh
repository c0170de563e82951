#!/bin/sh
# Runs each example in README.md, and checks that it prints what its comments say.
set -eu
rm -rf tmp/readme
mkdir -p tmp/readme
awk '/^```$/ { file = "" } file { print > file } /^```stet$/ { file = "tmp/readme/example_" ++n ".stet" }' README.md
for example in tmp/readme/example_*.stet; do
  # Inside its own folder, the package has no scope.
  sed 's|^import local/snapfs|import snapfs|' "$example" > tmp/readme/main.stet
  stet build tmp/readme/main.stet --dev -o tmp/readme/main
  tmp/readme/main > tmp/readme/printed.txt
  sed -n 's|.*Console.print.*  // ||p' "$example" | diff - tmp/readme/printed.txt
done
rm -r tmp/readme
