#!/bin/sh
# Checks that using folders adds no more memory than the disk's size plus 4 MiB, on disks of several
# sizes, with folders that are many, deep or both.
set -eu
mkdir -p tmp
stet build test/folder_memory.stet -o tmp/folders-test
for capacity in 100 1000 5000; do
  for depth in 1 4 300; do
    tmp/folders-test $capacity $depth
  done
done
tmp/folders-test 10000 600000
