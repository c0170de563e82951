#!/bin/sh
# Runs the whole year of bench/home.stet, and compares its answers with those that the plain version
# in tests/plain gave. It needs about 4 GiB of memory.
set -eu
mkdir -p tmp
stet build bench/home.stet -o tmp/home-test
tmp/home-test > tmp/home-test.txt
diff - tmp/home-test.txt <<END
973500 blocks with 58 snapshots
259245 blocks with none, and the digest is 1278592014505966538
END
