#!/bin/sh
# Runs the built program, $PROGRAM, on office floors of 512 and 2,048 radios. The checksums are of
# what the plain program prints: the one from before the tuning, with each later change of a rule.
set -eu

expect_checksum() {
  expected=$1
  shift
  "$@" > out
  [ "$(cksum < out)" = "$expected" ] || { echo "$*: the output has changed"; exit 1; }
}

awk -v side=8 -f "$(dirname "$0")/floor.awk" > small.txt
awk -v side=16 -f "$(dirname "$0")/floor.awk" > large.txt
expect_checksum "434252030 82046" cat small.txt
expect_checksum "1481311168 337053" cat large.txt

expect_checksum "3138459007 699528" "$PROGRAM" recommend small.txt --time 200ms --trials
expect_checksum "1773845600 1897484" "$PROGRAM" simulate small.txt --trace --threshold 600 --time 200ms
expect_checksum "4065908724 2121644" "$PROGRAM" pairs large.txt
expect_checksum "86111017 285189" "$PROGRAM" simulate large.txt
