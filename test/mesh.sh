#!/bin/sh
# Runs the built program, $PROGRAM, on 200 radios that each have a light link to every other.
set -eu

awk -v n=200 -v gap=3 -v options="rate 6 load 0.001" -f "$(dirname "$0")/mesh.awk" > hall.txt
(ulimit -t 20; "$PROGRAM" recommend hall.txt --rounds 0 --time 1ms > report) \
  || { echo "one plan took over 20 s of processor time"; exit 1; }
