#!/bin/sh
# Runs the built program, $PROGRAM, on an office with a short, fast link outside it. That link loses
# no frames, so reserving would only cost it a quarter of its throughput. But it's near enough to
# disturb the office's weakest links, which puts it in their group.
set -eu

for meters in 60 120; do
  awk -v side=3 -f "$(dirname "$0")/floor.awk" > site.txt
  printf 'radio a -%s 0\nradio b -%s 5\nlink a b rate 54\n' $meters $meters >> site.txt
  for seed in 1 2 3; do
    "$PROGRAM" recommend site.txt --seed $seed > report
    grep -q '^a>b  *never ' report || { echo "at $meters m, seed $seed: $(grep '^a>b' report)"; exit 1; }
  done
done

# With this seed, a plan that has a>b at always would score best, by luck elsewhere in the office.
awk -v side=3 -f "$(dirname "$0")/floor.awk" > site.txt
printf 'radio a -99 123\nradio b -96 126\nlink a b rate 54\n' >> site.txt
"$PROGRAM" recommend site.txt --seed 21 > report
grep -q '^a>b  *never  *29\.268 ' report || { echo "with seed 21: $(grep '^a>b' report)"; exit 1; }
