#!/bin/sh
# Like test/edge.sh, but at drawn places on all four sides of the office. Run it in an empty folder,
# with the built program's path in $PROGRAM.
set -eu

awk 'function draw() { state = (state * 16807) % 2147483647; return state / 2147483647 }
BEGIN {
  state = 2027
  for (i = 1; i <= 40; i++) {
    away = 60 + 100 * draw()
    along = 135 * draw()
    across = i % 4 < 2 ? -away : 135 + away
    printf "%d %d %d %d\n", i, i % 2 ? along : across, i % 2 ? across : along, draw() < 0.5 ? 24 : 54
  }
}' > cases

while read -r seed x y rate; do
  awk -v side=3 -f "$(dirname "$0")/../test/floor.awk" > site.txt
  printf 'radio a %s %s\nradio b %s %s\nlink a b rate %s\n' $x $y $((x + 3)) $((y + 3)) $rate >> site.txt
  "$PROGRAM" recommend site.txt --seed $seed > report
  grep '^a>b ' report
done < cases > advice

right=$(grep -c ' never ' advice)
[ "$right" -eq 40 ] || { echo "only $right of 40 drawn links were told never to reserve"; exit 1; }
