#!/bin/sh
# Runs the built program, $PROGRAM, on an office of 512 radios in which only the 64 access points can
# be set.
set -eu

awk -v side=8 -f "$(dirname "$0")/floor.awk" | sed '/^radio s/s/$/ fixed/' > office.txt

plans_tried() {
  "$PROGRAM" recommend "$@" --time 100ms > report
  awk '$1 == "Tried" { print $2 }' report
}

# Advice by radio takes about as many runs as advice by link. With one size, each access point has
# just one other threshold, and yet the office isn't a small network.
sed 's/sizes [0-9,]*/sizes 1500/' office.txt > one_size.txt
for scenario in office.txt one_size.txt; do
  by_link=$(plans_tried $scenario)
  by_radio=$(plans_tried $scenario --per-radio)
  [ "$(grep -c '^s[0-9.]*  *fixed ' report)" -eq 448 ]
  [ "$by_radio" -le $((by_link * 11 / 10)) ] \
    || { echo "$scenario: $by_radio plans by radio, and $by_link by link"; exit 1; }
done
