#!/bin/sh
# Runs the built program, $PROGRAM, on an office of 512 radios in which only the 64 access points can
# be set.
set -eu

awk -v side=8 -f "$(dirname "$0")/floor.awk" | sed '/^radio s/s/$/ fixed/' > office.txt

plans_tried() {
  "$PROGRAM" recommend "$@" --time 100ms > report
  awk '$1 == "Tried" { print $2 }' report
}

# Advice by radio takes about as many runs as advice by link. With one size, each access point has
# just one other threshold, and yet the office isn't a small network.
sed 's/sizes [0-9,]*/sizes 1500/' office.txt > one_size.txt
for scenario in office.txt one_size.txt; do
  by_link=$(plans_tried $scenario)
  by_radio=$(plans_tried $scenario --per-radio)
  [ "$(grep -c '^s[0-9.]*  *fixed ' report)" -eq 448 ]
  [ "$by_radio" -le $((by_link * 11 / 10)) ] \
    || { echo "$scenario: $by_radio plans by radio, and $by_link by link"; exit 1; }
done

# Only the access points' lines change in the printed scenario, and it has the thresholds and the
# total throughput that were promised.
"$PROGRAM" recommend office.txt --per-radio --time 100ms > report
"$PROGRAM" recommend office.txt --per-radio --time 100ms --scenario > advised.txt
sed '/^radio ap/s/ threshold [a-z0-9]*$//' advised.txt | cmp - office.txt
"$PROGRAM" simulate advised.txt --time 100ms > simulated
[ "$(awk '$1 == "recommended" { print $2 }' report)" = "$(awk '$1 == "Total:" { print $2 }' simulated)" ]
awk '$1 ~ /^ap/ { print $1, $2 }' report > promised
awk -F '[> ]+' '$1 ~ /^ap/ { print $1, $3 }' simulated | uniq | diff promised -

# Access points that accept nothing below 256 are told nothing lower, in any plan, and the printed
# scenario is accepted and has the total throughput that was promised.
sed '/^radio ap/s/$/ lowest 256/' office.txt > lowest.txt
for scope in --per-radio ""; do
  "$PROGRAM" recommend lowest.txt $scope --time 100ms --trials > report
  names=$(awk -F '\t' '/^[0-9]/ { print $2 }' report | tr ' ' '\n' | LC_ALL=C sort -u | tr '\n' ' ')
  [ "$names" = "1000 256 300 600 fixed never " ] || { echo "tried with $scope: $names"; exit 1; }
  "$PROGRAM" recommend lowest.txt $scope --time 100ms --scenario > advised.txt
  "$PROGRAM" simulate advised.txt --time 100ms > simulated
  [ "$(awk '$1 == "recommended" { print $2 }' report)" = "$(awk '$1 == "Total:" { print $2 }' simulated)" ]
done
