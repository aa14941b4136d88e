#!/bin/sh
# Checks that the reports don't depend on vector instructions or on the number of cores. $PROGRAM
# uses the widest vectors that this processor has. It's compared with a build that stops at AVX2,
# and with a development build, which has no vector code, on one core.
set -eu

tests=$(dirname "$0")
stet build "$tests/../src/main.stet" --no-avx512 -o narrow > built 2>&1 || { cat built; exit 1; }
stet build "$tests/../src/main.stet" --dev -o scalar > built 2>&1 || { cat built; exit 1; }

compare() {
  "$PROGRAM" "$@" > widest.out
  ./narrow "$@" > narrow.out
  STET_CORES=1 ./scalar "$@" > scalar.out
  cmp widest.out narrow.out && cmp widest.out scalar.out || { echo "they differ on: $*"; exit 1; }
}

# An office has near and far signals, and a large one has faint ones too. Where strong radios are
# crowded together, the signals are loud.
awk -v side=4 -f "$tests/floor.awk" > office.txt
awk -v side=12 -f "$tests/floor.awk" > large.txt
awk 'BEGIN { print "exponent 2\nhearing -40" } $1 == "radio" { $0 = $0 " power 40" } { print }' \
  office.txt > loud.txt

for scenario in office.txt large.txt loud.txt; do
  compare pairs $scenario
  compare simulate $scenario --time 100ms
  compare simulate $scenario --time 40ms --threshold 600 --seed 7 --trace
done

compare recommend office.txt --time 20ms --rounds 1 --trials
compare recommend loud.txt --time 20ms --rounds 1 --trials
compare recommend "$tests/../examples/hidden.txt" --time 200ms --trials
