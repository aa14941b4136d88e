#!/bin/sh
# Runs each command of the built program, $PROGRAM, on 500 radios.
set -eu

awk -v side=10 -f "$(dirname "$0")/campus.awk" > campus.txt
[ "$(grep -c '^radio' campus.txt)" = 500 ]

"$PROGRAM" pairs campus.txt > pairs
grep -q '^Hidden pairs: [1-9]' pairs
grep -q '^Needlessly silenced pairs: [1-9]' pairs

# The report doesn't depend on the number of cores.
"$PROGRAM" recommend campus.txt --time 200ms --rounds 2 > report
STET_CORES=1 "$PROGRAM" recommend campus.txt --time 200ms --rounds 2 > one_core
cmp report one_core

# Writing the recommended thresholds into the scenario gives the throughput that was promised.
awk '$1 ~ />/ { print $1, $2, $3 }' report > promised
[ "$(wc -l < promised)" -eq 400 ]
awk 'NR == FNR { best[$1] = $2; next }
     $1 == "link" { $0 = $0 " threshold " best[$2 ">" $3] }
     { print }' promised campus.txt > tuned.txt
"$PROGRAM" simulate tuned.txt --time 200ms > simulated
awk '$1 ~ />/ { print $1, $2, $3 }' simulated | diff promised -
