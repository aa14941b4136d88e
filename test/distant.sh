#!/bin/sh
# Checks that the built program, $PROGRAM, tells Ann and Bob 60, whatever is 100 km away.
set -eu

tests=$(dirname "$0")

# Takes a scenario to put them beside, and any options.
check() {
  elsewhere=$1
  shift
  { printf 'radio ap 0 100000\nradio ann -30 100000\nradio bob 30 100000\n'
    printf 'link %s ap rate 12 sizes 60,1500\n' ann bob
    cat "$elsewhere"
  } > site.txt
  for scope in "" --per-radio; do
    "$PROGRAM" recommend site.txt $scope "$@" > report
    advice=$(awk '$1 ~ /^(ann|bob)/ { printf "%s ", $2 }' report)
    [ "$advice" = "60 60 " ] || { echo "beside $elsewhere $scope $*: $advice"; exit 1; }
  done
}

# Two buildings that reach each other faintly, so that luck in them outweighs the pair's gain.
{ awk -v side=3 -f "$tests/campus.awk"
  awk -v side=3 -f "$tests/campus.awk" | awk '/^wall/ { $2 += 200; $4 += 200 }
    /^radio/ { $2 = "e" $2; $3 += 200 } /^link/ { $2 = "e" $2; $3 = "e" $3 } 1'
} > buildings.txt
check buildings.txt --seed 16

# So many idle links that the pair's gain is rounded out of a whole plan's score.
awk -v n=200 -v gap=3 -v options="load 0.000001" -f "$tests/mesh.awk" > mesh.txt
check mesh.txt
