#!/bin/sh
# Checks that `recommend` in the built program, $PROGRAM, costs about what simulating its plans does,
# on meshes of 39,800 links. It goes by processor time, so a slow or busy machine will do.
set -eu

mesh() { awk -v n=200 -v gap="$1" -v options="$2" -f "$(dirname "$0")/mesh.awk"; }

# Prints the seconds of processor time that a command takes. One that runs away is stopped.
cost() {
  (ulimit -t 120; "$@" > out || true; times > spent)
  awk -F '[ms ]+' 'NR == 2 { print 60 * ($1 + $3) + $2 + $4 }' spent
}

simulate_ten_times() {
  for _ in 1 2 3 4 5 6 7 8 9 10; do "$PROGRAM" simulate "$@"; done
}

# Takes a scenario, a time and any other options. Besides its plans, `recommend` makes five runs.
check() {
  site=$1 time=$2
  shift 2
  ten_runs=$(cost simulate_ten_times "$site" --time "$time")
  advice=$(cost "$PROGRAM" recommend "$site" --time "$time" "$@")
  awk -v ten_runs="$ten_runs" -v advice="$advice" '$1 == "Tried" { plans = $2 }
    END { exit !(plans > 0 && advice <= 4 * (plans + 5) * ten_runs / 10) }' out \
    || { echo "$site $time $*: recommend took $advice s, and ten runs $ten_runs s"; exit 1; }
}

mesh 3 "rate 6 load 0.001" > hall.txt
check hall.txt 1ms --rounds 0
check hall.txt 2s
check hall.txt 2s --rounds 1 --per-radio

# Here thousands of links lose data, and they don't all have the same neighbors.
mesh 10 "rate 6 sizes 40,100 load 0.001" > field.txt
check field.txt 2s --rounds 1

# Here only two do, so every change of one threshold is tried.
{ mesh 3 "rate 6 load 0.000001"
  printf 'radio ap 0 9000\nradio ann -30 9000\nradio bob 30 9000\n'
  printf 'link %s ap rate 12 sizes 60,1500\n' ann bob
} > quiet.txt
check quiet.txt 2s
