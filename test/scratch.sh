#!/bin/sh
# Many references to a few objects take at most a tenth more memory to collect than nils do, as Stet
# counts it.
set -e

run() {
  stet eval script_inputs/scratch.stet --cost --json "$1" |
    sed -n 's/.*"results":\["\([0-9]*\)"\].*"ending":"finished".*"peak_bytes":\([0-9]*\).*/\1 \2/p' |
    grep . || { echo "$1 didn't finish" >&2; exit 1; }
}

# Each argument is what a run printed: the heap's words, and the peak in bytes.
compare() {
  if [ "${3#* }" -gt $((${2#* } * 11 / 10)) ]; then
    echo "$1: ${3#* } bytes, and ${2#* } with nils"
    exit 1
  fi
}

nils=$(run "collect_table(1_000_000, 0)")
for objects in 1 1000; do
  few=$(run "collect_table(1_000_000, $objects)")
  [ "${few% *}" -eq $((1000001 + objects)) ] || { echo "the heap has ${few% *} words"; exit 1; }
  compare "a table of $objects objects" "$nils" "$few"
done

for holder in old_table frame_table list globals frames; do
  nils=$(run "collect_held(:$holder, 500_000, true)")
  few=$(run "collect_held(:$holder, 500_000, false)")
  compare $holder "$nils" "$few"
done
