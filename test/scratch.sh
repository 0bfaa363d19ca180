#!/bin/sh
# Many references to a few objects take at most a tenth more memory to collect than nils do, as Stet
# counts it.
set -e
. script_inputs/cost.sh

# Compares the last call's peak with `nil_bytes`.
expect_little_more() {
  if [ "$peak_bytes" -gt $((nil_bytes * 11 / 10)) ]; then
    echo "$1: $peak_bytes bytes, and $nil_bytes with nils"
    exit 1
  fi
}

measure scratch.stet "collect_table(1_000_000, 0)"; nil_bytes=$peak_bytes
for objects in 1 1000; do
  measure scratch.stet "collect_table(1_000_000, $objects)"
  [ "$result" -eq $((1000001 + objects)) ] || { echo "the heap has $result words"; exit 1; }
  expect_little_more "a table of $objects objects"
done

for holder in old_table frame_table list globals frames; do
  measure scratch.stet "collect_held(:$holder, 500_000, true)"; nil_bytes=$peak_bytes
  measure scratch.stet "collect_held(:$holder, 500_000, false)"
  expect_little_more $holder
done
