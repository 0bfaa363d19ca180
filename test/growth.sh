#!/bin/sh
# Evicting, returning and recycling don't slow down as the stack, the roots or the heap grow, nor
# tail calls as their arguments do, and a call on bytes takes time only for those it involves: a
# load of four times the size does at most five times the work, as Stet counts it.
set -e
. script_inputs/cost.sh

for load in deep_escapes live_list many_globals many_locals many_frames byte_accesses long_strings \
  tail_table tail_list; do
  measure growth.stet "run(:$load, 100000)"; small=$work
  measure growth.stet "run(:$load, 400000)"; large=$work
  if [ "$large" -le $((2 * small)) ] || [ "$large" -gt $((5 * small)) ]; then
    echo "$load: $small units, and $large at four times the size"
    exit 1
  fi
done

# Nor does a large table slow down a loop whose functions have more and more locals.
measure growth.stet "rising_locals(10)"; small=$work
measure growth.stet "rising_locals(58000)"; large=$work
if [ "$large" -gt $((3 * small)) ]; then
  echo "rising_locals: $small units with 10 fields, and $large with 58,000"
  exit 1
fi
