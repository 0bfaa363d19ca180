#!/bin/sh
# Evicting, returning and recycling don't slow down as the stack, the roots or the heap grow, nor
# tail calls as their arguments do, and a call on bytes takes time only for those it involves.
set -e
. script_inputs/cost.sh

# `grows LOAD SMALL LARGE LOW HIGH`: at the large size, the load does over LOW times the work that it
# does at the small one, and at most HIGH times.
grows() {
  measure growth.stet "$1($2)"; small=$work
  measure growth.stet "$1($3)"; large=$work
  if [ "$large" -le $(($4 * small)) ] || [ "$large" -gt $(($5 * small)) ]; then
    echo "$1: $small units at a size of $2, and $large at $3"
    exit 1
  fi
}

for load in deep_escapes live_list many_globals many_locals many_frames byte_accesses long_strings \
  tail_table tail_list; do
  grows $load 100000 400000 2 5
done

grows rising_locals 10 58000 0 3
