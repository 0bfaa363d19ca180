#!/bin/sh
# A frame with no escapes is freed in one step: its return or its tail call does no more work with
# 20,000 dead objects than with none. Stet counts the work, so the answer is the same on any machine.
set -e
. script_inputs/cost.sh

measure returns.stet "call(0, :stay)"; empty_frame=$work
measure returns.stet "call(20000, :stay)"; full_frame=$work
[ "$full_frame" -gt $((empty_frame + 20000)) ] || { echo "the work isn't being counted"; exit 1; }

for ending in leave with_nil with_number with_older_object with_heap_object \
  tail_call tail_call_with_own_object; do
  measure returns.stet "call(0, :$ending)"; empty=$work
  measure returns.stet "call(20000, :$ending)"; full=$work
  if [ $((full - full_frame)) -gt $((empty - empty_frame)) ]; then
    echo "$ending: $((full - full_frame)) units from a full frame, $((empty - empty_frame)) from an empty one"
    exit 1
  fi
done
