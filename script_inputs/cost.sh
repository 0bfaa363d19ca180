# The scripts in test/ source this to read Stet's cost report, which is the same on any machine.

# `measure FILE CALL` runs a call that returns a number, from a file in this folder. It sets `result`,
# `work` and `peak_bytes`, or ends the script if the call didn't finish.
measure() {
  report=$(stet eval "script_inputs/$1" --cost --json "$2") || { echo "$report"; exit 1; }
  case $report in
    *'"ending":"finished"'*) ;;
    *) echo "$2 didn't finish"; exit 1 ;;
  esac

  result=$(number_after '"results":\["')
  work=$(number_after '"work":')
  peak_bytes=$(number_after '"peak_bytes":')
}

# With `set -e`, a number that's missing ends the script.
number_after() {
  printf '%s\n' "$report" | sed -n "s/.*$1\([0-9][0-9]*\).*/\1/p" | grep .
}
