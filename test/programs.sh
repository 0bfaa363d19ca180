#!/bin/sh
# Runs the five programs at full size, optimized. Their answers and measurements must not change.
set -e
mkdir -p tmp
stet build bench/programs.stet -o tmp/test-programs > /dev/null
tmp/test-programs > tmp/test-programs.out
diff - tmp/test-programs.out <<'END'
recursion: 24157817, Counts { in_frame: 78176337, evicted: 0, in_heap: 0 }
  0 heap words, 0 collections
trees: 21518575, Counts { in_frame: 652096, evicted: 652096, in_heap: 20866479 }
  3692274 heap words, 25 collections
table: 39065925675985, Counts { in_frame: 10000000, evicted: 1250000, in_heap: 0 }
  2813209 heap words, 9 collections
lists: 10000000, Counts { in_frame: 303040, evicted: 303040, in_heap: 9696960 }
  600000 heap words, 50 collections
temporaries: 199999990000000, Counts { in_frame: 10922, evicted: 0, in_heap: 19989078 }
  2679 heap words, 915 collections
END
