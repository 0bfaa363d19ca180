#!/bin/sh
# Ten million turns of tail calls run in a bounded stack, whatever they pass. Nothing is evicted but
# the list, which outgrows its frame.
set -e
mkdir -p tmp
stet build bench/tail_calls.stet -o tmp/test-tail-calls > /dev/null
tmp/test-tail-calls numbers pairs table list > tmp/test-tail-calls.out
diff - tmp/test-tail-calls.out <<'END'
numbers: 50000005000000, Peaks { depth: 1, stack_words: 8 }
  Counts { in_frame: 10000000, evicted: 0, in_heap: 0 }, Counts { in_frame: 0, evicted: 0, in_heap: 0 }
pairs: 50000005000000, Peaks { depth: 1, stack_words: 11 }
  Counts { in_frame: 10000000, evicted: 0, in_heap: 0 }, Counts { in_frame: 0, evicted: 0, in_heap: 0 }
table: 50000005000000, Peaks { depth: 1, stack_words: 17513 }
  Counts { in_frame: 10000000, evicted: 0, in_heap: 0 }, Counts { in_frame: 1, evicted: 0, in_heap: 0 }
list: 50000005000000, Peaks { depth: 1, stack_words: 65538 }
  Counts { in_frame: 9999985, evicted: 0, in_heap: 15 }, Counts { in_frame: 312825, evicted: 312825, in_heap: 9687175 }
END
