#!/bin/sh
# The largest byte object works to its last byte, and joining one more to it is refused.
set -e
mkdir -p tmp
stet build script_inputs/largest.stet -o tmp/test-largest > /dev/null
tmp/test-largest > tmp/test-largest.out
diff - tmp/test-largest.out <<'END'
a byte object's size has to be from 0 to 2^32 - 1
the offset or range isn't inside the byte object
4294967295 bytes in 613566758 words
[0, 7, 0, 0, 0, 0, 0, 0, 248, 63] 1.5
equal less
END
