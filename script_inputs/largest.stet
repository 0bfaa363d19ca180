// Works at the far end of the largest byte object, for test/largest.sh. It takes 5 GB.

import nursery { Memory }

fn main() {
  (largest, small) = (0, 1)
  size = (1 << 32) - 1
  var memory = Memory(2)
  site = memory.new_site()
  memory.allocate_bytes(largest, site, size)
  memory.set_float(largest, size - 8, 1.5)
  memory.construct_bytes(small, site, [7])
  memory.copy_bytes(largest, size - 9, small, 0, 1)
  memory.join_bytes(small, site, largest, small) catch fault { Console.print("{fault}") }
  memory.set_byte(largest, size, 1) catch fault { Console.print("{fault}") }

  memory.collect()
  memory.slice_bytes(small, site, largest, size - 10, 10)
  Console.print("{memory.byte_count(largest)} bytes in {memory.heap_words()} words")
  Console.print("{memory.bytes(small).map(byte => Int(byte))} {memory.float(largest, size - 8)}")
  Console.print("{memory.compare_bytes(largest, largest)} {memory.compare_bytes(largest, small)}")
}
