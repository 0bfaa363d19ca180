// The collections whose peak memory test/scratch.sh compares.

import nursery { Memory }

// Collects a table whose fields go round `object_count` empty objects. With no objects, they're
// nil.
pub fn collect_table(size: Size, object_count: Size) -> Size {
  (table, item) = (0, 1)
  var memory = Memory(2)
  site = memory.new_site()
  memory.allocate(table, site, size)
  for first in 0..object_count {
    memory.allocate(item, site, 0)
    for field in first..size by object_count { memory.store(table, field, item) }
  }

  memory.collect()
  memory.heap_words()
}
