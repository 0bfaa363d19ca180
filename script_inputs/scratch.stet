// The collections whose peak memory test/scratch.sh compares.

import nursery { Memory, Options }

// Collects a table whose fields go round `object_count` empty objects. With no objects, they're
// nil.
pub fn collect_table(size: Size, object_count: Size) -> Size {
  (table, item) = (0, 1)
  var memory = Memory(2)
  site = memory.new_site()
  memory.allocate(table, site, size)
  for first in 0..object_count {
    memory.allocate(item, site, 0)
    for field in first..size by object_count { memory.store(table, field, item) }
  }

  memory.collect()
  memory.heap_words()
}

// What else can have many references. Each cell of the list has one, and the rest of the list.
pub type Holder = old_table | frame_table | list | globals | frames

// Collects `size` references that are scattered over 1,000 objects in the heap, or as many nils.
pub fn collect_held(holder: Holder, size: Size, has_nils: Bool) -> Size {
  (held, objects, item) = (0, 1, 2)
  frame_words = if holder is :frame_table { 2 * size } else { 0 }
  var memory = Memory(3, Options { frame_words, collect_after_words: 1 << 56 })
  site = memory.new_site()
  if holder is :old_table | :frame_table { memory.allocate(held, site, size) }
  memory.allocate(objects, site, 1000)
  memory.store_global(memory.new_global(), objects)
  for at in 0..1000 {
    memory.allocate(item, site, 0)
    memory.store(objects, at, item)
  }

  for at in 0..size {
    if has_nils { memory.set_nil(item) } else { memory.load(item, objects, at * at % 997) }
    match holder {
      :old_table | :frame_table => memory.store(held, at, item)
      :list => memory.construct(held, site, [item, held])
      :globals => memory.store_global(memory.new_global(), item)
      :frames => memory.enter(3, [item, objects, item])
    }
  }

  for _ in 0..3 { memory.collect() }
  memory.heap_words()
}
