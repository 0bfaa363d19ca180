// The loads whose work test/growth.sh counts. Each builds something of a given size, and then makes
// calls which mustn't each look at all of it.

import nursery { Memory, Options, Site }

// Recycling

// With no collections, what's left to look at the heap and its roots is the recycling.
fn without_collections() -> Memory { Memory(2, Options { collect_after_words: 1 << 56 }) }

fn make_garbage(edit memory: Memory, site: Site, count: Size) -> Size {
  for _ in 0..count { memory.allocate(1, site, 3) }
  memory.heap_words()
}

pub fn live_list(size: Size) -> Size {
  var memory = without_collections()
  site = memory.new_site()
  for _ in 0..size { memory.construct(0, site, [0]) }
  make_garbage(edit memory, site, size)
}

pub fn many_globals(size: Size) -> Size {
  var memory = without_collections()
  site = memory.new_site()
  for _ in 0..size { _ = memory.new_global() }
  make_garbage(edit memory, site, size)
}

pub fn many_locals(size: Size) -> Size {
  var memory = without_collections()
  site = memory.new_site()
  memory.enter(2 + size, [])
  make_garbage(edit memory, site, size)
}

pub fn many_frames(size: Size) -> Size {
  var memory = without_collections()
  site = memory.new_site()
  for _ in 0..size { memory.enter(2, []) }
  make_garbage(edit memory, site, size)
}

// Evictions

// Each frame has an object, and the youngest stores them in the outermost frame one at a time.
pub fn deep_escapes(depth: Size) -> Size {
  (box, list, item) = (0, 1, 2)
  var memory = Memory(3)
  site = memory.new_site()
  memory.allocate(box, site, 1)
  for _ in 0..depth {
    memory.enter(3, [box, list])
    memory.allocate(item, site, 0)
    memory.construct(list, site, [item, list])
  }

  for _ in 0..depth {
    memory.load(item, list, 0)
    memory.store(box, 0, item)
    memory.load(list, list, 1)
  }

  for _ in 0..depth { memory.leave() }
  memory.heap_words()
}

// Bytes

// Each call involves a few bytes of a large object.
pub fn byte_accesses(size: Size) -> Size {
  (large, small) = (0, 1)
  var memory = Memory(2)
  site = memory.new_site()
  memory.allocate_bytes(large, site, size + 8)
  for offset in 0..size by 5 {
    memory.set_byte(large, offset, memory.byte(large, offset + 1))
    memory.set_float(large, offset, memory.float(large, offset))
    memory.slice_bytes(small, site, large, offset, 3)
    memory.copy_bytes(large, offset + 1, small, 0, 3)
    _ = memory.compare_bytes(large, small)
  }

  memory.heap_words()
}

// Each call involves all of a large object, and is made once. The objects are in the heap at any
// size, since moving there from the frame costs more for each byte.
pub fn long_strings(size: Size) -> Size {
  var memory = Memory(2, Options { frame_words: 0, collect_after_words: 0 })
  site = memory.new_site()
  memory.construct_bytes(0, site, List.filled(size, u8(1)))
  memory.join_bytes(0, site, 0, 0)
  memory.copy_bytes(0, 1, 0, 0, size)
  memory.slice_bytes(1, site, 0, 1, size)
  _ = memory.compare_bytes(0, 1)
  memory.bytes(1).size
}

// Tail calls

// Each tail call passes a table that's in its frame, to callees with different numbers of locals.
pub fn tail_table(size: Size) -> Size {
  var memory = Memory(2, Options { frame_words: 2 * size })
  site = memory.new_site()
  memory.allocate(0, site, size)
  for turn in 0..size {
    memory.allocate(1, site, 2)
    memory.enter_tail(2 + turn % 3, [0, 1])
  }

  memory.stack_words()
}

// Each tail call passes a longer list, all of which stays in the frame.
pub fn tail_list(size: Size) -> Size {
  var memory = Memory(1, Options { frame_words: 1 << 56 })
  site = memory.new_site()
  for _ in 0..size {
    memory.construct(0, site, [0])
    memory.enter_tail(1, [0])
  }

  memory.stack_words()
}

// Passes a table round 250 functions, each with one more local than the last. The number of
// turns is fixed, so the work should hardly grow with the table.
pub fn rising_locals(size: Size) -> Size {
  var memory = Memory(2)
  site = memory.new_site()
  memory.enter(2, [])
  memory.allocate(0, site, size)
  for turn in 0..50_000 {
    memory.allocate(1, site, 2)
    memory.enter_tail(2 + turn % 250, [0])
  }

  memory.stack_words()
}
