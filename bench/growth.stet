// The loads whose work test/growth.sh counts. Each builds something of a given size, and then makes
// that many calls which mustn't each look at all of it.

import nursery { Memory, Options }

pub type Load = deep_escapes | live_list | many_globals | many_locals | many_frames

pub fn run(load: Load, size: Size) -> Size {
  // With no collections, what's left to look at the heap and its roots is the recycling.
  var memory = Memory(2, Options { collect_after_words: 1 << 56 })
  site = memory.new_site()
  match load {
    :deep_escapes => return deep_escapes(size)
    :live_list => for _ in 0..size { memory.construct(0, site, [0]) }
    :many_globals => for _ in 0..size { _ = memory.new_global() }
    :many_locals => memory.enter(2 + size, [])
    :many_frames => for _ in 0..size { memory.enter(2, []) }
  }

  for _ in 0..size { memory.allocate(1, site, 3) }
  memory.heap_words()
}

// Each frame has an object, and the youngest stores them in the outermost frame one at a time.
fn deep_escapes(depth: Size) -> Size {
  (box, list, item) = (0, 1, 2)
  var memory = Memory(3)
  site = memory.new_site()
  memory.allocate(box, site, 1)
  for _ in 0..depth {
    memory.enter(3, [box, list])
    memory.allocate(item, site, 0)
    memory.construct(list, site, [item, list])
  }

  for _ in 0..depth {
    memory.load(item, list, 0)
    memory.store(box, 0, item)
    memory.load(list, list, 1)
  }

  for _ in 0..depth { memory.leave() }
  memory.heap_words()
}
