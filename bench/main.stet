// Times the package on loads that suit it and on loads that don't. Each load checks its answer.

import nursery { Memory, Options, Site }
import ./binary_trees { build_tree, count_nodes }

// Every frame here has these locals.
const object = 0
const other = 1
const scratch = 2
const local_count = 3

// Each call builds a pair. It returns the pair if `is_escaping`, and otherwise a number from it.
fn pairs(edit memory: Memory, site: Site, count: Int, is_escaping: Bool) -> Bool {
  var total = 0
  for number in 0..count {
    memory.set_number(scratch, number)
    memory.enter(local_count, [scratch])
    memory.construct(object, site, [object, object])
    if not is_escaping { memory.load(object, object, 1) }
    memory.leave_with(object, object)
    if is_escaping { memory.load(object, object, 1) }
    total += memory.number(object)
  }

  total == count * (count - 1) / 2
}

fn trees(edit memory: Memory, site: Site, count: Int, height: Int) -> Bool {
  for _ in 0..count {
    build_tree(edit memory, site, object, height)
    count_nodes(edit memory, scratch, object)
    if memory.number(scratch) != 2.pow(height + 1) - 1 { return false }
  }

  true
}

// The worst case for repairs: each frame of a deep stack has an object, and the youngest frame
// evicts them one at a time.
fn deep_escapes(edit memory: Memory, site: Site, depth: Int) -> Bool {
  global = memory.new_global()
  for _ in 0..depth {
    memory.enter(local_count, [object])
    memory.allocate(other, site, 1)
    memory.construct(object, site, [other, object])
  }

  while memory.kind(object) is :object {
    memory.load(other, object, 0)
    memory.store_global(global, other)
    memory.load(object, object, 1)
  }

  memory.counts(site).evicted == depth
}

// The worst case for skipping old data: a large, lasting tree is changed between collections.
fn changing_tree(edit memory: Memory, site: Site, count: Int) -> Bool {
  build_tree(edit memory, site, object, 18)
  memory.load(scratch, object, 0)
  for _ in 0..count {
    build_tree(edit memory, site, other, 8)
    memory.store(scratch, 0, other)
  }

  count_nodes(edit memory, scratch, other)
  memory.number(scratch) == 511
}

// Every root is a global, and each is given a new object in turn.
fn many_globals(edit memory: Memory, site: Site, count: Int) -> Bool {
  globals = List.filled_by(200_000, _ => memory.new_global())
  for number in 0..count {
    memory.set_number(scratch, number)
    memory.enter(local_count, [scratch])
    memory.allocate(other, site, 2)
    memory.store(other, 0, object)
    memory.store_global(globals[number * 7919 % globals.size], other)
    memory.leave()
  }

  memory.load_global(object, globals[0])
  memory.load(object, object, 0)
  memory.number(object) == count - globals.size
}

// The smallest job: a new Memory for one call that returns one object.
fn time_tiny_memories(count: Int) {
  start = Clock.monotonic()
  for _ in 0..count {
    var memory = Memory(local_count)
    if not pairs(edit memory, memory.new_site(), 1, true) { panic("a load got the wrong answer") }
  }

  nanoseconds = (Clock.monotonic() - start).float_seconds() * 1e9 / F64(count)
  print_row("a new Memory for each pair", [nanoseconds.to_fixed(1), "{count}", "{count}", "0"])
}

fn measure<E>(name: Str, options: Options, load: fn(edit Memory, Site) -> Bool fails E) fails E {
  var memory = Memory(local_count, options)
  site = memory.new_site()
  start = Clock.monotonic()
  if not load(edit memory, site) { panic("a load got the wrong answer") }
  elapsed = Clock.monotonic() - start

  counts = memory.counts(site)
  objects = counts.in_frame + counts.in_heap
  nanoseconds = (elapsed.float_seconds() * 1e9 / F64(objects)).to_fixed(1)
  print_row(name, [nanoseconds, "{objects}", "{counts.evicted}", "{memory.collection_count()}"])
}

fn print_row(name: Str, cells: [Text]) {
  Console.print(name.pad_end(32) + cells.map(cell => cell.pad_start(12)).join(""))
}

fn main() {
  usual = Options {}
  evicting = Options { pretenure: false }
  heap_only = Options { frame_words: 0 }
  calls = 20_000_000

  print_row("", ["ns/object", "objects", "evicted", "collections"])
  measure("temporary pairs", usual, (edit memory, site) => pairs(edit memory, site, calls, false))
  measure(
    "  all in the heap",
    heap_only,
    (edit memory, site) => pairs(edit memory, site, calls, false),
  )
  measure("returned pairs", usual, (edit memory, site) => pairs(edit memory, site, calls, true))
  measure(
    "  without pretenuring",
    evicting,
    (edit memory, site) => pairs(edit memory, site, calls, true),
  )
  measure(
    "trees of 2 million nodes",
    usual,
    (edit memory, site) => trees(edit memory, site, 10, 20),
  )
  measure(
    "escapes from a million frames",
    usual,
    (edit memory, site) => deep_escapes(edit memory, site, 1_000_000),
  )
  measure(
    "a lasting tree that changes",
    usual,
    (edit memory, site) => changing_tree(edit memory, site, 20_000),
  )
  measure(
    "200,000 globals",
    usual,
    (edit memory, site) => many_globals(edit memory, site, 4_000_000),
  )
  time_tiny_memories(1_000_000)
}
