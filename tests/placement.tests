import nursery { Counts, Memory, Options, Site }

// Makes `count` calls that each allocate an object. One call in `period` returns it.
fn make_calls(edit memory: Memory, site: Site, count: Int, period: Int) {
  for call in 1..=count {
    memory.enter(1, [])
    memory.allocate(0, site, 1)
    if call % period == 0 { memory.leave_with(0, 0) } else { memory.leave() }
  }
}

const no_escapes = Int.max_value()

test "a site whose objects keep escaping goes straight to the heap, and others don't" {
  var memory = Memory(1)
  (escaping, quiet) = (memory.new_site(), memory.new_site())
  make_calls(edit memory, escaping, 31, period: 1)
  expect not memory.is_pretenured(escaping)
  make_calls(edit memory, escaping, 1, period: 1)

  memory.allocate(0, escaping, 1)
  expect memory.location(0) == :heap
  memory.allocate(0, quiet, 1)
  expect memory.location(0) == :frame(0)
}

test "a site that always escapes is evicted from once in 33 allocations" {
  var memory = Memory(1)
  site = memory.new_site()
  make_calls(edit memory, site, 10_560, period: 1)
  expect memory.counts(site) == Counts { in_frame: 320, evicted: 320, in_heap: 10_240 }
}

test "a site stays in frames if no more than every other object escapes" {
  var memory = Memory(1)
  site = memory.new_site()
  make_calls(edit memory, site, 10_000, period: each(2, 3, 100))
  expect memory.counts(site).in_heap == 0
}

test "a site follows the program from one phase to the next" {
  var memory = Memory(1)
  site = memory.new_site()
  make_calls(edit memory, site, 10_000, period: no_escapes)
  make_calls(edit memory, site, 40, period: 1)
  expect memory.is_pretenured(site)

  make_calls(edit memory, site, 10_000, period: no_escapes)
  expect not memory.is_pretenured(site) and memory.counts(site).in_heap == 1024
}

test "a burst of escapes doesn't condemn a site whose objects mostly stay" {
  var memory = Memory(2)
  site = memory.new_site()
  for _ in 0..900 { memory.construct(0, site, [0]) }
  for _ in 0..100 { memory.construct(1, site, [1]) }
  memory.store_global(memory.new_global(), 1)
  expect memory.counts(site).evicted == 100 and not memory.is_pretenured(site)
}

test "a site that returns one list in ten starts 68% of its pairs in the heap" {
  (list, nil) = (0, 1)
  var memory = Memory(2)
  site = memory.new_site()
  for call in 1..=1000 {
    memory.enter(2, [])
    for _ in 0..100 { memory.construct(list, site, [nil, list]) }
    if call % 10 == 0 { memory.leave_with(0, list) } else { memory.leave() }
  }

  expect memory.counts(site) == Counts { in_frame: 32_416, evicted: 3400, in_heap: 67_584 }
}

test "an object that starts in the heap evicts what it's built from" {
  var memory = Memory(3)
  site = memory.new_site()
  make_calls(edit memory, site, 32, period: 1)
  memory.allocate(1, memory.new_site(), 0)
  memory.construct(0, site, [1, 1])
  memory.load(2, 0, each(0, 1))
  expect memory.location(1) == :heap and memory.is_same(1, 2)
}

test "garbage that started in the heap is collected without being asked" {
  var memory = Memory(1, Options { collect_after_words: 100 })
  site = memory.new_site()
  make_calls(edit memory, site, 1000, period: 1)
  expect memory.heap_words() <= 104
}

test "pretenuring can be turned off" {
  var memory = Memory(1, Options { pretenure: false })
  site = memory.new_site()
  make_calls(edit memory, site, 100, period: 1)
  expect memory.counts(site) == Counts { in_frame: 100, evicted: 100, in_heap: 0 }
}

test "an object starts in the heap only if its frame has no room for it" {
  var memory = Memory(1, Options { frame_words: 10 })
  site = memory.new_site()
  memory.allocate(0, site, 9)
  expect memory.location(0) == :heap
  memory.allocate(0, site, 8)
  expect memory.location(0) == :frame(0)
  memory.allocate(0, site, 0)
  expect memory.location(0) == :heap

  memory.enter(1, [])
  memory.allocate(0, site, 0)
  expect memory.location(0) == :frame(1)
}

test "a callee evicts its argument by wrapping it once more than its frame has room for" {
  var memory = Memory(2)
  site = memory.new_site()
  memory.allocate(0, site, 0)
  memory.enter(2, [0])
  for _ in 0..32_767 { memory.construct(1, site, [0]) }
  expect memory.location(0) == :frame(0)

  memory.construct(1, site, [0])
  expect memory.location(1) == :heap and memory.location(0) == :heap
}

test "a loop that never returns runs in bounded memory" {
  var memory = Memory(1, Options { frame_words: 100, collect_after_words: 100 })
  site = memory.new_site()
  for _ in 0..10_000 { memory.allocate(0, site, 2) }
  expect memory.stack_words() == 100 and memory.heap_words() <= 103
}
