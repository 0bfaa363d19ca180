// These tests look at the words inside a Memory. Those in tests/ see only what a user would.

fn Memory.unrepaired_count(self) -> Int {
  @stack.words[..@stack.top].count(value => @stack.resolve(value) != value)
}

// One object, with an alias in its own frame and in each of ten younger ones.
fn passed_down(options: Options) -> Memory {
  var memory = Memory(1, options)
  memory.allocate(0, memory.new_site(), 1)
  for _ in 0..10 { memory.enter(1, [0]) }
  memory
}

test "an eviction repairs the object's own frame and the younger ones" {
  var memory = passed_down(Options {})
  if each(false, true) {
    memory.store_global(memory.new_global(), 0)
  } else {
    memory.enter(1, [0])
    memory.construct(0, memory.new_site(), [0])
    memory.leave_with(0, 0)
  }

  expect memory.stack.words[1].is_in_heap() and memory.unrepaired_count() == 0
}

test "an alias that's too deep to repair goes through the forwarding address" {
  var memory = passed_down(Options { repair_words: 4 })
  memory.store_global(memory.new_global(), 0)
  expect memory.unrepaired_count() == 7

  memory.store(0, 0, 0)
  for _ in 0..10 { memory.leave() }
  memory.enter(2, [0])
  memory.load(1, 0, 0)
  expect memory.is_same(0, 1) and memory.location(0) == :heap
}

test "a collection repairs the aliases that an eviction left" {
  var memory = passed_down(Options { repair_words: 0 })
  memory.store_global(memory.new_global(), 0)
  expect memory.unrepaired_count() == 11
  memory.collect()
  expect memory.unrepaired_count() == 0
}

test "new garbage is recycled between collections, and is still counted" {
  var memory = Memory(2, Options { frame_words: 0 })
  site = memory.new_site()
  memory.allocate(0, site, 9)
  memory.collect()
  for _ in 0..5000 { memory.allocate(1, site, 9) }
  expect memory.heap_words() == 50_010 and memory.collection_count() == 1
  expect memory.heap.words.size < 10_000
}
