// These tests look at the words inside a Memory. Those in tests/ see only what a user would.

import random

fn Memory.unrepaired_count(self) -> Int {
  @stack.words[..@stack.top].count(value => @stack.resolve(value) != value)
}

// One object, with an alias in its own frame and in each of ten younger ones.
fn passed_down(options: Options) -> Memory {
  var memory = Memory(1, options)
  memory.allocate(0, memory.new_site(), 1)
  for _ in 0..10 { memory.enter(1, [0]) }
  memory
}

test "an eviction repairs the object's own frame and the younger ones" {
  var memory = passed_down(Options {})
  if each(false, true) {
    memory.store_global(memory.new_global(), 0)
  } else {
    memory.enter(1, [0])
    memory.construct(0, memory.new_site(), [0])
    memory.leave_with(0, 0)
  }

  expect memory.stack.words[1].is_in_heap() and memory.unrepaired_count() == 0
}

// The stack stays within `repair_words`. The frames are small, so that some objects start in the
// heap and evict what they're built from.
test "no kind of escape leaves a reference to a forwarding address" (seed: u64) {
  var rng = random.new(seed), memory = Memory(3, Options { frame_words: 20 })
  (site, global) = (memory.new_site(), memory.new_global())
  for local in 0..3 { memory.allocate(local, site, 2) }
  for _ in 0..200 {
    (a, b, c) = (rng.below(3), rng.below(3), rng.below(3))
    match rng.below(12) {
      0..=1 if memory.depth() < 5 => memory.enter(3, [a, b, c])
      2..=3 if memory.depth() > 0 => memory.leave_with(a, b)
      4..=5 => memory.construct(a, site, [b, c])
      6..=7 => memory.store(a, rng.below(2), b)
      8 => memory.store_global(global, a)
      else => memory.allocate(a, site, 2)
    }

    expect memory.unrepaired_count() == 0
  }
}

test "an alias that's too deep to repair goes through the forwarding address" {
  var memory = passed_down(Options { repair_words: 4 })
  memory.store_global(memory.new_global(), 0)
  expect memory.unrepaired_count() == 7

  memory.store(0, 0, 0)
  for _ in 0..10 { memory.leave() }
  memory.enter(2, [0])
  memory.load(1, 0, 0)
  expect memory.is_same(0, 1) and memory.location(0) == :heap
}

test "a collection repairs the aliases that an eviction left" {
  var memory = passed_down(Options { repair_words: 0 })
  memory.store_global(memory.new_global(), 0)
  expect memory.unrepaired_count() == 11
  memory.collect()
  expect memory.unrepaired_count() == 0
}

test "new garbage is recycled between collections, and is still counted" {
  var memory = Memory(2, Options { frame_words: 0 })
  site = memory.new_site()
  memory.allocate(0, site, 9)
  memory.collect()
  for _ in 0..5000 { memory.allocate(1, site, 9) }
  expect memory.heap_words() == 50_010 and memory.collection_count() == 1
  expect memory.heap.words.size < 10_000
}

test "recycling moves bytes without changing them, and frees dead ones" {
  var memory = Memory(2, Options { frame_words: 0 })
  site = memory.new_site()
  bytes = List.filled_by(63, at => u8(at % 7))
  memory.allocate_bytes(1, site, 63)
  memory.construct_bytes(0, site, bytes)
  for _ in 0..5000 { memory.slice_bytes(1, site, 0, 0, 63) }
  expect memory.heap_words() == 50_020 and memory.collection_count() == 0
  expect memory.heap.words.size < 10_000 and memory.stack.local(0) == Word.in_heap(0)
  expect memory.bytes(0) == bytes and memory.bytes(1) == bytes
}
