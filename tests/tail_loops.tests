// Generated loops of tail calls, which pass objects that take up any part of a small frame.

import nursery { Memory, Options, Site }
import random

// A callee whose local 0 has a list of `words` in all, in cells of any sizes.
fn with_list(edit rng: random.Rng, frame_words: Size, local_count: Size, words: Int) -> Memory {
  var memory = Memory(2, Options { frame_words, collect_after_words: rng.below(2000) })
  var left = words
  site = memory.new_site()
  memory.enter(local_count, [])
  while left > 0 {
    size = if left < 4 or rng.below(3) == 0 { left } else { 2 + rng.below(left - 3) }
    memory.allocate(1, site, size - 1)
    memory.store(1, 0, 0)
    memory.assign(0, 1)
    left -= size
  }

  memory
}

// Makes `words` of garbage, in objects of at most `size`, and passes local 0 on.
fn turn(edit memory: Memory, site: Site, local_count: Size, words: Int, size: Int) {
  for made in 0..words by size { memory.allocate(1, site, min(size, words - made) - 1) }
  memory.enter_tail(local_count, [0])
}

// Any number from `low` to `high`, but often one of those two.
fn between(edit rng: random.Rng, low: Int, high: Int) -> Int {
  match rng.below(5) {
    0 => low
    1 => high
    else => low + rng.below(high - low + 1)
  }
}

test "a steady loop within eight ninths of its frame starts nothing in the heap" (seed: u64) {
  var rng = random.new(seed)
  for _ in 0..10 {
    (frame_words, local_count) = (between(edit rng, 90, 900), between(edit rng, 2, 20))
    passed = between(edit rng, 17, frame_words * 8 / 9 - local_count)
    made = between(edit rng, 1, frame_words - local_count - passed)
    size = between(edit rng, 1, made)

    var memory = with_list(edit rng, frame_words, local_count, passed)
    site = memory.new_site()
    for _ in 0..3 + frame_words / made { turn(edit memory, site, local_count, made, size) }
    expect memory.heap_words() == 0 and memory.location(0) == :frame(1)
  }
}

// The earlier functions have other locals, make other amounts, and may drop what they were passed.
test "what earlier functions left in the frame crowds out only a loop's first turn" (seed: u64) {
  var rng = random.new(seed)
  for _ in 0..10 {
    (frame_words, local_count) = (900, between(edit rng, 2, 20))
    passed = between(edit rng, 17, 780)
    var memory = with_list(edit rng, frame_words, 2, passed)
    (earlier, site) = (memory.new_site(), memory.new_site())
    memory.allocate(1, earlier, between(edit rng, 0, 780 - passed))
    memory.enter_tail(2, [0, 1])
    for _ in 0..rng.below(20) {
      turn(edit memory, earlier, between(edit rng, 2, 20), rng.below(20), 3)
    }

    made = between(edit rng, 1, frame_words - local_count - passed)
    size = between(edit rng, 1, made)
    memory.enter_tail(local_count, [0])
    turn(edit memory, site, local_count, made, size)
    in_heap = memory.counts(site).in_heap
    for _ in 0..3 + frame_words / made { turn(edit memory, site, local_count, made, size) }
    expect memory.counts(site).in_heap == in_heap
  }
}

type Variation = rising | falling | doubling | scattered

// A move frees the turn's garbage, so it shows as a change in the stack's size.
test "however the locals vary, a loop moves only so many words for each that it adds" (seed: u64) {
  var rng = random.new(seed)
  (passed, variation) = (between(edit rng, 17, 8998), Variation.all[rng.below(4)])
  (functions, step) = (between(edit rng, 2, 250), between(edit rng, 1, 3))
  (repeats, made) = (between(edit rng, 1, 3), between(edit rng, 0, 9))
  var memory = with_list(edit rng, 9000, 2, passed), local_count = 2, moved = 0, added = 0
  site = memory.new_site()
  for count in 0..1000 {
    function = count / repeats % functions
    next = 2 + match variation {
      :rising => function * step
      :falling => (functions - function) * step
      :doubling => 1 << (function % 10)
      :scattered => rng.below(function + 1)
    }

    memory.allocate(1, site, made)
    before = memory.stack_words()
    memory.enter_tail(next, [0])
    if memory.stack_words() != before { moved += passed }
    added += 1 + made + max(next - local_count, 0)
    local_count = next
    expect memory.stack_words() <= 2 + 1000 + 9000 * 33 / 32
  }

  expect moved <= 3 * passed + 64 * added and memory.location(0) == :frame(1)
}
