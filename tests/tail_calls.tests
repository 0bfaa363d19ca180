import nursery { Counts, Memory, Options }

test "a tail call's arguments may come in any order, and its callee returns to the caller" {
  var memory = Memory(2)
  memory.enter(3, [])
  for local, number in [10, 20, 30] { memory.set_number(local, number) }
  memory.enter_tail(5, [2, 0, 0, 1])
  for local, number in [30, 10, 10, 20] { expect memory.number(local) == number }
  expect memory.kind(4) == :nil and memory.depth() == 1 and memory.stack_words() == 7

  memory.leave_with(1, 0)
  expect memory.number(1) == 30 and memory.depth() == 0 and memory.stack_words() == 2
}

test "a tail call frees the frame's objects" {
  var memory = Memory(2)
  site = memory.new_site()
  memory.enter(3, [])
  for _ in 0..1000 { memory.allocate(0, site, 2) }
  expect memory.stack_words() == 3005

  memory.set_number(1, 7)
  memory.enter_tail(2, [1])
  expect memory.number(0) == 7 and memory.kind(1) == :nil
  expect memory.stack_words() == 4 and memory.heap_words() == 0
  expect memory.counts(site) == Counts { in_frame: 1000 }

  memory.enter_tail(0, [])
  expect memory.depth() == 1 and memory.stack_words() == 2
}

test "a tail call leaves an older frame's object where it is" {
  var memory = Memory(2)
  site = memory.new_site()
  memory.allocate(0, site, 1)
  memory.enter(1, [0])
  memory.enter_tail(3, [0, 0])
  expect memory.is_same(0, 1) and memory.location(0) == :frame(0)

  memory.construct_bytes(2, site, "hi")
  memory.store(0, 0, 2)
  memory.leave()
  memory.collect()
  memory.load(1, 0, 0)
  expect memory.location(0) == :frame(0) and memory.bytes(1) == "hi" and memory.heap_words() == 2
}

test "the locals of a function that made a tail call keep nothing alive" {
  var memory = Memory(2)
  global = memory.new_global()
  memory.enter(2, [])
  memory.allocate(0, memory.new_site(), 2)
  memory.store_global(global, 0)
  memory.store_global(global, 1)
  memory.collect()
  expect memory.heap_words() == 3

  memory.enter_tail(each(0..4), [])
  memory.collect()
  expect memory.heap_words() == 0
}

test "the outermost frame may make a tail call" {
  var memory = Memory(2)
  memory.set_number(0, 1)
  memory.set_number(1, 2)
  memory.enter_tail(2, [1, 0])
  expect memory.number(0) == 2 and memory.number(1) == 1
  expect memory.depth() == 0 and memory.stack_words() == 2
}

test "what the arguments reach in the frame goes to the callee's, and the rest is freed" {
  var memory = Memory(2)
  site = memory.new_site()
  memory.allocate(0, site, 0)
  (older, ring, text) = (0, 1, 2)
  memory.enter(3, [0])
  for _ in 0..100 { memory.allocate(ring, site, 2) }
  memory.construct_bytes(text, site, "hi")
  memory.construct(ring, site, [older, ring, text])
  memory.store(ring, 1, ring)

  local_count = each(3, 4, 5000)
  memory.enter_tail(local_count, [ring, text, ring])
  expect memory.stack_words() == 3 + local_count + 4 + 2 and memory.heap_words() == 0
  expect memory.location(0) == :frame(1) and memory.location(1) == :frame(1)
  expect memory.is_same(0, 2) and memory.bytes(1) == "hi"
  for field in 1..3 {
    memory.load(2, 0, field)
    expect memory.is_same(2, field - 1)
  }

  memory.load(2, 0, 0)
  expect memory.location(2) == :frame(0) and memory.counts(site) == Counts { in_frame: 103 }

  memory.leave_with(1, 1)
  expect memory.location(1) == :heap and memory.bytes(1) == "hi" and memory.stack_words() == 3
}

test "an argument outlives the forwarding address that it went through" {
  var memory = Memory(3, Options { repair_words: 0 })
  (site, global) = (memory.new_site(), memory.new_global())
  memory.allocate(0, site, 1)
  memory.construct(1, site, [0])
  memory.store_global(global, 0)

  memory.enter_tail(3, [1, 0])
  expect memory.stack_words() == 5 and memory.heap_words() == 2
  memory.load(0, 0, 0)
  memory.load_global(2, global)
  expect memory.is_same(0, 2) and memory.is_same(1, 2)
}

// The running frame has a table of 1,000 words in local 0, which a tail call has just moved.
fn passing_a_table(local_count: Size, options: Options = Options {}) -> Memory {
  var memory = Memory(2, options)
  memory.enter(1, [])
  memory.allocate(0, memory.new_site(), 999)
  memory.enter_tail(local_count, [0])
  memory
}

test "a large object stays in place until the garbage has paid for moving it" {
  var memory = passing_a_table(2)
  site = memory.new_site()
  for turn in 1..=1000 {
    memory.allocate(1, site, 2)
    memory.enter_tail(2, [0])
    expect memory.stack_words() == 1004 + 3 * (turn % 250)
  }
}

test "a large object that's dropped is freed in the end, though nothing more is allocated" {
  var memory = passing_a_table(2)
  memory.allocate(1, memory.new_site(), 16)
  memory.enter_tail(1, [1])
  expect memory.stack_words() == 1021
  for _ in 0..1000 { memory.enter_tail(1, [0]) }
  expect memory.stack_words() == 20
}

test "locals shrink and grow below objects that stay, and push them up when they don't fit" {
  var memory = passing_a_table(4)
  site = memory.new_site()
  memory.construct(3, site, [0])
  for local_count in [1, 4, 2, 3] {
    memory.enter_tail(local_count, [0])
    for local in 1..local_count { expect memory.kind(local) == :nil }
    expect memory.stack_words() == 1008
  }

  memory.enter_tail(5, [0])
  expect memory.stack_words() == 1007 and memory.field_count(0) == 999
}

test "a second push leaves spare words, which last while the locals vary" {
  var memory = passing_a_table(2)
  site = memory.new_site()
  for (local_count, frame_words) in [(3, 1003), (4, 1019), (19, 1019), (20, 1035), (2, 1035)] {
    memory.enter_tail(local_count, [0])
    for local in 1..local_count { expect memory.kind(local) == :nil }
    expect memory.stack_words() == 2 + frame_words
  }

  var sizes_after_moves = List<Int>()
  for _ in 0..800 {
    memory.allocate(1, site, 2)
    before = memory.stack_words()
    memory.enter_tail(2, [0])
    if memory.stack_words() != before { sizes_after_moves.push(memory.stack_words()) }
  }

  expect sizes_after_moves == [1019, 1004, 1004]
}

test "garbage that stays in the frame keeps nothing alive" {
  var memory = passing_a_table(3)
  (site, global) = (memory.new_site(), memory.new_global())
  memory.allocate(2, site, 2)
  memory.store_global(global, 2)
  memory.store_global(global, 1)
  memory.construct(1, site, [2])
  memory.enter_tail(1, [0])
  memory.collect()
  expect memory.stack_words() == 1010 and memory.heap_words() == 0
}

test "the whole frame is freed once its objects aren't passed, or have been evicted" {
  var memory = passing_a_table(2, Options { repair_words: 0 })
  passed = each(0, 1)
  if passed == 0 { memory.store_global(memory.new_global(), 0) }
  memory.enter_tail(1, [passed])
  expect memory.stack_words() == 3
}

test "garbage beside a table that takes most of the frame doesn't fill it" {
  var memory = passing_a_table(2, Options { frame_words: 1150 })
  site = memory.new_site()
  for _ in 0..2000 {
    memory.construct(1, site, [0, 0])
    memory.enter_tail(2, [0])
  }

  expect memory.counts(site) == Counts { in_frame: 2000 } and memory.location(0) == :frame(1)
}

test "a loop that builds a list runs in a bounded stack, since the list outgrows the frame" {
  var memory = Memory(2, Options { frame_words: 500, pretenure: each(false, true) })
  site = memory.new_site()
  memory.enter(2, [])
  for number in 0..5000 {
    memory.set_number(1, number)
    memory.construct(0, site, [1, 0])
    expect memory.stack_words() <= 2 + 500
    memory.enter_tail(2, [0])
  }

  for number in reverse 0..5000 {
    memory.load(1, 0, 0)
    expect memory.number(1) == number
    memory.load(0, 0, 1)
  }
}

type Passed = pair | fifteen_fields | ring_of_two

test "a recursion keeps no dead buffer if each depth goes on with at most 16 words" {
  (passed, words) = each((Passed.pair, 10_002), (:fifteen_fields, 36_002), (:ring_of_two, 16_002))
  var memory = Memory(2)
  site = memory.new_site()
  for _ in 0..2000 {
    memory.enter(2, [])
    memory.allocate(0, site, 30_000)
    memory.enter_tail(2, [0])
    memory.allocate(0, site, if passed is :fifteen_fields { 15 } else { 2 })
    if passed is :ring_of_two {
      memory.construct(1, site, [0, 1])
      memory.store(0, 0, 1)
      memory.enter_tail(2, [0, 1])
    } else {
      memory.enter_tail(2, [0])
    }
  }

  expect memory.depth() == 2000 and memory.stack_words() == words and memory.heap_words() == 0
}

// A callee has made a table, and passed it in a tail call as the running function's local 0.
fn after_passing(field_count: Size, local_count: Size = 2) -> Memory {
  var memory = Memory(2)
  memory.enter(2, [])
  memory.allocate(0, memory.new_site(), field_count)
  memory.enter_tail(local_count, [0])
  memory
}

// The earlier function, which was passed 30,000 fields, either returns or makes a tail call.
fn after_a_large_argument(has_returned: Bool) -> Memory {
  var memory = after_passing(30_000)
  if has_returned {
    memory.leave()
    memory.enter(2, [])
  } else {
    memory.enter_tail(2, [])
  }

  memory
}

test "a call that has returned doesn't get a later one's argument evicted" {
  var memory = after_a_large_argument(has_returned: true)
  site = memory.new_site()
  for _ in 0..15_000 { memory.allocate(0, site, 2) }
  memory.enter_tail(2, [0])
  expect memory.stack_words() == 7

  for _ in 0..7000 { memory.construct(1, site, [0, 0]) }
  expect memory.counts(site) == Counts { in_frame: 22_000 } and memory.location(0) == :frame(1)
}

test "a frame that was handed nothing keeps no garbage, whatever was there before" {
  var memory = after_a_large_argument(has_returned: each(true, false))
  site = memory.new_site()
  for _ in 0..15_000 { memory.allocate(0, site, 2) }
  memory.allocate(0, site, 20)
  memory.enter_tail(2, [0])
  expect memory.stack_words() == 25
}

test "a byte object of 16 words frees the frame, and one of 17 doesn't" {
  (size, words) = each((105, 20), (106, 30_022))
  var memory = after_passing(30_000)
  memory.allocate_bytes(0, memory.new_site(), size)
  memory.enter_tail(2, [0])
  expect memory.stack_words() == words
}

test "a younger frame's tail call doesn't end an older frame's wait" {
  var memory = after_passing(999)
  site = memory.new_site()
  expect memory.stack_words() == 1004

  memory.allocate(1, site, 2)
  memory.enter(2, [])
  memory.allocate(0, site, 100)
  memory.enter_tail(2, [0])
  memory.leave()
  memory.enter_tail(2, [0])
  expect memory.stack_words() == 1007
}

test "a callee's locals may take the frame past its limit, and evict nothing" {
  var memory = after_passing(65_533, local_count: 10)
  expect memory.stack_words() == 65_546 and memory.location(0) == :frame(1)

  memory.allocate(1, memory.new_site(), 0)
  expect memory.location(1) == :heap
}

test "an earlier function's garbage can crowd out a later one's objects" {
  var memory = after_passing(30_000)
  memory.allocate(1, memory.new_site(), 15_000)
  memory.enter_tail(2, [0])
  expect memory.stack_words() == 45_006

  site = memory.new_site()
  for _ in 0..8000 { memory.construct(1, site, [0, 0]) }
  expect memory.counts(site) == Counts { in_frame: 6844, in_heap: 1156 }
  expect memory.location(0) == :heap
}

test "a frame keeps no garbage once all that it was handed has been evicted" {
  var memory = passing_a_table(2)
  memory.store_global(memory.new_global(), 0)
  if each(false, true) { memory.collect() }
  memory.allocate(0, memory.new_site(), 20)
  memory.enter_tail(2, [0])
  expect memory.stack_words() == 25
}

test "garbage from earlier turns doesn't get a loop's table evicted" {
  set_time_limit(120s)
  var memory = Memory(2)
  site = memory.new_site()
  memory.enter(2, [])
  memory.allocate(0, memory.new_site(), each(54_000, 58_000))
  for _ in 0..1000 {
    for _ in 0..2000 { memory.construct(1, site, [0, 0]) }
    memory.enter_tail(2, [0])
  }

  expect memory.counts(site) == Counts { in_frame: 2_000_000 } and memory.location(0) == :frame(1)
}

// test/growth.sh compares this loop's work with a small table's.
test "a table goes round 250 functions that each have one more local" {
  set_time_limit(120s)
  var memory = Memory(2), peak = 0
  site = memory.new_site()
  memory.enter(2, [])
  memory.allocate(0, site, 58_000)
  memory.set_number(1, 7)
  memory.store(0, 57_999, 1)
  for turn in 0..1_000_000 {
    memory.allocate(1, site, 2)
    peak = max(peak, memory.stack_words())
    memory.enter_tail(2 + turn % 250, [0])
    peak = max(peak, memory.stack_words())
  }

  memory.load(1, 0, 57_999)
  expect memory.location(0) == :frame(1) and memory.number(1) == 7
  expect memory.counts(site) == Counts { in_frame: 1_000_001 } and peak <= 70_000
}

test "a recursion that goes on with 17 words keeps each depth's buffer, as the README says" {
  var memory = Memory(2)
  site = memory.new_site()
  for _ in 0..20 {
    memory.enter(2, [])
    memory.allocate(0, site, 30_000)
    memory.enter_tail(2, [0])
    memory.allocate(0, site, 16)
    memory.enter_tail(2, [0])
  }

  expect memory.stack_words() == 2 + 20 * 30_020
}
