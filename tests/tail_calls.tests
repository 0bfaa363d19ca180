import nursery { Counts, Memory, Options }
import sim
import tasks

test "a tail call's arguments may come in any order, and its callee returns to the caller" {
  var memory = Memory(2)
  memory.enter(3, [])
  for local, number in [10, 20, 30] { memory.set_number(local, number) }
  memory.enter_tail(5, [2, 0, 0, 1])
  for local, number in [30, 10, 10, 20] { expect memory.number(local) == number }
  expect memory.kind(4) == :nil and memory.depth() == 1 and memory.stack_words() == 7

  memory.leave_with(1, 0)
  expect memory.number(1) == 30 and memory.depth() == 0 and memory.stack_words() == 2
}

test "a tail call frees the frame's objects" {
  var memory = Memory(2)
  site = memory.new_site()
  memory.enter(3, [])
  for _ in 0..1000 { memory.allocate(0, site, 2) }
  expect memory.stack_words() == 3005

  memory.set_number(1, 7)
  memory.enter_tail(2, [1])
  expect memory.number(0) == 7 and memory.kind(1) == :nil
  expect memory.stack_words() == 4 and memory.heap_words() == 0
  expect memory.counts(site) == Counts { in_frame: 1000 }

  memory.enter_tail(0, [])
  expect memory.depth() == 1 and memory.stack_words() == 2
}

test "a tail call leaves an older frame's object where it is" {
  var memory = Memory(2)
  site = memory.new_site()
  memory.allocate(0, site, 1)
  memory.enter(1, [0])
  memory.enter_tail(3, [0, 0])
  expect memory.is_same(0, 1) and memory.location(0) == :frame(0)

  memory.construct_bytes(2, site, "hi")
  memory.store(0, 0, 2)
  memory.leave()
  memory.collect()
  memory.load(1, 0, 0)
  expect memory.location(0) == :frame(0) and memory.bytes(1) == "hi" and memory.heap_words() == 2
}

test "the locals of a function that made a tail call keep nothing alive" {
  var memory = Memory(2)
  global = memory.new_global()
  memory.enter(2, [])
  memory.allocate(0, memory.new_site(), 2)
  memory.store_global(global, 0)
  memory.store_global(global, 1)
  memory.collect()
  expect memory.heap_words() == 3

  memory.enter_tail(each(0..4), [])
  memory.collect()
  expect memory.heap_words() == 0
}

fn swapped_in_the_outermost_frame() -> Memory {
  var memory = Memory(2)
  memory.set_number(0, 1)
  memory.set_number(1, 2)
  memory.enter_tail(2, [1, 0])
  memory
}

test "the outermost frame may make a tail call" {
  memory = swapped_in_the_outermost_frame()
  expect memory.number(0) == 2 and memory.number(1) == 1
  expect memory.depth() == 0 and memory.stack_words() == 2
}

test "the outermost frame's callee can't return, or pass what it doesn't have" {
  sim.allow_panics(1)
  mistake = each(0..3)
  expect tasks.isolated(() => {
    var memory = swapped_in_the_outermost_frame()
    match mistake {
      0 => memory.leave()
      1 => memory.enter_tail(3, [2])
      else => memory.enter_tail(memory.depth() + 1, [0, 1])
    }
  }) fails tasks.StopReport { .. }
}

test "what the arguments reach in the frame goes to the callee's, and the rest is freed" {
  var memory = Memory(2)
  site = memory.new_site()
  memory.allocate(0, site, 0)
  (older, ring, text) = (0, 1, 2)
  memory.enter(3, [0])
  for _ in 0..100 { memory.allocate(ring, site, 2) }
  memory.construct_bytes(text, site, "hi")
  memory.construct(ring, site, [older, ring, text])
  memory.store(ring, 1, ring)

  local_count = each(3, 4, 5000)
  memory.enter_tail(local_count, [ring, text, ring])
  expect memory.stack_words() == 3 + local_count + 4 + 2 and memory.heap_words() == 0
  expect memory.location(0) == :frame(1) and memory.location(1) == :frame(1)
  expect memory.is_same(0, 2) and memory.bytes(1) == "hi"
  for field in 1..3 {
    memory.load(2, 0, field)
    expect memory.is_same(2, field - 1)
  }

  memory.load(2, 0, 0)
  expect memory.location(2) == :frame(0) and memory.counts(site) == Counts { in_frame: 103 }

  memory.leave_with(1, 1)
  expect memory.location(1) == :heap and memory.bytes(1) == "hi" and memory.stack_words() == 3
}

test "an argument outlives the forwarding address that it went through" {
  var memory = Memory(3, Options { repair_words: 0 })
  (site, global) = (memory.new_site(), memory.new_global())
  memory.allocate(0, site, 1)
  memory.construct(1, site, [0])
  memory.store_global(global, 0)

  memory.enter_tail(3, [1, 0])
  expect memory.stack_words() == 5 and memory.heap_words() == 2
  memory.load(0, 0, 0)
  memory.load_global(2, global)
  expect memory.is_same(0, 2) and memory.is_same(1, 2)
}
