import nursery { Memory }

test "an object that's passed down, wrapped and handed back stays in its frame" {
  var memory = Memory(1)
  site = memory.new_site()
  memory.allocate(0, site, 0)
  for _ in 0..100 {
    memory.enter(2, [0])
    memory.construct(1, site, [0, 1])
    memory.store(1, 1, 0)
  }

  for _ in 0..100 { memory.leave_with(0, 0) }
  expect memory.location(0) == :frame(0) and memory.heap_words() == 0
}

test "a callee can link two of its caller's objects, in either direction" {
  var memory = Memory(2)
  site = memory.new_site()
  memory.allocate(0, site, 1)
  memory.allocate(1, site, 1)
  memory.enter(2, [0, 1])
  memory.store(0, 0, 1)
  memory.store(1, 0, 0)
  expect memory.heap_words() == 0
}

test "a result is evicted with what it reaches, and nothing else" {
  var memory = Memory(3)
  site = memory.new_site()
  memory.allocate(0, site, 0)
  memory.construct(1, site, [0])
  memory.enter(2, [0])
  memory.construct(0, site, [0, 0])
  memory.construct(1, site, [0])
  memory.leave_with(2, 0)
  expect memory.location(2) == :heap and memory.location(0) == :heap
  expect memory.location(1) == :frame(0) and memory.counts(site).evicted == 2
}

test "a store between two waiting frames evicts the younger object" {
  var memory = Memory(0)
  site = memory.new_site()
  memory.enter(1, [])
  memory.allocate(0, site, 1)
  memory.enter(2, [0])
  memory.allocate(1, site, 0)
  memory.enter(2, [0, 1])
  expect memory.location(1) == :frame(2)
  memory.store(0, 0, 1)
  expect memory.location(0) == :frame(1) and memory.location(1) == :heap
}

test "a store isn't lost when its target is evicted along with the value" {
  var memory = Memory(2)
  site = memory.new_site()
  memory.allocate(0, site, 1)
  memory.enter(2, [0])
  memory.construct(1, site, [0])
  memory.store(0, 0, 1)
  memory.leave()

  memory.load(1, 0, 0)
  expect not memory.is_same(0, 1)
  memory.load(1, 1, 0)
  expect memory.is_same(0, 1) and memory.location(0) == :heap
}

test "an evicted object is the same through a local, a field and a global" {
  var memory = Memory(4)
  site = memory.new_site()
  global = memory.new_global()
  memory.allocate(0, site, 1)
  memory.construct(1, site, [0])
  memory.store_global(global, 0)
  memory.set_number(3, 99)
  memory.store(0, 0, 3)

  if each(false, true) { memory.load(2, 1, 0) } else { memory.load_global(2, global) }
  expect memory.is_same(0, 2) and memory.location(2) == :heap
  memory.load(2, 2, 0)
  expect memory.number(2) == 99
}

test "the value that a store overwrites isn't evicted along with the target" {
  var memory = Memory(2)
  site = memory.new_site()
  memory.allocate(1, site, 0)
  memory.construct(0, site, [1])
  memory.enter(2, [0])
  memory.construct(1, site, [0])
  memory.store(0, 0, 1)
  memory.leave()
  expect memory.location(0) == :heap and memory.location(1) == :frame(0)
}
