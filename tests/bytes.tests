import nursery { Counts, Memory, Options }

test "a byte object has a kind, a size and a tag, and no fields" {
  var memory = Memory(3)
  site = memory.new_site(tag: 7)
  memory.allocate(1, site, 1)
  memory.allocate_bytes(0, site, 5)
  if each(false, true) { memory.store_global(memory.new_global(), 0) }

  expect memory.kind(0) == :bytes and memory.kind(1) == :object and memory.kind(2) == :nil
  expect memory.byte_count(0) == 5 and memory.tag(0) == 7 and memory.field_count(0) == 0
  expect memory.load(2, 0, 0) fails :no_such_field(0)
  expect memory.store(0, 0, 1) fails :no_such_field(0)
  expect memory.number(0) fails :not_a_number
  expect memory.byte_count(each(1, 2)) fails :not_bytes
}

test "a byte object takes a word for its header, and one for each seven bytes" {
  (size, words) = each((0, 1), (1, 2), (7, 2), (8, 3), (80, 13))
  var memory = Memory(1)
  memory.allocate_bytes(0, memory.new_site(), size)
  expect memory.stack_words() == 1 + words
  memory.store_global(memory.new_global(), 0)
  memory.collect()
  expect memory.heap_words() == words and memory.byte_count(0) == size
}

test "a byte object starts in the heap once its frame has no room for it" {
  var memory = Memory(1, Options { frame_words: 4 })
  size = each(14, 15)
  memory.allocate_bytes(0, memory.new_site(), size)
  expect memory.location(0) == if size == 14 { :frame(0) } else { :heap }
}

test "a site whose byte objects keep escaping is pretenured, for both sorts" {
  var memory = Memory(1)
  site = memory.new_site()
  for _ in 0..33 {
    memory.enter(1, [])
    memory.allocate_bytes(0, site, 8)
    memory.leave_with(0, 0)
  }

  memory.allocate(0, site, 1)
  expect memory.counts(site) == Counts { in_frame: 32, evicted: 32, in_heap: 2 }
}

test "a bad size changes nothing" {
  var memory = Memory(1)
  site = memory.new_site()
  memory.set_number(0, 7)
  size = each(-1, 1 << 32, Int.min_value(), Int.max_value())
  expect memory.allocate_bytes(0, site, size) fails :bad_size
  expect memory.number(0) == 7 and memory.counts(site) == Counts {}
}
