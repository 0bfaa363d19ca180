import nursery { Memory }

test "an object has its site's tag, and the fields that it was given" {
  var memory = Memory(2)
  pair = memory.new_site(tag: 7)
  memory.set_number(0, 42)
  memory.construct(0, pair, [1, 0])
  if each(false, true) { memory.store_global(memory.new_global(), 0) }

  expect memory.kind(0) == :object and memory.tag(0) == 7 and memory.field_count(0) == 2
  memory.load(1, 0, 1)
  expect memory.number(1) == 42
  memory.load(1, 0, 0)
  expect memory.kind(1) == :nil
}

test "a store that's refused evicts nothing" {
  var memory = Memory(1)
  site = memory.new_site()
  memory.allocate(0, site, 1)
  memory.enter(3, [0])
  memory.allocate(1, site, 0)

  field = each(-1, 1, Int.max_value(), Int.min_value())
  expect memory.store(0, field, 1) fails :no_such_field(_)
  expect memory.load(2, 0, field) fails :no_such_field(_)
  expect memory.store(2, 0, 1) fails :not_an_object
  expect memory.location(1) == :frame(1)
}

test "a frame's objects vanish when it returns" {
  var memory = Memory(1)
  site = memory.new_site()
  memory.enter(1, [])
  for _ in 0..1000 { memory.construct(0, site, [0]) }
  expect memory.stack_words() == 2002
  memory.leave()
  expect memory.stack_words() == 1 and memory.heap_words() == 0
}
