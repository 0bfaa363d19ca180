import nursery { Memory, Options }

type Escape = result | global | older_frame | heap_object

test "garbage is collected without being asked, however it escaped" {
  escape = each(Escape.all)
  var memory = Memory(3, Options { collect_after_words: 100 })
  site = memory.new_site()
  global = memory.new_global()
  memory.allocate(0, site, 1)
  memory.allocate(1, site, 1)
  memory.store_global(global, 1)

  for _ in 0..1000 {
    memory.enter(3, [0, 1])
    memory.allocate(2, memory.new_site(), 1)
    memory.store(2, 0, 2)
    match escape {
      :result => {}
      :global => memory.store_global(global, 2)
      :older_frame => memory.store(0, 0, 2)
      :heap_object => memory.store(1, 0, 2)
    }

    if escape is :result { memory.leave_with(2, 2) } else { memory.leave() }
    expect memory.heap_words() <= 104
  }

  expect memory.collection_count() == 19
}

test "a stack object keeps heap objects alive only while it's alive itself" {
  var memory = Memory(1)
  site = memory.new_site()
  memory.enter(1, [])
  memory.allocate(0, site, 9)
  memory.leave_with(0, 0)
  memory.construct(0, site, [0])
  memory.collect()
  expect memory.heap_words() == 10 and memory.location(0) == :frame(0)

  memory.set_nil(0)
  memory.collect()
  expect memory.heap_words() == 0
}

test "a list that runs through 100,000 frames is evicted and collected without recursion" {
  length = 100_000
  var memory = Memory(2)
  site = memory.new_site()
  for number in 0..length {
    memory.enter(2, [0])
    memory.set_number(1, number)
    memory.construct(0, site, [1, 0])
  }

  for _ in 0..length { memory.leave_with(0, 0) }
  memory.collect()
  expect memory.heap_words() == 3 * length

  for number in reverse 0..length {
    memory.load(1, 0, 0)
    expect memory.number(1) == number
    memory.load(0, 0, 1)
  }
}

// Local 0 gets a list of 100 cells that has lasted through enough collections to be skipped. Each
// cell has an object of one field and then the rest of the list, so the whole has 500 words.
fn with_old_list() -> Memory {
  var memory = Memory(3, Options { frame_words: 0 })
  site = memory.new_site()
  for _ in 0..100 {
    memory.allocate(1, site, 1)
    memory.construct(0, site, [1, 0])
  }

  memory.set_nil(1)
  for _ in 0..3 { memory.collect() }
  memory
}

test "an old list is freed when it's dropped, but for the part that's still held" {
  var memory = with_old_list()
  expect memory.heap_words() == 500
  memory.load(0, 0, 1)
  memory.collect()
  expect memory.heap_words() == 495
  memory.set_nil(0)
  memory.collect()
  expect memory.heap_words() == 0
}

test "an old object is freed when the reference to it is overwritten" {
  var memory = with_old_list()
  if each(false, true) { memory.set_number(1, 7) }
  memory.store(0, 0, 1)
  memory.collect()
  expect memory.heap_words() == 498
}

test "a new object is kept if only an old one refers to it" {
  var memory = with_old_list()
  site = memory.new_site(tag: 7)
  memory.allocate(2, site, 9)
  for _ in 0..each(0, 1) { memory.allocate(2, site, 9) }
  memory.load(1, 0, 0)
  memory.store(1, 0, 2)
  memory.set_nil(2)
  for _ in 0..4 {
    memory.allocate(2, memory.new_site(), 3)
    memory.set_nil(2)
    memory.collect()
    expect memory.heap_words() == 510
  }

  memory.load(2, 1, 0)
  expect memory.tag(2) == 7
}

// The store is the only change since the collection, and may be to the last word that it kept.
test "recycling keeps a new object that only an old one refers to, from any field" {
  (field_count, is_last_object) = (each(1, 2, 63, 64), each(true, false))
  field = each(0, field_count - 1)
  var memory = Memory(3, Options { frame_words: 0 })
  site = memory.new_site()
  memory.allocate(0, site, field_count)
  if not is_last_object { memory.allocate(2, site, 0) }
  memory.collect()

  memory.allocate(1, memory.new_site(tag: 7), 0)
  memory.store(0, field, 1)
  memory.set_nil(1)
  memory.allocate(2, site, 5000)
  memory.load(1, 0, field)
  expect memory.tag(1) == 7 and memory.field_count(1) == 0 and memory.collection_count() == 1
}
