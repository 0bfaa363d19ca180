import nursery { Counts, Memory, Options }

test "a byte object has a kind, a size and a tag, and no fields" {
  var memory = Memory(3)
  site = memory.new_site(tag: 7)
  memory.allocate(1, site, 1)
  memory.allocate_bytes(0, site, 5)
  if each(false, true) { memory.store_global(memory.new_global(), 0) }

  expect memory.kind(0) == :bytes and memory.kind(1) == :object and memory.kind(2) == :nil
  expect memory.byte_count(0) == 5 and memory.tag(0) == 7 and memory.field_count(0) == 0
  expect memory.load(2, 0, 0) fails :no_such_field(0)
  expect memory.store(0, 0, 1) fails :no_such_field(0)
  expect memory.number(0) fails :not_a_number
  expect memory.byte_count(each(1, 2)) fails :not_bytes
}

test "a byte object takes a word for its header, and one for each seven bytes" {
  (size, words) = each((0, 1), (1, 2), (7, 2), (8, 3), (80, 13))
  var memory = Memory(1)
  memory.allocate_bytes(0, memory.new_site(), size)
  expect memory.stack_words() == 1 + words
  memory.store_global(memory.new_global(), 0)
  memory.collect()
  expect memory.heap_words() == words and memory.byte_count(0) == size
}

test "a byte object starts in the heap once its frame has no room for it" {
  var memory = Memory(1, Options { frame_words: 4 })
  size = each(14, 15)
  memory.allocate_bytes(0, memory.new_site(), size)
  expect memory.location(0) == if size == 14 { :frame(0) } else { :heap }
}

test "a site whose byte objects keep escaping is pretenured, for both sorts" {
  var memory = Memory(1)
  site = memory.new_site()
  for _ in 0..33 {
    memory.enter(1, [])
    memory.allocate_bytes(0, site, 8)
    memory.leave_with(0, 0)
  }

  memory.allocate(0, site, 1)
  expect memory.counts(site) == Counts { in_frame: 32, evicted: 32, in_heap: 2 }
}

test "a bad size changes nothing" {
  var memory = Memory(1)
  site = memory.new_site()
  memory.set_number(0, 7)
  size = each(-1, 1 << 32, Int.min_value(), Int.max_value())
  expect memory.allocate_bytes(0, site, size) fails :bad_size
  expect memory.number(0) == 7 and memory.counts(site) == Counts {}
}

test "an object reads as it was made, and a write changes just its byte" (made: List<u8>) {
  var memory = Memory(1), expected = copy made
  memory.construct_bytes(0, memory.new_site(), made)
  if each(false, true) { memory.store_global(memory.new_global(), 0) }
  for offset, byte in made {
    expect memory.bytes(0) == expected and memory.byte(0, offset) == byte
    memory.set_byte(0, offset, ~byte)
    expected[offset] = ~byte
  }

  expect memory.bytes(0) == expected
}

test "a new object is all zeros, whatever its words last held" {
  var memory = Memory(1)
  site = memory.new_site()
  memory.enter(1, [])
  memory.construct_bytes(0, site, List.filled(50, u8(255)))
  memory.leave()
  memory.allocate_bytes(0, site, 50)
  expect memory.bytes(0) == List.filled(50, u8(0))
}

test "an evicted byte object is written through an alias" {
  var memory = Memory(3, Options { repair_words: each(128, 0) })
  memory.allocate(0, memory.new_site(), 1)
  memory.enter(3, [0])
  site = memory.new_site(tag: 9)
  memory.allocate_bytes(1, site, 3)
  memory.assign(2, 1)
  memory.store(0, 0, 1)
  expect memory.location(1) == :heap and memory.location(2) == :heap and memory.is_same(1, 2)
  expect memory.kind(2) == :bytes

  memory.set_byte(2, 2, 255)
  memory.leave()
  memory.collect()
  memory.load(1, 0, 0)
  expect memory.location(0) == :frame(0) and memory.bytes(1) == [0, 0, 255] and memory.tag(1) == 9
  expect memory.counts(site) == Counts { in_frame: 1, evicted: 1, in_heap: 0 }
}

test "a byte outside the object is out of range" {
  var memory = Memory(1)
  memory.construct_bytes(0, memory.new_site(), "hello")
  offset = each(5, 6, -1, Int.min_value(), Int.max_value())
  expect memory.byte(0, offset) fails :out_of_range
  expect memory.set_byte(0, offset, 1) fails :out_of_range
  expect memory.bytes(0) == "hello".bytes
}

test "bytes that look like references keep nothing alive, and are never changed" {
  var bytes = List<u8>()
  for number in -1000..=1000 { bytes.put_le64(u64.wrap(number)) }
  for number in 0..=1000 { bytes.put_le64(u64((1 << 62) + number)) }

  var memory = Memory(1)
  (site, global) = (memory.new_site(), memory.new_global())
  memory.construct_bytes(0, site, bytes)
  memory.enter(2, [0])
  for _ in 0..1000 {
    memory.allocate(1, site, 1)
    memory.store_global(global, 1)
  }

  memory.store_global(global, 0)
  memory.leave()
  memory.collect()
  expect memory.byte_count(0) == 24_016 and memory.bytes(0) == bytes
  expect memory.heap_words() == 3432
}

test "strings that are joined and sliced in a call vanish with it" {
  var memory = Memory(1)
  site = memory.new_site()
  memory.enter(3, [])
  memory.construct_bytes(0, site, "hello, ")
  memory.construct_bytes(1, site, "world")
  memory.join_bytes(0, site, 0, 1)
  expect memory.bytes(0) == "hello, world".bytes and memory.location(0) == :frame(1)
  memory.slice_bytes(2, site, 0, 7, 5)
  expect memory.compare_bytes(2, 1) == :equal and not memory.is_same(2, 1)
  memory.leave()
  expect memory.heap_words() == 0 and memory.stack_words() == 1
}

test "a slice or a join shares nothing with its source, even if it has the same bytes" {
  var memory = Memory(3)
  site = memory.new_site()
  memory.construct_bytes(0, site, "abc")
  memory.allocate_bytes(1, site, 0)
  match each(0..3) {
    0 => memory.slice_bytes(2, site, 0, 0, 3)
    1 => memory.join_bytes(2, site, 0, 1)
    else => memory.join_bytes(2, site, 1, 0)
  }

  memory.set_byte(2, 0, 'x')
  expect memory.bytes(0) == "abc".bytes and memory.bytes(2) == "xbc".bytes
}

test "an object is joined to itself in its own local, while collections move it" {
  var memory = Memory(1, Options { frame_words: 0, collect_after_words: 0 })
  site = memory.new_site()
  memory.construct_bytes(0, site, "abc")
  for _ in 0..10 { memory.join_bytes(0, site, 0, 0) }
  expect memory.bytes(0) == "abc".repeat(1024).bytes and memory.collection_count() > 0
}

test "overlapping ranges are copied as if the source were read first" {
  (offset, start, expected) = each((2, 0, "ababcdefgh"), (0, 2, "cdefghijij"))
  var memory = Memory(1)
  memory.construct_bytes(0, memory.new_site(), "abcdefghij")
  memory.copy_bytes(0, offset, 0, start, 8)
  expect memory.bytes(0) == expected.bytes
}

test "copying bytes into an older object or a heap object isn't an escape" {
  var memory = Memory(1)
  site = memory.new_site()
  memory.construct_bytes(0, site, "abcdefghij")
  if each(false, true) { memory.store_global(memory.new_global(), 0) }
  memory.enter(2, [0])
  memory.construct_bytes(1, site, "xyz")
  memory.copy_bytes(0, 6, 1, 0, 3)
  expect memory.bytes(0) == "abcdefxyzj".bytes and memory.location(1) == :frame(1)
}

test "an empty range at the very end is fine" {
  var memory = Memory(2)
  site = memory.new_site()
  memory.construct_bytes(0, site, "hello")
  memory.slice_bytes(1, site, 0, 5, 0)
  memory.copy_bytes(0, 5, 1, 0, 0)
  expect memory.byte_count(1) == 0 and memory.bytes(0) == "hello".bytes
}

test "a range outside its object is out of range, and changes nothing" {
  var memory = Memory(2)
  site = memory.new_site()
  memory.construct_bytes(0, site, "hello")
  memory.construct_bytes(1, site, "abcd")
  (most, least) = (Int.max_value(), Int.min_value())
  (start, count) =
    each((6, 0), (1, most), (most, most), (most, 1), (-1, 1), (1, -1), (least, least), (0, 1 << 32))
  expect memory.slice_bytes(1, site, 0, start, count) fails :out_of_range
  expect memory.copy_bytes(1, 0, 0, start, count) fails :out_of_range
  expect memory.copy_bytes(0, start, 1, 0, count) fails :out_of_range
  expect memory.copy_bytes(1, 0, 0, 0, 5) fails :out_of_range
  expect memory.bytes(0) == "hello".bytes and memory.bytes(1) == "abcd".bytes
  expect memory.counts(site) == Counts { in_frame: 2 }
}

test "a value that isn't a byte object is refused before any range is" {
  var memory = Memory(4)
  site = memory.new_site()
  memory.construct_bytes(0, site, "hello")
  memory.set_number(2, 7)
  memory.allocate(3, site, 1)
  (wrong, offset) = (each(1..4), each(0, -1))
  expect memory.bytes(wrong) fails :not_bytes
  expect memory.byte(wrong, offset) fails :not_bytes
  expect memory.set_byte(wrong, offset, 1) fails :not_bytes
  expect memory.float(wrong, offset) fails :not_bytes
  expect memory.set_float(wrong, offset, 1.5) fails :not_bytes
  expect memory.slice_bytes(0, site, wrong, offset, offset) fails :not_bytes
  (a, b) = each((0, wrong), (wrong, 0))
  expect memory.join_bytes(0, site, a, b) fails :not_bytes
  expect memory.compare_bytes(a, b) fails :not_bytes
  expect memory.copy_bytes(a, offset, b, offset, offset) fails :not_bytes
  expect memory.bytes(0) == "hello".bytes and memory.counts(site) == Counts { in_frame: 2 }
}

test "a float is eight bytes at any offset, lowest first" {
  var memory = Memory(1)
  memory.allocate_bytes(0, memory.new_site(), 11)
  memory.set_float(0, 3, 1.5)
  offset = each(4, -1, Int.min_value(), Int.max_value())
  expect memory.float(0, offset) fails :out_of_range
  expect memory.set_float(0, offset, 2.5) fails :out_of_range
  expect memory.bytes(0) == [0, 0, 0, 0, 0, 0, 0, 0, 0, 248, 63] and memory.float(0, 3) == 1.5
}

test "unusual floats read back bit for bit, and a NaN as a NaN" {
  var memory = Memory(1)
  memory.allocate_bytes(0, memory.new_site(), 15)
  (offset, float) = (each(0..8), each(-0.0, F64.infinity(), -F64.infinity(), 5e-324))
  memory.set_float(0, offset, float)
  expect memory.float(0, offset).bits() == float.bits()
  memory.set_float(0, offset, 0.0 / 0.0)
  expect memory.float(0, offset).is_nan()
}

test "copying a NaN's bytes keeps its sign and its payload" {
  var memory = Memory(2)
  site = memory.new_site()
  memory.construct_bytes(0, site, [1, 0, 0, 0, 0, 0, 248, 255])
  memory.allocate_bytes(1, site, 11)
  memory.copy_bytes(1, 3, 0, 0, 8)
  expect memory.float(1, 3).is_nan()
  expect memory.bytes(1) == [0, 0, 0, 1, 0, 0, 0, 0, 0, 248, 255]
}

test "bytes compare from 0 to 255, and a prefix comes first" {
  rising: List<List<u8>> = [
    [],
    ['a'],
    ['a', 0],
    concat(["abcdefgh"]),
    concat(["abcdefgi"]),
    ['b'],
    [128],
  ]
  (a, b) = (each(0..7), each(0..7))
  var memory = Memory(2)
  site = memory.new_site()
  memory.construct_bytes(0, site, rising[a])
  memory.construct_bytes(1, site, rising[b])
  expect memory.compare_bytes(0, 1)
    == if a < b { :less } else if a == b { :equal } else { :greater }
  expect not memory.is_same(0, 1)
}

test "the first byte that differs decides, however the others were written" {
  var memory = Memory(2)
  site = memory.new_site()
  memory.allocate_bytes(0, site, 30)
  memory.construct_bytes(1, site, List.filled(30, u8(0)))
  expect memory.compare_bytes(0, 1) == :equal
  offset = each(0..29)
  memory.set_byte(0, offset, 1)
  memory.set_byte(1, offset + 1, 255)
  expect memory.compare_bytes(0, 1) == :greater and memory.compare_bytes(1, 0) == :less
}

test "200,000 lines take 13 words each, and a million bytes don't fit in a frame" {
  set_time_limit(120s)
  var memory = Memory(2)
  site = memory.new_site()
  memory.allocate(0, site, 200_000)
  for number in 0..200_000 {
    memory.construct_bytes(1, site, line(number))
    memory.store(0, number, 1)
  }

  memory.collect()
  expect memory.heap_words() == 200_001 + 200_000 * 13
  for number in 0..200_000 {
    memory.load(1, 0, number)
    expect memory.bytes(1) == line(number).bytes
  }

  memory.allocate_bytes(1, memory.new_site(), 1_000_000)
  expect memory.location(1) == :heap
}

fn line(number: Int) -> Text { "{number.zero_pad(7)} ".repeat(10) }
