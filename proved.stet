// The harm that must never happen, in the words of the public calls alone. The calls' own claims
// speak of model.stet, so these would catch a mistake there. Each holds for any Memory whose
// running frame has at least three locals.

import ./model { Value }
import ./nursery { Global, Memory, Number, Site }

// What's stored through one alias is seen through another, though the object escapes and moves.
pub fn aliases_survive_an_escape(
  take memory: Memory,
  global: Global,
  field: Int,
  number: Number,
) -> Bool {
  claim if succeeds { result }

  spec object = memory.model().local(0)
  memory.assign(1, 0)
  prove memory.model().local(0) == object and memory.model().local(1) == object
  memory.store_global(global, 0)
  prove memory.model().local(0) == object and memory.model().local(1) == object
  memory.set_number(2, number)
  prove memory.model().local(0) == object and memory.model().local(1) == object
  prove memory.model().local(2) == :number(number)
  spec globals = memory.model().globals
  memory.store(0, field, 2)
  prove memory.model().local(1) == object and memory.model().field(1, field) == Value.number(number)
  prove memory.model().globals == globals
  memory.collect()
  memory.load(2, 1, field)
  prove memory.model().local(1) == object and memory.model().local(2) == :number(number)
  prove memory.model().globals == globals
  memory.load_global(0, global)
  prove memory.model().local(1) == object and memory.model().local(2) == :number(number)
  prove memory.model().local(0) == object
  (memory.number(2) catch _ { return false }) == number and memory.is_same(0, 1)
}

// An object outlives the frame that made it, even if only a field of an older object holds it.
pub fn a_stored_object_outlives_its_frame(take memory: Memory, site: Site, number: Number) -> Bool {
  claim succeeds and result

  spec box = memory.model().objects.size
  memory.allocate(0, site, 1)
  prove holds(memory, 0, box, :nil) and memory.model().objects.size == box + 1
  spec frames = memory.model().frames
  memory.enter(2, [0])
  prove holds(memory, 0, box, :nil) and memory.model().without_frame().frames == frames
  memory.set_number(1, number)
  prove holds(memory, 0, box, :nil) and memory.model().without_frame().frames == frames
  prove memory.model().local(1) == :number(number) and memory.model().objects.size == box + 1
  memory.construct(1, site, [1])
  prove holds(memory, 0, box, :nil) and memory.model().without_frame().frames == frames
  prove holds(memory, 1, box + 1, :number(number))
  memory.store(0, 0, 1)
  prove holds(memory, 0, box, :object(box + 1)) and memory.model().without_frame().frames == frames
  prove holds(memory, 1, box + 1, :number(number))
  spec objects = memory.model().objects
  memory.leave()
  memory.collect()
  prove holds(memory, 0, box, :object(box + 1)) and memory.model().objects == objects
  memory.load(1, 0, 0)
  prove holds(memory, 1, box + 1, :number(number))
  memory.load(1, 1, 0)
  prove memory.model().local(1) == :number(number)
  memory.number(1) == number
}

// An object outlives the function that made it and passed it to a tail call, and so do its aliases
// and its contents. The callee then returns to a caller whose locals are as it left them.
pub fn an_argument_outlives_a_tail_call(take memory: Memory, site: Site, number: Number) -> Bool {
  claim succeeds and result

  spec id = memory.model().objects.size
  memory.set_number(0, number)
  spec frames = memory.model().frames
  prove memory.model().local(0) == :number(number) and memory.model().objects.size == id
  memory.enter(2, [0])
  prove memory.model().local(0) == :number(number) and memory.model().objects.size == id
  prove memory.model().without_frame().frames == frames
  memory.construct(1, site, [0])
  prove holds(memory, 1, id, :number(number)) and memory.model().without_frame().frames == frames
  memory.enter_tail(3, [1, 1])
  prove holds(memory, 0, id, :number(number)) and holds(memory, 1, id, :number(number))
  prove memory.model().without_frame().frames == frames
  is_same = memory.is_same(0, 1)
  memory.load(2, 0, 0)
  prove memory.model().local(2) == :number(number)
    and memory.model().without_frame().frames == frames
  memory.leave_with(1, 2)
  prove memory.model().local(0) == :number(number) and memory.model().local(1) == :number(number)
  is_same and memory.number(0) == number and memory.number(1) == number
}

// The local holds this object, whose first field holds the value.
spec fn holds(memory: Memory, local: Int, id: Int, value: Value) -> Bool {
  memory.model().local(local) == :object(id) and memory.model().field(local, 0) == value
}

// Whatever their pattern, bytes come through an escape and a collection. A write is then seen
// through every alias, and changes no other byte, nor an object that was copied from them.
pub fn bytes_survive_an_escape(
  take memory: Memory,
  site: Site,
  global: Global,
  bytes: [u8],
  offset: Int,
  byte: u8,
) -> (List<u8>, List<u8>) {
  claim succeeds == (0 <= offset < bytes.size < 1 << 32)
  claim if succeeds {
    result.0 == bytes.with_item_at(offset, byte) and result.1 == bytes
  }

  spec id = memory.model().objects.size
  memory.construct_bytes(0, site, bytes)
  prove has_bytes(memory, 0, id, bytes) and memory.model().objects.size == id + 1
  memory.slice_bytes(1, site, 0, 0, bytes.size)
  prove has_bytes(memory, 0, id, bytes) and has_bytes(memory, 1, id + 1, bytes)
  memory.store_global(global, 0)
  prove has_bytes(memory, 0, id, bytes) and has_bytes(memory, 1, id + 1, bytes)
  memory.collect()
  memory.load_global(2, global)
  prove has_bytes(memory, 0, id, bytes) and has_bytes(memory, 1, id + 1, bytes)
  prove has_bytes(memory, 2, id, bytes)
  memory.set_byte(2, offset, byte)
  prove has_bytes(memory, 0, id, bytes.with_item_at(offset, byte))
    and has_bytes(memory, 1, id + 1, bytes)
  (memory.bytes(0), memory.bytes(1))
}

// The local holds this object, which has these bytes.
spec fn has_bytes(memory: Memory, local: Int, id: Int, bytes: [u8]) -> Bool {
  memory.model().local(local) == :object(id)
    and memory.model().bytes(local) is some(held)
    and held == bytes
}
