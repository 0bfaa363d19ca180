// Objects that hold bytes, such as strings and boxed floats. None of these calls evicts anything.

part of nursery

// Making

// Allocates a byte object of `size` zeros.
pub fn Memory.allocate_bytes(edit self, into: Local, site: Site, size: Int) fails Fault {
  claim terminates
  claim if 0 <= size < 1 << 32 {
    succeeds and @has_new_bytes(old self, into, site, repeated_byte(0, size))
  } else {
    fails :bad_size and identical(self, old self)
  }

  count = ByteCount.of(size) else fail :bad_size

  // A nil reads as seven zero bytes, so only the header has to differ from an ordinary object's.
  @allocate(into, site, word.words_for(count))
  reference = @local(into)
  header = Word.bytes_header(site.index, count)
  if reference.is_in_stack() {
    @stack.words[reference.stack_address()] = header
  } else {
    @heap.words[reference.heap_address()] = header
  }

  @has_made_bytes = true
  @shadow = proof_only(@shadow.with_model(@shadow.model.with_bytes(into, repeated_byte(0, size))))
}

// Allocates a byte object with a copy of `bytes`.
pub fn Memory.construct_bytes(edit self, into: Local, site: Site, bytes: [u8]) fails Fault {
  claim terminates
  claim if bytes.size < 1 << 32 {
    succeeds and @has_new_bytes(old self, into, site, bytes)
  } else {
    fails :bad_size and identical(self, old self)
  }

  @allocate_bytes(into, site, bytes.size)
  @write(into, 0, bytes)
}

// A local has a new byte object, which was placed as any other of as many words would be.
spec fn Memory.has_new_bytes(self, before: Memory, into: Local, site: Site, bytes: [u8]) -> Bool {
  0 <= into < before.model().locals().size
    and @model() == before.model().with_new_bytes(into, site.index, bytes)
    and @has_placed(before, site, bytes.size.ceil_div(7))
}

// Reading

pub fn Memory.byte_count(self, object: Local) -> Size fails Fault {
  claim if @model().bytes(object) is some(bytes) {
    succeeds and result == bytes.size
  } else {
    fails :not_bytes
  }

  @bytes_in(object).size
}

// Returns a copy of all of an object's bytes.
pub fn Memory.bytes(self, object: Local) -> List<u8> fails Fault {
  claim terminates
  claim if @model().bytes(object) is some(bytes) {
    succeeds and result == bytes
  } else {
    fails :not_bytes
  }

  var bytes = List.filled(@byte_count(object), u8(0))
  @read(object, 0, edit bytes)
  bytes
}

pub fn Memory.byte(self, object: Local, offset: Int) -> u8 fails Fault {
  claim terminates
  claim if range_fault(@model(), object, offset, 1) is some(fault) {
    fails fault
  } else {
    succeeds and [result] == @model().range(object, offset, 1)
  }

  var bytes = [u8(0)]
  @read(object, offset, edit bytes)
  bytes[0]
}

// Writing

pub fn Memory.set_byte(edit self, object: Local, offset: Int, byte: u8) fails Fault {
  spec before = (old self).model()

  claim terminates
  claim if range_fault(before, object, offset, 1) is some(fault) {
    fails fault and identical(self, old self)
  } else {
    succeeds and @model() == before.with_range(object, offset, [byte])
  }

  @write(object, offset, [byte])
}

// Helpers

// Why a range of the object in a local can't be read or written, if it can't.
spec fn range_fault(model: Model, object: Local, start: Int, count: Int) -> Fault? {
  bytes = model.bytes(object) else return :not_bytes
  if start < 0 or count < 0 or start + count > bytes.size { :out_of_range } else { none }
}

// Fills `bytes` with an object's bytes from `start` on.
inline fn Memory.read(self, object: Local, start: Int, edit bytes: [u8]) fails Fault {
  claim terminates
  claim if range_fault(@model(), object, start, bytes.size) is some(fault) {
    fails fault
  } else {
    succeeds and bytes == @model().range(object, start, bytes.size)
  }

  source = @bytes_in(object)
  source.check_range(start, bytes.size)
  packing.read(@body(source), start, edit bytes)
}

// Overwrites an object's bytes from `start` on. No reference changes, so the collector needn't
// know.
inline fn Memory.write(edit self, object: Local, start: Int, bytes: [u8]) fails Fault {
  spec before = (old self).model()

  claim terminates
  claim if range_fault(before, object, start, bytes.size) is some(fault) {
    fails fault and identical(self, old self)
  } else {
    succeeds and @model() == before.with_range(object, start, bytes)
  }

  target = @bytes_in(object)
  target.check_range(start, bytes.size)
  packing.write(edit @body(target), start, bytes)
  @shadow = proof_only(@shadow.with_model(before.with_range(object, start, bytes)))
}

inline fn Memory.body(self, object: ByteObject) -> edit [Word] {
  if object.reference.is_in_stack() {
    first = object.reference.stack_address() + 1
    @stack.words[first..first + object.body_size]
  } else {
    first = object.reference.heap_address() + 1
    @heap.words[first..first + object.body_size]
  }
}

// Where a byte object is now. It's stale after any call that can evict or collect.
data ByteObject { reference: Word, size: Size, body_size: Size }

// This subtracts, since the program's `start + count` may overflow.
inline fn ByteObject.check_range(self, start: Int, count: Int) fails Fault {
  if start < 0 or count < 0 or start > @size - count { fail :out_of_range }
}

inline fn Memory.bytes_in(self, local: Local) -> ByteObject fails Fault {
  reference = @stack.resolve(@local(local))
  if not reference.is_object() { fail :not_bytes }
  header = @header_at(reference)
  if not header.has_bytes() { fail :not_bytes }
  ByteObject { reference, size: header.byte_count(), body_size: header.body_size() }
}

// A `simd fn` is never inlined. That keeps `kind` small, which a program with no bytes would
// notice.
simd fn Memory.holds_bytes(self, local: Local) -> Bool {
  claim result == (@model().bytes(local) is not none)

  _ = @bytes_in(local) catch _ { return false }
  true
}
