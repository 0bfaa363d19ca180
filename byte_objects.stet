// Objects that hold bytes, such as strings and boxed floats. None of these calls evicts anything.

part of nursery

// Making

// Allocates a byte object of `size` zeros.
pub fn Memory.allocate_bytes(edit self, into: Local, site: Site, size: Int) fails Fault {
  claim terminates
  claim if 0 <= size < 1 << 32 {
    succeeds and @has_new_bytes(old self, into, site, repeated_byte(0, size))
  } else {
    fails :bad_size and identical(self, old self)
  }

  count = ByteCount.of(size) else fail :bad_size

  // A nil reads as seven zero bytes, so only the header has to differ from an ordinary object's.
  @allocate(into, site, word.words_for(count))
  reference = @object_in(into)
  spec (made, zeros) = (self, repeated_byte(0, size))
  proof shadows.nils_are_zeros(
    @shadow,
    @stack.words,
    @heap.words,
    reference,
    @shadow.id_of(reference),
    count,
  )
  header = Word.bytes_header(site.index, count)
  if reference.is_in_stack() {
    @stack.words[reference.stack_address()] = header
  } else {
    @heap.words[reference.heap_address()] = header
  }

  @has_made_bytes = true
  proof shadows.bytes_are_set(
    @shadow,
    made.stack.words,
    made.heap.words,
    @words_of(reference),
    reference,
    into,
    zeros,
  )
  @shadow = proof_only(@shadow.with_model(@shadow.model.with_bytes(into, zeros)))
}

// Allocates a byte object with a copy of `bytes`.
pub fn Memory.construct_bytes(edit self, into: Local, site: Site, bytes: [u8]) fails Fault {
  claim terminates
  claim if bytes.size < 1 << 32 {
    succeeds and @has_new_bytes(old self, into, site, bytes)
  } else {
    fails :bad_size and identical(self, old self)
  }

  @allocate_bytes(into, site, bytes.size)
  @write(into, 0, bytes)
}

// Allocates a byte object with a copy of a range of `from`, which may be `into`.
pub fn Memory.slice_bytes(edit self, into: Local, site: Site, from: Local, start: Int, count: Int)
    fails Fault {
  spec before = (old self).model()

  claim terminates
  claim if range_fault(before, from, start, count) is some(fault) {
    fails fault and identical(self, old self)
  } else {
    succeeds and @has_new_bytes(old self, into, site, before.range(from, start, count))
  }

  @construct_bytes(into, site, @copy_of_range(from, start, count))
}

// Allocates a byte object with the bytes of `first` and then `second`. Any of the three locals may
// be the same.
pub fn Memory.join_bytes(edit self, into: Local, site: Site, first: Local, second: Local)
    fails Fault {
  spec before = (old self).model()

  claim terminates
  claim if before.bytes(first) is some(head) and before.bytes(second) is some(tail) {
    if head.size + tail.size < 1 << 32 {
      succeeds and @has_new_bytes(old self, into, site, head + tail)
    } else {
      fails :bad_size and identical(self, old self)
    }
  } else {
    fails :not_bytes and identical(self, old self)
  }

  middle = @byte_count(first)
  size = ByteCount.of(middle + @byte_count(second)) else fail :bad_size
  var bytes = List.filled(size, u8(0))
  @read(first, 0, edit bytes[..middle])
  @read(second, 0, edit bytes[middle..])
  @construct_bytes(into, site, bytes)
}

// A local has a new byte object, which was placed as any other of as many words would be.
spec fn Memory.has_new_bytes(self, before: Memory, into: Local, site: Site, bytes: [u8]) -> Bool {
  0 <= into < before.model().locals().size
    and @model() == before.model().with_new_bytes(into, site.index, bytes)
    and @has_placed(before, site, bytes.size.ceil_div(7))
}

// Reading

pub fn Memory.byte_count(self, object: Local) -> Size fails Fault {
  claim if @model().bytes(object) is some(bytes) {
    succeeds and result == bytes.size
  } else {
    fails :not_bytes
  }

  @bytes_in(object).size
}

// Returns a copy of all of an object's bytes.
pub fn Memory.bytes(self, object: Local) -> List<u8> fails Fault {
  claim terminates
  claim if @model().bytes(object) is some(bytes) {
    succeeds and result == bytes
  } else {
    fails :not_bytes
  }

  @copy_of_range(object, 0, @byte_count(object))
}

pub fn Memory.byte(self, object: Local, offset: Int) -> u8 fails Fault {
  claim terminates
  claim if range_fault(@model(), object, offset, 1) is some(fault) {
    fails fault
  } else {
    succeeds and [result] == @model().range(object, offset, 1)
  }

  var bytes = [u8(0)]
  @read(object, offset, edit bytes)
  bytes[0]
}

// Reads the eight bytes at `offset` as an IEEE 754 float, lowest first.
pub fn Memory.float(self, object: Local, offset: Int) -> F64 fails Fault {
  claim terminates
  claim if range_fault(@model(), object, offset, 8) is some(fault) {
    fails fault
  } else {
    succeeds and identical(result, F64.from_bits(@model().range(object, offset, 8).load_le64(0)))
  }

  var bytes = [u8(0); 8]
  @read(object, offset, edit bytes)
  F64.from_bits(bytes.load_le64(0))
}

// Compares by content. Bytes run from 0 to 255, and a prefix comes first.
pub fn Memory.compare_bytes(self, a: Local, b: Local) -> Comparison fails Fault {
  claim terminates
  claim if @model().bytes(a) is some(left) and @model().bytes(b) is some(right) {
    succeeds and (result == :less) == left.less(right) and (result == :equal) == (left == right)
  } else {
    fails :not_bytes
  }

  (first, second) = (@bytes_in(a), @bytes_in(b))
  (first_body, second_body) = (@body(first), @body(second))
  shorter = min(first.size, second.size)
  same = packing.common_prefix_size(first_body, second_body, shorter)
  if same == shorter { return compare(first.size, second.size) }
  compare(packing.byte(first_body, same), packing.byte(second_body, same))
}

fn compare(a: Int, b: Int) -> Comparison {
  if a < b { :less } else if a == b { :equal } else { :greater }
}

// Writing

pub fn Memory.set_byte(edit self, object: Local, offset: Int, byte: u8) fails Fault {
  spec before = (old self).model()

  claim terminates
  claim if range_fault(before, object, offset, 1) is some(fault) {
    fails fault and identical(self, old self)
  } else {
    succeeds and @model() == before.with_range(object, offset, [byte])
  }

  @write(object, offset, [byte])
}

// Writes a float as eight IEEE 754 bytes, lowest first. Every NaN is written as the same one.
pub fn Memory.set_float(edit self, object: Local, offset: Int, float: F64) fails Fault {
  spec before = (old self).model()

  claim terminates
  claim if range_fault(before, object, offset, 8) is some(fault) {
    fails fault and identical(self, old self)
  } else {
    succeeds and @model() == before.with_range(object, offset, float.bits().le_bytes())
  }

  @write(object, offset, float.bits().le_bytes())
}

// Copies a range of `from` to `offset` in `object`, which may be the same object.
pub fn Memory.copy_bytes(edit self, object: Local, offset: Int, from: Local, start: Int, count: Int)
    fails Fault {
  spec before = (old self).model()

  claim terminates
  claim if before.bytes(object) is none or before.bytes(from) is none {
    fails :not_bytes and identical(self, old self)
  } else if range_fault(before, object, offset, count) is none
      and range_fault(before, from, start, count) is none {
    succeeds and @model() == before.with_range(object, offset, before.range(from, start, count))
  } else {
    fails :out_of_range and identical(self, old self)
  }

  // Both have to be byte objects before either range matters, and a refused copy reads nothing.
  (target, _) = (@bytes_in(object), @bytes_in(from))
  target.check_range(offset, count)
  @write(object, offset, @copy_of_range(from, start, count))
}

// Helpers

// Why a range of the object in a local can't be read or written, if it can't.
spec fn range_fault(model: Model, object: Local, start: Int, count: Int) -> Fault? {
  bytes = model.bytes(object) else return :not_bytes
  if start < 0 or count < 0 or start + count > bytes.size { :out_of_range } else { none }
}

// A call reads its source whole before it writes or allocates. So it doesn't matter if the ranges
// overlap, or if the source then moves or loses its local.
fn Memory.copy_of_range(self, object: Local, start: Int, count: Int) -> List<u8> fails Fault {
  claim terminates
  claim if range_fault(@model(), object, start, count) is some(fault) {
    fails fault
  } else {
    succeeds and result == @model().range(object, start, count) and result.size < 1 << 32
  }

  @bytes_in(object).check_range(start, count)
  var bytes = List.filled(count, u8(0))
  @read(object, start, edit bytes)
  bytes
}

// Fills `bytes` with an object's bytes from `start` on.
inline fn Memory.read(self, object: Local, start: Int, edit bytes: [u8]) fails Fault {
  claim terminates
  claim if range_fault(@model(), object, start, bytes.size) is some(fault) {
    fails fault
  } else {
    succeeds and bytes == @model().range(object, start, bytes.size)
  }

  source = @bytes_in(object)
  source.check_range(start, bytes.size)
  packing.read(@body(source), start, edit bytes)
}

// Overwrites an object's bytes from `start` on. No reference changes, so the collector needn't
// know.
inline fn Memory.write(edit self, object: Local, start: Int, bytes: [u8]) fails Fault {
  spec before = (old self).model()

  claim terminates
  claim if range_fault(before, object, start, bytes.size) is some(fault) {
    fails fault and identical(self, old self)
  } else {
    succeeds and @model() == before.with_range(object, start, bytes)
  }

  target = @bytes_in(object)
  target.check_range(start, bytes.size)
  packing.write(edit @body(target), start, bytes)
  proof shadows.bytes_are_set(
    @shadow,
    old @stack.words,
    old @heap.words,
    @words_of(target.reference),
    target.reference,
    object,
    models.overwritten(before.bytes(object) else [], start, bytes),
  )
  @shadow = proof_only(@shadow.with_model(before.with_range(object, start, bytes)))
}

spec fn Memory.words_of(self, reference: Word) -> [Word] {
  if reference.is_in_stack() { @stack.words } else { @heap.words }
}

inline fn Memory.body(self, object: ByteObject) -> edit [Word] {
  if object.reference.is_in_stack() {
    first = object.reference.stack_address() + 1
    @stack.words[first..first + object.body_size]
  } else {
    first = object.reference.heap_address() + 1
    @heap.words[first..first + object.body_size]
  }
}

// Where a byte object is now. It's stale after any call that can evict or collect.
data ByteObject { reference: Word, size: Size, body_size: Size }

// This subtracts, since the program's `start + count` may overflow.
inline fn ByteObject.check_range(self, start: Int, count: Int) fails Fault {
  if start < 0 or count < 0 or start > @size - count { fail :out_of_range }
}

inline fn Memory.bytes_in(self, local: Local) -> ByteObject fails Fault {
  claim if @model().local(local) is :object(id) and @model().bytes(local) is some(bytes) {
    succeeds
      and @shadow.label_at(result.reference) == :header(id)
      and result.size == bytes.size < 1 << 32
      and result.body_size == @shadow.body_size(id)
      and shadows.has_body(@words_of(result.reference), result.reference.address(), bytes)
  } else {
    fails :not_bytes
  }

  reference = @stack.resolve(@local(local))
  if not reference.is_object() { fail :not_bytes }
  header = @header_at(reference)
  if not header.has_bytes() { fail :not_bytes }
  proof shadows.body_holds_bytes(
    @shadow,
    @stack.words,
    @heap.words,
    reference,
    @shadow.id_of(reference),
  )
  ByteObject { reference, size: header.byte_count(), body_size: header.body_size() }
}

// A `simd fn` is never inlined. That keeps `kind` small, which a program with no bytes would
// notice.
simd fn Memory.holds_bytes(self, local: Local) -> Bool {
  claim result == (@model().bytes(local) is not none)

  _ = @bytes_in(local) catch _ { return false }
  true
}
