// Objects that hold bytes, such as strings and boxed floats. None of these calls evicts anything.

part of nursery

// Making

// Allocates a byte object of `size` zeros.
pub fn Memory.allocate_bytes(edit self, into: Local, site: Site, size: Int) fails Fault {
  claim terminates
  claim if 0 <= size < 1 << 32 {
    succeeds and @has_new_bytes(old self, into, site, repeated_byte(0, size))
  } else {
    fails :bad_size and identical(self, old self)
  }

  count = ByteCount.of(size) else fail :bad_size

  // A nil reads as seven zero bytes, so only the header has to differ from an ordinary object's.
  @allocate(into, site, word.words_for(count))
  reference = @local(into)
  header = Word.bytes_header(site.index, count)
  if reference.is_in_stack() {
    @stack.words[reference.stack_address()] = header
  } else {
    @heap.words[reference.heap_address()] = header
  }

  @has_made_bytes = true
  @shadow = proof_only(@shadow.with_model(@shadow.model.with_bytes(into, repeated_byte(0, size))))
}

// A local has a new byte object, which was placed as any other of as many words would be.
spec fn Memory.has_new_bytes(self, before: Memory, into: Local, site: Site, bytes: [u8]) -> Bool {
  0 <= into < before.model().locals().size
    and @model() == before.model().with_new_bytes(into, site.index, bytes)
    and @has_placed(before, site, bytes.size.ceil_div(7))
}

// Reading

pub fn Memory.byte_count(self, object: Local) -> Size fails Fault {
  claim if @model().bytes(object) is some(bytes) {
    succeeds and result == bytes.size
  } else {
    fails :not_bytes
  }

  @bytes_in(object).size
}

// Helpers

// Where a byte object is now. It's stale after any call that can evict or collect.
data ByteObject { reference: Word, size: Size }

inline fn Memory.bytes_in(self, local: Local) -> ByteObject fails Fault {
  reference = @stack.resolve(@local(local))
  if not reference.is_object() { fail :not_bytes }
  header = @header_at(reference)
  if not header.has_bytes() { fail :not_bytes }
  ByteObject { reference, size: header.byte_count() }
}

// A `simd fn` is never inlined. That keeps `kind` small, which a program with no bytes would
// notice.
simd fn Memory.holds_bytes(self, local: Local) -> Bool {
  claim result == (@model().bytes(local) is not none)

  _ = @bytes_in(local) catch _ { return false }
  true
}
