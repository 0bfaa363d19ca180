// The 64-bit words that the stack and the heap are made of. A word's range says what it is:
//
//   negative          a number, less 2^62, or a header, or seven bytes of a byte object
//   0                 nil, or seven zero bytes
//   1 and up          a reference to an object in the heap: its address, plus 1
//   2^62 and up       a reference to an object in the stack: its address, plus 2^62
//
// So a younger object has a larger reference, and one comparison tells whether a value escapes.
//
// An object is a header followed by a body of fields or bytes, and its address is the header's
// index. Evicting it overwrites the header with a heap reference, which is its forwarding address.
// Neither a header nor a word of bytes looks like a reference, so a scan for references can start
// at any word, and ignore where objects begin and which sort they are.

pub type Number = Int where -(1 << 62) <= it < 1 << 62
pub type FieldCount = Int where 0 <= it < 1 << 32
pub type ByteCount = Int where 0 <= it < 1 << 32
pub type SiteIndex = Int where 0 <= it < 1 << site_bits

pub type Word = distinct Int

const number_offset = 1 << 62
const stack_start = 1 << 62
const site_bits = 28
const sort_shift = 60
const ordinary_sort = 7

pub const bytes_per_word = 7

pub const nil = Word(0)

pub fn Word.of_number(number: Number) -> Word {
  claim result.is_number() and result.number() == number
  claim result != nil and not result.is_in_stack() and not result.is_in_heap()

  Word(number - number_offset)
}

pub fn Word.in_stack(address: Size) -> Word {
  claim result.is_in_stack() and result.stack_address() == address
  claim result != nil and not result.is_number() and not result.is_in_heap()

  Word(address + stack_start)
}

pub fn Word.in_heap(address: Size) -> Word {
  claim result.is_in_heap() and result.heap_address() == address
  claim result != nil and not result.is_number() and not result.is_in_stack()

  Word(address + 1)
}

// A header is the complement of three numbers, side by side: its sort, its body's size and its
// site. An ordinary object has the highest sort. A byte object's is how many bytes its last word
// has spare.
pub fn Word.header(site: SiteIndex, field_count: FieldCount) -> Word {
  claim result.site() == site and result.body_size() == field_count
  claim not result.is_in_stack() and not result.is_in_heap() and not result.has_bytes()

  Word(-1 - (ordinary_sort << sort_shift) - field_count * (1 << site_bits) - site)
}

pub fn Word.bytes_header(site: SiteIndex, byte_count: ByteCount) -> Word {
  claim result.site() == site and result.body_size() == words_for(byte_count)
  claim result.is_number() and result.has_bytes() and result.byte_count() == byte_count

  body_size = words_for(byte_count)
  spare = body_size * bytes_per_word - byte_count
  Word(-1 - spare * (1 << sort_shift) - body_size * (1 << site_bits) - site)
}

// The size of a byte object's body.
pub fn words_for(byte_count: ByteCount) -> FieldCount { byte_count.ceil_div(bytes_per_word) }

pub fn Word.is_number(self) -> Bool { Int(self) < 0 }
pub fn Word.is_object(self) -> Bool { Int(self) > 0 }
pub fn Word.is_in_heap(self) -> Bool { 0 < Int(self) < stack_start }
pub fn Word.is_in_stack(self) -> Bool { Int(self) >= stack_start }

// Whether this refers to a stack object at `address` or above.
pub fn Word.is_in_stack_from(self, address: Size) -> Bool { Int(self) >= stack_start + address }

pub inline fn Word.number(self) -> Number { Int(self) + number_offset }
pub inline fn Word.heap_address(self) -> Int { Int(self) - 1 }
pub inline fn Word.stack_address(self) -> Int { Int(self) - stack_start }
pub fn Word.site(self) -> SiteIndex { ~Int(self) & ((1 << site_bits) - 1) }

// How many words follow a header.
pub fn Word.body_size(self) -> FieldCount { (~Int(self) >> site_bits) & ((1 << 32) - 1) }

// Whether a header is a byte object's.
pub fn Word.has_bytes(self) -> Bool { Int(self) >= -(ordinary_sort << sort_shift) }

pub fn Word.field_count(self) -> FieldCount {
  if @has_bytes() { 0 } else { @body_size() }
}

pub fn Word.byte_count(self) -> Int { @body_size() * bytes_per_word - (~Int(self) >> sort_shift) }

// This is false for a forwarding address and for a byte object, so reading a field needs no other
// test for either.
pub fn Word.has_field(self, field: FieldCount) -> Bool {
  Int(self) < -(ordinary_sort << sort_shift) - ((field + 1) << site_bits)
}

// A word of a byte object's body has seven bytes, lowest first. Its top byte isn't one of them.
pub inline fn Word.byte(self, at: Int) -> u8 {
  require 0 <= at < bytes_per_word

  u8.wrap(@bits() >> (8 * at))
}

pub inline fn Word.bits(self) -> u64 { u64.wrap(Int(self)) }

// Holds the low seven bytes of `bits`. It's negative, so no pattern of them is a reference.
pub inline fn Word.of_bytes(bits: u64) -> Word {
  claim not result.is_object()
  claim every at in 0..bytes_per_word { result.byte(at) == byte_of(bits, at) }

  Word(Int.wrap(bits | (1 << 63)))
}

pub inline fn Word.with_byte(self, at: Int, byte: u8) -> Word {
  require 0 <= at < bytes_per_word
  claim not result.is_object()
  claim every other in 0..bytes_per_word {
    result.byte(other) == if other == at { byte } else { @byte(other) }
  }

  Word.of_bytes((@bits() & ~(u64(0xff) << (8 * at))) | (u64(byte) << (8 * at)))
}

pub inline fn Word.has_same_bytes(self, other: Word) -> Bool {
  claim if result {
    every at in 0..bytes_per_word { @byte(at) == other.byte(at) }
  }

  (@bits() <<% 8) == (other.bits() <<% 8)
}

// Makes `words` at least `size` long. It adds little more than that, since the added words are
// written and so take up memory. The list's capacity, which doesn't, still doubles.
pub fn grow(edit words: List<Word>, size: Int) {
  claim words.size >= size and words.size >= old words.size
  claim every at in 0..old words.size { words[at] == (old words)[at] }

  if words.size < size { words.grow_to(size + min(size, 4096), nil) }
}

// Claims use these two in place of the methods above, which may overflow on a word of the wrong
// kind. A claim says nothing about a case in which code that it calls would panic.
pub spec fn Word.address(self) -> Int {
  Int(self) - if @is_in_stack() { stack_start } else { 1 }
}

pub spec fn Word.exact_number(self) -> Int { Int(self) + number_offset }

pub spec fn avoids_stack(words: [Word]) -> Bool {
  every value in words { not value.is_in_stack() }
}

// Each word is either as it was, or has become a heap reference. That's all it takes to keep older
// frames from pointing into younger ones. Which object it refers to is for shadow.stet to say.
pub spec fn only_forwarded(before: [Word], after: [Word]) -> Bool {
  after.size == before.size
    and every at, value in after { value == before[at] or value.is_in_heap() }
}

pub spec fn agree_below(before: [Word], after: [Word], end: Int) -> Bool {
  end <= before.size and end <= after.size and every at in 0..end { after[at] == before[at] }
}

// Each word is either as it was, or has become the forwarding address that it pointed at.
pub spec fn only_repaired(before: [Word], after: [Word]) -> Bool {
  after.size == before.size and every at, value in before {
    after[at] == value
      or value.is_in_stack() and after[at].is_in_heap() and after.get(value.address()) == after[at]
  }
}

// The words differ only from `start` to `end`, and no reference has been added or overwritten.
pub spec fn only_bytes_differ(before: [Word], after: [Word], start: Int, end: Int) -> Bool {
  after.size == before.size and every at, value in after {
    value == before[at]
      or start <= at < end and not value.is_object() and not before[at].is_object()
  }
}
