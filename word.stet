// The 64-bit words that the stack and the heap are made of. The low bits say what a word is:
//
//   number (63 bits)                                 1   a number
//   zeros                                          000   nil
//   address                                        010   a reference to an object in the stack
//   address                                        100   a reference to an object in the heap
//   field count (32 bits), site (28 bits)          110   a header
//
// An object is a header followed by its fields, and its address is the header's index. Evicting it
// overwrites the header with a heap reference, which is its forwarding address. No header looks
// like a reference, so a scan for references can start at any word and ignore where objects begin.

pub type Number = Int where -(1 << 62) <= it < 1 << 62
pub type FieldCount = Int where 0 <= it < 1 << 32
pub type SiteIndex = Int where 0 <= it < 1 << 28

pub data Word { bits: Int }

const tag_mask = 7
const stack_tag = 2
const heap_tag = 4
const header_tag = 6

pub const nil = Word { bits: 0 }

pub fn Word.of_number(number: Number) -> Word {
  claim result.is_number() and result.number() == number
  claim result != nil and not result.is_in_stack() and not result.is_in_heap()

  Word { bits: number * 2 + 1 }
}

pub fn Word.in_stack(address: Size) -> Word {
  claim result.is_in_stack() and result.address() == address
  claim result != nil and not result.is_number() and not result.is_in_heap()

  Word { bits: address * 8 + stack_tag }
}

pub fn Word.in_heap(address: Size) -> Word {
  claim result.is_in_heap() and result.address() == address
  claim result != nil and not result.is_number() and not result.is_in_stack()

  Word { bits: address * 8 + heap_tag }
}

pub fn Word.header(site: SiteIndex, field_count: FieldCount) -> Word {
  claim result.site() == site and result.field_count() == field_count
  claim not result.is_in_stack() and not result.is_in_heap()

  Word { bits: field_count * (1 << 31) + site * 8 + header_tag }
}

pub fn Word.is_number(self) -> Bool { (@bits & 1) == 1 }
pub fn Word.is_in_stack(self) -> Bool { (@bits & tag_mask) == stack_tag }
pub fn Word.is_in_heap(self) -> Bool { (@bits & tag_mask) == heap_tag }

pub fn Word.number(self) -> Number { @bits >> 1 }
pub fn Word.address(self) -> Int { @bits >> 3 }
pub fn Word.site(self) -> SiteIndex { (@bits >> 3) & ((1 << 28) - 1) }
pub fn Word.field_count(self) -> Int { @bits >> 31 }

// Copies the object at `address` to the end of `heap`, and leaves a forwarding address in its
// place. Returns that address, which is all there is to do if the object has already moved.
pub fn forward(address: Int, edit from: [Word], edit heap: List<Word>) -> Word {
  claim result.is_in_heap() and only_forwarded(old from, from)
  claim heap.size >= old heap.size and every at in 0..old heap.size { heap[at] == (old heap)[at] }
  claim if avoids_stack(old from) and avoids_stack(old heap) {
    avoids_stack(from) and avoids_stack(heap)
  }

  header = from[address]
  if header.is_in_heap() { return header }

  moved = Word.in_heap(heap.size)
  heap.extend(from[address..address + 1 + header.field_count()])
  from[address] = moved
  moved
}

pub spec fn avoids_stack(words: [Word]) -> Bool {
  every value in words { not value.is_in_stack() }
}

// Each word is either as it was, or has become a heap reference.
pub spec fn only_forwarded(before: [Word], after: [Word]) -> Bool {
  after.size == before.size
    and every at, value in after { value == before[at] or value.is_in_heap() }
}
