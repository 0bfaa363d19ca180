// The heap's words. Objects are added at the top, and only a collection frees them.

import ./word { Word }

// Only the first `top` words are in use. Up to `limit`, there's room and no collection is due, so
// most allocations need just that one test.
pub data Heap {
  words: List<Word> = [],
  top: Size = 0,
  limit: Size = 0,
  collect_at: Int,

  // No reference has been stored or overwritten below this address since the last collection.
  unchanged_below: Size = 0,
} where top <= words.size and limit <= words.size

// Overwrites a field of an existing object.
pub inline fn Heap.store(edit self, slot: Size, value: Word) {
  if slot < @unchanged_below and (value.is_object() or @words[slot].is_object()) {
    @unchanged_below = slot
  }

  @words[slot] = value
}

pub fn Heap.is_collection_due(self) -> Bool { @top > @collect_at }

// Adds `count` words for the caller to fill in, and returns the first one's address.
pub inline fn Heap.add_words(edit self, count: Size) -> Size {
  address = @top
  if address + count > @words.size { @grow(address + count) }
  @top = address + count
  address
}

fn Heap.grow(edit self, size: Int) {
  claim @words.size >= size and @top == old @top

  word.grow(edit @words, size)
  @schedule_collection(@collect_at)
}

pub fn Heap.schedule_collection(edit self, collect_at: Int) {
  @collect_at = collect_at
  @limit = min(collect_at, @words.size)
}
