// The heap's words. Objects are added at the top, and stay until the collector frees them. A tail
// call also borrows words there, and gives them back before it ends (handover.stet).

import ./word { Word, agree_below }

pub data Heap {
  // Only the first `top` words are in use. Up to `limit`, words exist and the collector has
  // nothing to do, so most allocations need just that one test.
  words: List<Word> = [],
  top: Size = 0,
  limit: Size = 0,

  // The collector next runs when `top` passes this.
  pause_at: Int,

  // A collection is due when `counted_words()` passes this.
  collect_at: Int,

  // The words that the last collection kept, and how many newer ones have been recycled since.
  kept: Size = 0,
  recycled: Int = 0,

  // No reference has been stored or overwritten below this address since the last collection.
  unchanged_below: Size = 0,
} where top <= words.size and limit <= words.size

pub fn Heap.new(collect_at: Size) -> Heap {
  Heap { collect_at, pause_at: min(collect_at, min_pause_words) }
}

// How far above the top an allocation prefetches, so that later ones don't wait for memory.
pub const prefetch_words = 128

// The heap grows by at least this many words before it's recycled.
const min_pause_words = 4096

// The size that the heap would have if nothing were freed between collections.
pub fn Heap.counted_words(self) -> Size { @top + @recycled }

// Words have been added at the top, and nothing else that the collector goes by has changed.
pub spec fn Heap.is_grown_from(self, before: Heap) -> Bool {
  @top >= before.top
    and agree_below(before.words, @words, before.top)
    and (@kept, @unchanged_below) == (before.kept, before.unchanged_below)
}

// Overwrites a field of an existing object.
pub inline fn Heap.store(edit self, slot: Size, value: Word) {
  if slot < @unchanged_below and (value.is_object() or @words[slot].is_object()) {
    @unchanged_below = slot
  }

  @words[slot] = value
}

// Adds `count` words for the caller to fill in, and returns the first one's address.
pub inline fn Heap.add_words(edit self, count: Size) -> Size {
  address = @top
  if address + count > @words.size { @grow(address + count) }
  @top = address + count
  address
}

fn Heap.grow(edit self, size: Int) {
  claim @words.size >= size and @top == old @top

  word.grow(edit @words, size)
  @limit = min(@pause_at, @words.size)
}

// Starts counting again after a collection. The next is due after `words` more.
pub fn Heap.schedule_collection(edit self, words: Int) {
  (@kept, @unchanged_below, @recycled) = (@top, @top, 0)
  @collect_at = @top + words
}

// The collector runs again after about `words` more, or sooner if a collection is due.
pub fn Heap.schedule_pause(edit self, words: Int) {
  @pause_at = min(@top + max(words, min_pause_words), @collect_at - @recycled)
  @limit = min(@pause_at, @words.size)
}
