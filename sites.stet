// Learns which allocation sites should skip the stack, which is known as pretenuring.
//
// A return can't count the objects that die with its frame, or it wouldn't be one step. So a site
// earns one credit for each object that it puts in a frame, and pays two if the object is evicted.
// Its credit falls when more than half of its objects escape.

// A site that falls this far into debt sends its next `heap_run` objects to the heap. After those
// it tries frames again, in case the program has changed its ways. So a site whose objects always
// escape pays for an eviction once in 33 allocations.
const max_debt = 32
const heap_run = 1024

// How many objects started in a frame, how many of those were evicted, and how many started in the
// heap.
pub data Counts { in_frame: Int = 0, evicted: Int = 0, in_heap: Int = 0 }

pub type SiteRecord {
  pub readonly tag: Int,
  pub readonly counts: Counts = Counts {},
  credit: Int = 0,

  // The site allocates in the heap until `counts.in_heap` reaches this.
  pretenured_until: Int = 0,
}

pub fn SiteRecord.new(tag: Int) -> SiteRecord { SiteRecord { tag } }

pub fn SiteRecord.is_pretenured(self) -> Bool { @counts.in_heap < @pretenured_until }

// Credit is only needed for objects that could still escape, and there are no more of those than
// `stack_words`. Any more would let a long, quiet past hide a site that has begun to escape.
pub fn SiteRecord.note_frame_allocation(edit self, stack_words: Size) {
  @counts.in_frame += 1
  @credit = min(@credit + 1, stack_words)
}

pub fn SiteRecord.note_heap_allocation(edit self) { @counts.in_heap += 1 }

pub fn SiteRecord.note_eviction(edit self) {
  @counts.evicted += 1
  @credit -= 2
  if @credit <= -max_debt {
    @credit = 0
    @pretenured_until = max(@pretenured_until, @counts.in_heap) + heap_run
  }
}
