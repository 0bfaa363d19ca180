// Learns which allocation sites should skip the stack, which is known as pretenuring.
//
// A return can't count the objects that die with its frame, or it wouldn't be one step. So a site
// earns one credit for each object that it puts in a frame, and pays two if the object is evicted.
// Its credit falls when more than half of its objects escape.

// A site that falls this far into debt sends its next `heap_run` objects to the heap. After those
// it tries frames again, in case the program has changed its ways. So a site whose objects always
// escape pays for an eviction once in 33 allocations.
const max_debt = 32
const heap_run = 1024

type Credit = Int where -max_debt < it <= 1 << 56

// How many objects started in a frame, how many of those were evicted, and how many started in the
// heap.
pub data Counts { in_frame: Int = 0, evicted: Int = 0, in_heap: Int = 0 }

pub type SiteRecord {
  pub readonly tag: Int,

  // An object starts in its frame if the frame then has at most this many words. It's 0 while the
  // site is pretenured, so one comparison covers both reasons to use the heap.
  pub readonly frame_words: Size,

  in_frame: Int = 0,
  evicted: Int = 0,
  credit: Credit = 0,

  // The site allocates in the heap until `pretenured_until` of its objects have started there.
  // `heap_left` is how many more that is, so an allocation reads and writes only one number. It
  // goes below 0 when objects start in the heap because their frames are full.
  pretenured_until: Int = 0,
  heap_left: Int = 0,
}

pub fn SiteRecord.new(tag: Int, frame_words: Size) -> SiteRecord { SiteRecord { tag, frame_words } }

// The one comparison that an allocation makes gives the right answer.
pub spec fn SiteRecord.has_limit(self, frame_words: Int) -> Bool {
  @frame_words == if @is_pretenured() { 0 } else { frame_words }
}

// Each site has its tag, and is either placed as it was or has been pretenured.
pub spec fn only_pretenured(before: [SiteRecord], after: [SiteRecord]) -> Bool {
  after.size == before.size and every at, site in after {
    site.tag == before[at].tag
      and (site.is_pretenured() and site.frame_words == 0
        or site.is_pretenured() == before[at].is_pretenured()
          and site.frame_words == before[at].frame_words)
  }
}

// Whether the next object is the last one before the site tries frames again.
pub fn SiteRecord.is_ending_run(self) -> Bool { @heap_left == 1 }

pub fn SiteRecord.resume_frames_if_due(edit self, frame_words: Size) {
  if @heap_left <= 0 { @frame_words = frame_words }
}

pub fn SiteRecord.is_pretenured(self) -> Bool { @heap_left > 0 }

pub fn SiteRecord.counts(self) -> Counts {
  Counts { in_frame: @in_frame, evicted: @evicted, in_heap: @pretenured_until - @heap_left }
}

// Credit is only needed for objects that could still escape, and there are no more of those than
// `stack_words`. Any more would let a long, quiet past hide a site that has begun to escape.
pub fn SiteRecord.note_frame_allocation(edit self, stack_words: Size) {
  @in_frame += 1
  @credit = min(@credit + 1, stack_words)
}

pub fn SiteRecord.note_heap_allocation(edit self) { @heap_left -= 1 }

pub fn SiteRecord.note_eviction(edit self, may_pretenure: Bool) {
  @evicted += 1
  if @credit - 2 > -max_debt {
    @credit -= 2
  } else if may_pretenure {
    added = max(-@heap_left, 0) + heap_run
    @credit = 0
    @frame_words = 0
    @pretenured_until += added
    @heap_left += added
  }
}
