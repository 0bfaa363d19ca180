// What's known about each place in the interpreted program that allocates.

// How many objects started in a frame, and how many of those were evicted.
pub data Counts { in_frame: Int = 0, evicted: Int = 0 }

pub type SiteRecord { pub readonly tag: Int, pub readonly counts: Counts = Counts {} }

pub fn SiteRecord.new(tag: Int) -> SiteRecord { SiteRecord { tag } }

pub fn SiteRecord.note_frame_allocation(edit self) { @counts.in_frame += 1 }

pub fn SiteRecord.note_eviction(edit self) { @counts.evicted += 1 }
