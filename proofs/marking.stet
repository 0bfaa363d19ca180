// What marking the heap has done so far, and what it leaves for the compaction.

part of collector

// The heap's words, when no eviction is under way.
spec fn is_heap(shadow: Shadow, words: [Word]) -> Bool {
  shadow.describes_heap(words)
    and every slot in 0..shadow.heap.size { not words[slot].is_in_stack() }
}

// From `floor` up, an object's words are all marked or all unmarked. Nothing past the top is.
spec fn marks_whole_objects(live: Marks, labels: [Label], floor: Int) -> Bool {
  live.size() > labels.size
    and (every slot in labels.size..live.size() { not live.is_set(slot) })
    and every slot, label in labels {
      if slot >= floor and label is :field(_, field) {
        live.is_set(slot) == live.is_set(slot - 1 - field)
      }
    }
}

// From `floor` up, each marked word refers only to what's marked.
spec fn is_closed(live: Marks, words: [Word], floor: Size) -> Bool {
  every slot in floor..words.size {
    if live.is_set(slot) and words[slot].is_object() { live.is_set(words[slot].address()) }
  }
}

spec fn has_marks_of(live: Marks, before: Marks) -> Bool {
  live.size() == before.size() and every at in 0..before.size() {
    if before.is_set(at) { live.is_set(at) }
  }
}

// None of the first `end` words refers to an address from `limit` up.
pub spec fn refers_below(words: [Word], end: Int, limit: Size) -> Bool {
  end <= words.size and every slot in 0..end { words[slot] < Word.in_heap(limit) }
}

// What `mark` has done since `before`. It has yet to look inside what's pending, and `next`.
spec fn Collector.has_marked(
  self,
  before: Marks,
  shadow: Shadow,
  words: [Word],
  floor: Size,
  next: Int,
) -> Bool {
  has_marks_of(@live, before)
    and @marks_whole_objects_but_waiting(shadow.heap, floor, next)
    and are_headers(shadow.heap, @pending)
    and @has_distinct_marked_pending()
    and are_headers(shadow.heap, @entries)
    and (every entry in @entries { entry < floor and @live.is_set(entry) })
    and every slot in 0..words.size {
      if @live.is_set(slot) and not before.is_set(slot) {
        if slot < floor {
          lists(@entries, slot) or @is_waiting(slot, next)
        } else {
          not words[slot].is_object() or @live.is_set(words[slot].address())
        }
      }
    }
}

spec fn Collector.is_waiting(self, address: Int, next: Int) -> Bool {
  address == next or lists(@pending, address)
}

// Like `marks_whole_objects`, but an object that's waiting may have only its header marked.
spec fn Collector.marks_whole_objects_but_waiting(
  self,
  labels: [Label],
  floor: Int,
  next: Int,
) -> Bool {
  @live.size() > labels.size
    and (every slot in labels.size..@live.size() { not @live.is_set(slot) })
    and every slot, label in labels {
      if slot >= floor and label is :field(_, field) {
        @live.is_set(slot) == @live.is_set(slot - 1 - field)
          or not @live.is_set(slot) and @is_waiting(slot - 1 - field, next)
      }
    }
}

// Each object that the fields refer to is marked, though maybe not `last`, and no other was listed.
spec fn Collector.has_listed_fields(self, before: [Size], fields: [Word], last: Word) -> Bool {
  (last == nil or last.is_object() and fields.has(last))
    and (every value in fields {
      if value.is_object() { value == last or @live.is_set(value.address()) }
    })
    and every at in before.size..@pending.size { fields.has(Word.in_heap(@pending[at])) }
}

proof fn listing_keeps_objects_whole(
  before: Collector,
  after: Collector,
  shadow: Shadow,
  floor: Int,
) {
  require shadow.is_laid_out(), before.marks_whole_objects_but_waiting(shadow.heap, floor, -1)
  require after.has_listed_since(before), are_headers(shadow.heap, after.pending)
  claim after.marks_whole_objects_but_waiting(shadow.heap, floor, -1)
}

// What's known of the object at a header.
proof fn heap_object_is_whole(shadow: Shadow, words: [Word], address: Int, floor: Int) {
  spec end = address + 1 + words[address].body_size()

  require is_heap(shadow, words), has_header(shadow.heap, address), is_boundary(shadow.heap, floor)

  claim address < end <= shadow.heap.size and words[address].is_number()
  claim address >= floor or end <= floor
  claim every slot in address..end { owner(shadow.heap, slot) == owner(shadow.heap, address) }
  claim every boundary in address + 1..end { not is_boundary(shadow.heap, boundary) }
  claim every slot in address + 1..end {
    if words[slot].is_object() { has_header(shadow.heap, words[slot].address()) }
  }

  claim every slot, label in shadow.heap {
    (address < slot < end) == (label is :field(_, field) and slot - 1 - field == address)
  }

  claim every slot, label in shadow.heap {
    if label is :field(_, field) { not (address < slot - 1 - field < end) }
  }
}

// An object is on one side of a boundary or the other.
proof fn boundary_splits_nothing(shadow: Shadow, boundary: Int) {
  require shadow.is_laid_out(), is_boundary(shadow.heap, boundary)
  claim every slot, label in shadow.heap {
    if label is :field(_, field) { (slot < boundary) == (slot - 1 - field < boundary) }
  }
}

proof fn references_are_below_the_top(shadow: Shadow, words: [Word], top: Size) {
  require is_heap(shadow, words), shadow.heap.size == top
  claim refers_below(words, top, top)
}
