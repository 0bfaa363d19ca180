// What finding the roots has done so far, and what it leaves for the later stages.

part of collector

pub spec fn are_headers(labels: [Label], addresses: [Size]) -> Bool {
  every address in addresses { has_header(labels, address) }
}

// So the list takes at most a word for each object, however many references there are to it.
spec fn has_no_repeats(addresses: [Size]) -> Bool {
  every later in 0..addresses.size {
    every earlier in 0..later { addresses[earlier] != addresses[later] }
  }
}

// No object is pending twice, and each one's header is marked, which is what keeps it so.
spec fn Collector.has_distinct_marked_pending(self) -> Bool {
  has_no_repeats(@pending) and every address in @pending { @live.is_set(address) }
}

// The only marks since `before` are the pending objects' headers.
spec fn Collector.has_only_marked_pending(self, before: Marks) -> Bool {
  has_marks_of(@live, before) and every at in 0..@live.size() {
    if @live.is_set(at) { before.is_set(at) or lists(@pending, at) }
  }
}

spec fn Collector.has_listed_since(self, before: Collector) -> Bool {
  before.pending.is_prefix_of(@pending)
    and @has_only_marked_pending(before.live)
    and @work_left() <= before.work_left()
}

// Listing an object doesn't raise this, and looking inside one lowers it.
spec fn Collector.work_left(self) -> Int { @live.unmarked_count() + @pending.size }

spec fn Collector.is_tracing(self, shadow: Shadow, words: [Word], objects: [Size]) -> Bool {
  shadow.describes_stack(words)
    and are_headers(shadow.stack, objects)
    and are_headers(shadow.heap, @pending)
    and @has_distinct_marked_pending()
    and are_reachable(shadow, shadow.stack, objects)
    and are_reachable(shadow, shadow.heap, @pending)
    and @reached.size() > shadow.stack.size
    and @has_no_stack_reference_reached(words)
}

spec fn Collector.has_no_stack_reference_reached(self, words: [Word]) -> Bool {
  every slot in 0..@reached.size() {
    if @reached.is_set(slot) { slot < words.size and not words[slot].is_in_stack() }
  }
}

// Whatever the word refers to has been found.
spec fn Collector.has_traced(self, shadow: Shadow, words: [Word], slot: Int) -> Bool {
  require 0 <= slot < words.size

  value = words[slot]
  if value.is_in_stack() {
    has_header(shadow.stack, value.address()) and @reached.is_set(value.address())
  } else {
    not value.is_in_heap() or @reached.is_set(slot) and @live.is_set(value.address())
  }
}

spec fn lists(addresses: [Size], address: Int) -> Bool {
  any listed in addresses { listed == address }
}

// Nothing that was found has been lost, and each stack object that's new has been listed, once.
spec fn Collector.has_traced_more(
  self,
  before: Collector,
  shadow: Shadow,
  old_words: [Word],
  words: [Word],
  old_objects: [Size],
  objects: [Size],
) -> Bool {
  shadow.stack.size <= words.size
    and words.size == old_words.size
    and @has_listed_since(before)
    and old_objects.is_prefix_of(objects)
    and objects.size + @reached.unmarked_count()
      <= old_objects.size + before.reached.unmarked_count()
    and (every slot in 0..shadow.stack.size {
      if before.has_traced(shadow, old_words, slot) { @has_traced(shadow, words, slot) }
    })
    and every address, label in shadow.stack {
      if label is :header(_) and @reached.is_set(address) {
        before.reached.is_set(address) or lists(objects, address)
      }
    }
}

// The fields of each reached object have been traced, unless it's still among `objects`.
spec fn Collector.has_traced_fields(self, shadow: Shadow, words: [Word], objects: [Size]) -> Bool {
  shadow.stack.size <= words.size and every slot, label in shadow.stack {
    if label is :field(_, field) and @reached.is_set(slot - 1 - field) {
      lists(objects, slot - 1 - field) or @has_traced(shadow, words, slot)
    }
  }
}

spec fn Collector.has_traced_frames(self, shadow: Shadow, words: [Word], count: Int) -> Bool {
  shadow.stack.size <= words.size and every slot, label in shadow.stack {
    if label is :local(depth, _) and depth < count { @has_traced(shadow, words, slot) }
  }
}

// Each live reference from the stack to the heap is marked in `reached`, and its object in `live`.
spec fn Collector.has_stack_roots(self, shadow: Shadow, words: [Word]) -> Bool {
  shadow.stack.size <= words.size
    and @has_no_stack_reference_reached(words)
    and every slot, label in shadow.stack {
      if label != :dead and words[slot].is_in_heap() {
        @reached.is_set(slot) and @live.is_set(words[slot].address())
      }
    }
}

// Nothing but the scratch space has changed.
spec fn Collector.remembers_as(self, before: Collector) -> Bool {
  @old_top == before.old_top and @anchors == before.anchors
}
