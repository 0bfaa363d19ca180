// Why sliding the marked words down, and relocating each reference, changes no object.

part of collector

// A marked word goes to the address that's the number of marked words below it.
spec fn is_relocated(before: Word, after: Word, live: Marks) -> Bool {
  if before.is_in_heap() {
    after.is_in_heap() and after.address() == live.count_below(before.address())
  } else {
    after == before
  }
}

spec fn are_relocated(before: [Word], after: [Word], live: Marks) -> Bool {
  after.size == before.size and every at, value in before { is_relocated(value, after[at], live) }
}

// Each marked word below `end` has been relocated and put in its new place.
spec fn have_slid(before: [Word], after: [Word], live: Marks, end: Int) -> Bool {
  end <= before.size and end <= after.size and every from in 0..end {
    if live.is_set(from) {
      is_relocated(before[from], after[live.count_below(from)], live)
    }
  }
}

spec fn refers_to_marked(value: Word, live: Marks) -> Bool {
  not value.is_in_heap() or live.is_set(value.address())
}

spec fn Collector.has_destinations(self, gap: Int) -> Bool {
  first = gap / block_size
  (every at in 0..gap { @live.is_set(at) }) and every block in first..first + @destinations.size {
    @destinations[block - first] == @live.count_below(block * block_size)
  }
}

// Every live reference from outside the heap leads to a marked object, and will be relocated.
spec fn Collector.has_marked_roots(self, shadow: Shadow, stack: [Word], globals: [Word]) -> Bool {
  shadow.stack.size <= stack.size
    and @has_no_stack_reference_reached(stack)
    and (every value in globals { refers_to_marked(value, @live) })
    and every slot, label in shadow.stack {
      if label != :dead and stack[slot].is_in_heap() {
        @reached.is_set(slot) and refers_to_marked(stack[slot], @live)
      }
    }
}

// Just the reached words below `end` have been relocated.
spec fn Collector.has_relocated_stack(self, before: [Word], after: [Word], end: Int) -> Bool {
  after.size == before.size and every slot, value in before {
    if slot < end and @reached.is_set(slot) {
      is_relocated(value, after[slot], @live)
    } else {
      after[slot] == value
    }
  }
}

proof fn label_slides(labels: [Label], live: Marks, from: Int) {
  spec to = live.count_below(from)

  require 0 <= from < labels.size, live.is_set(from)

  claim to < live.count_below(labels.size)
  claim live.find_ranked(to, labels.size) == from
  claim shadows.marked_labels(labels, live)[to] == labels[from]
}

// A marked object's fields stay just behind its header.
proof fn field_slides(shadow: Shadow, live: Marks, address: Int, id: Int, field: Int) {
  spec (to, labels) = (live.count_below(address), shadows.marked_labels(shadow.heap, live))

  require shadow.has_whole_objects(:heap, shadow.heap), marks_whole_objects(live, shadow.heap, 0)
  require has_header(shadow.heap, address),
    shadow.heap[address] == :header(id),
    live.is_set(address)
  require 0 <= field < shadow.body_size(id)

  claim live.count_below(address + 1 + field) == to + 1 + field
  claim to + 1 + field < labels.size and labels[to + 1 + field] == :field(id, field)
  claim labels[to] == :header(id)

  marks.count_of_run(live, address, address + 1 + field)
  label_slides(shadow.heap, live, address + 1 + field)
  label_slides(shadow.heap, live, address)
}

proof fn compacted_heap_has_whole_objects(shadow: Shadow, live: Marks) {
  spec after = shadow.compacted(live)

  require shadow.has_whole_objects(:heap, shadow.heap), marks_whole_objects(live, shadow.heap, 0)

  claim after.has_whole_objects(:heap, after.heap)

  prove every address, label in after.heap {
    if label is :header(id) { address + shadow.body_size(id) < after.heap.size }
  } by {
    if label is :header(id) and shadow.body_size(id) > 0 {
      field_slides(
        shadow,
        live,
        live.find_ranked(address, shadow.heap.size),
        id,
        shadow.body_size(id) - 1,
      )
    }
  }

  prove every address, label in after.heap {
    every slot, later in after.heap {
      if label is :header(id) and address < slot <= address + shadow.body_size(id) {
        later == :field(id, slot - address - 1)
      }
    }
  } by {
    if label is :header(id) {
      field_slides(
        shadow,
        live,
        live.find_ranked(address, shadow.heap.size),
        id,
        slot - address - 1,
      )
    }
  }

  prove every slot, label in after.heap {
    if label is :field(id, field) {
      0 <= field < min(slot, shadow.body_size(id)) and after.heap[slot - 1 - field] == :header(id)
    }
  } by {
    if label is :field(id, field) {
      field_slides(shadow, live, live.find_ranked(slot, shadow.heap.size) - 1 - field, id, field)
    }
  }
}

proof fn compacted_is_laid_out(shadow: Shadow, live: Marks) {
  require shadow.is_laid_out(), marks_whole_objects(live, shadow.heap, 0)
  claim shadow.compacted(live).is_laid_out()

  compacted_heap_has_whole_objects(shadow, live)
}

proof fn relocation_keeps_meaning(
  shadow: Shadow,
  live: Marks,
  before: Word,
  after: Word,
  value: Value,
) {
  require shadow.means(before, value),
    refers_to_marked(before, live),
    is_relocated(before, after, live)
  claim shadow.compacted(live).means(after, value)

  if before.is_in_heap() { label_slides(shadow.heap, live, before.address()) }
}

proof fn relocation_keeps_fit(
  shadow: Shadow,
  live: Marks,
  before: Word,
  after: Word,
  label: Label,
) {
  require shadow.fits(label, before)
  require label == :dead or refers_to_marked(before, live) and is_relocated(before, after, live)
  claim shadow.compacted(live).fits(label, after)

  if label != :dead and before.is_in_heap() { label_slides(shadow.heap, live, before.address()) }
}

proof fn compaction_keeps_objects(
  shadow: Shadow,
  live: Marks,
  stack: [Word],
  heap: [Word],
  new_stack: [Word],
  new_heap: [Word],
) {
  spec after = shadow.compacted(live)

  require shadow.describes(stack, heap), new_stack.size == stack.size
  require marks_whole_objects(live, shadow.heap, 0), is_closed(live, heap, 0)
  require have_slid(heap, new_heap, live, shadow.heap.size)
  require every slot, label in shadow.stack {
    label == :dead
      or refers_to_marked(stack[slot], live) and is_relocated(stack[slot], new_stack[slot], live)
  }

  claim after.describes(new_stack, new_heap)

  compacted_is_laid_out(shadow, live)

  prove every to, label in after.heap { after.fits(label, new_heap[to]) } by {
    relocation_keeps_fit(
      shadow,
      live,
      heap[live.find_ranked(to, shadow.heap.size)],
      new_heap[to],
      label,
    )
  }
}

proof fn compaction_keeps_globals(shadow: Shadow, live: Marks, before: [Word], after: [Word]) {
  require shadow.all_mean(before, shadow.model.globals), are_relocated(before, after, live)
  require every value in before { refers_to_marked(value, live) }
  claim shadow.compacted(live).all_mean(after, shadow.model.globals)

  prove every at, value in after {
    shadow.compacted(live).means(value, shadow.model.globals[at])
  } by {
    relocation_keeps_meaning(shadow, live, before[at], value, shadow.model.globals[at])
  }
}

// Nothing moves below the first gap, and an object begins there both before and after.
proof fn compaction_keeps_bottom(shadow: Shadow, live: Marks, gap: Int) {
  spec after = shadow.compacted(live)

  require shadow.is_laid_out(), marks_whole_objects(live, shadow.heap, 0)
  require 0 <= gap <= shadow.heap.size, not live.is_set(gap), every at in 0..gap { live.is_set(at) }

  claim gap <= after.heap.size and every at in 0..gap { after.heap[at] == shadow.heap[at] }
  claim is_boundary(after.heap, gap)

  marks.count_of_run(live, 0, gap)

  compacted_is_laid_out(shadow, live)
}
