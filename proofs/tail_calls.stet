// How the labels change in a tail call, and why they still describe the words.

part of shadow

pub spec fn Shadow.base(self) -> Int { @bases.last() else 0 }

// The running frame has these locals, and nothing else.
pub spec fn Shadow.with_replaced_frame(self, locals: [Value]) -> Shadow {
  require @model.frames.size > 0, 0 <= @base() <= @stack.size

  Shadow {
    ..self,
    model: @model.with_tail_frame(locals),
    stack: @stack[..@base()] + local_labels(@model.depth(), locals.size),
  }
}

pub proof fn frame_is_replaced(
  shadow: Shadow,
  stack: [Word],
  heap: [Word],
  after: [Word],
  base: Size,
  locals: [Value],
) {
  require shadow.describes(stack, heap), base == shadow.base(), agree_below(stack, after, base)
  require every slot in 0..base { not stack[slot].is_in_stack_from(base) }
  require every slot in 0..shadow.heap.size { not heap[slot].is_in_stack_from(base) }
  require base + locals.size <= after.size
  require every slot in base..base + locals.size {
    shadow.means(after[slot], locals[slot - base]) and not after[slot].is_in_stack_from(base)
  }

  claim shadow.with_replaced_frame(locals).describes(after, heap)
}

// The running frame has these locals, and the objects that it had.
pub spec fn Shadow.with_replaced_locals(self, locals: [Value]) -> Shadow {
  require @model.frames.size > 0

  end = @base() + @model.locals().size
  Shadow {
    ..self,
    model: @model.with_tail_frame(locals),
    stack: relabeled_locals(@stack, @model.depth(), @base(), locals.size, end),
  }
}

// There are `count` locals at `base`, and any words from there to `end` are dead.
pub spec fn relabeled_locals(
  labels: [Label],
  depth: Int,
  base: Int,
  count: Int,
  end: Int,
) -> [Label] {
  opaque

  claim result.size == labels.size
  claim every at, label in result {
    label == local_label(labels[at], at - base, depth, count, end - base)
  }

  range_list(0, labels.size)
    .map(at => local_label(labels.get(at) else :dead, at - base, depth, count, end - base))
}

spec fn local_label(label: Label, local: Int, depth: Int, count: Int, old_count: Int) -> Label {
  if 0 <= local < count {
    :local(depth, local)
  } else if 0 <= local < old_count {
    :dead
  } else {
    label
  }
}

// Nils that follow the locals can't be part of an object, whose header would have to come first.
proof fn spare_nils_are_dead(shadow: Shadow, stack: [Word], heap: [Word], end: Int) {
  spec start = shadow.base() + shadow.model.locals().size

  require shadow.describes(stack, heap), end <= shadow.stack.size
  require every slot in start..end { stack[slot] == nil }

  claim every slot in start..end { shadow.stack[slot] == :dead }
}

pub proof fn locals_are_replaced(
  shadow: Shadow,
  stack: [Word],
  heap: [Word],
  after: [Word],
  locals: [Value],
) {
  spec (base, old_count) = (shadow.base(), shadow.model.locals().size)

  require shadow.describes(stack, heap), after.size == stack.size
  require base + locals.size <= shadow.stack.size
  require every slot in base + old_count..base + locals.size { stack[slot] == nil }
  require every slot in base..base + locals.size { shadow.means(after[slot], locals[slot - base]) }
  require every slot in 0..stack.size {
    base <= slot < base + max(locals.size, old_count) or after[slot] == stack[slot]
  }

  claim shadow.with_replaced_locals(locals).describes(after, heap)

  spare_nils_are_dead(shadow, stack, heap, base + locals.size)
}

pub spec fn Shadow.with_spare_words(self, count: Size) -> Shadow {
  Shadow { ..self, stack: @stack + dead_labels(count) }
}

pub spec fn dead_labels(count: Size) -> [Label] {
  opaque

  claim result.size == count and every label in result { label == :dead }

  range_list(0, count).map(_ => Label.dead)
}

pub proof fn spare_words_are_added(
  shadow: Shadow,
  stack: [Word],
  heap: [Word],
  after: [Word],
  count: Size,
) {
  require shadow.describes(stack, heap), agree_below(stack, after, shadow.stack.size)
  require shadow.stack.size + count <= after.size
  claim shadow.with_spare_words(count).describes(after, heap)
}

// Whether the object is in the heap, at `start` or above.
pub spec fn is_lifted(heap: [Label], start: Int, id: Int, home: Home) -> Bool {
  home.area == :heap and home.address >= start and heap.get(home.address) == Label.header(id)
}

// The heap's new objects came from the stack, and no other has left it.
pub spec fn Shadow.has_lifted_since(self, before: Shadow) -> Bool {
  @is_evicted_from(before) and @homes.size == before.homes.size and every id, home in @homes {
    if is_lifted(@heap, before.heap.size, id, home) {
      before.homes[id].area == :stack
    } else {
      home == before.homes[id]
    }
  }
}

pub proof fn object_is_lifted(shadow: Shadow, stack: [Word], heap: [Word], address: Int, id: Int) {
  require shadow.describes(stack, heap), shadow.stack.get(address) == Label.header(id)
  claim 0 <= id < shadow.homes.size and shadow.with_eviction(address, id).has_lifted_since(shadow)
}

pub proof fn lifts_add_up(first: Shadow, second: Shadow, third: Shadow) {
  require second.has_lifted_since(first), third.has_lifted_since(second)
  claim third.has_lifted_since(first)
}

// The heap's objects from `start` on move to the top of the stack.
pub spec fn Shadow.with_lowered(self, start: Int) -> Shadow {
  require 0 <= start <= @heap.size

  Shadow {
    ..self,
    stack: @stack + @heap[start..],
    heap: @heap[..start],
    homes: lowered_homes(@homes, @heap, start, @stack.size),
  }
}

pub spec fn lowered_homes(homes: [Home], heap: [Label], start: Int, top: Int) -> [Home] {
  opaque

  claim result.size == homes.size
  claim every id, home in result { home == lowered_home(heap, start, top, id, homes[id]) }

  range_list(0, homes.size).map(id => lowered_home(heap, start, top, id, homes.get(id)
    else Home { area: :heap, address: 0 }))
}

spec fn lowered_home(heap: [Label], start: Int, top: Int, id: Int, home: Home) -> Home {
  if is_lifted(heap, start, id, home) {
    Home { area: :stack, address: home.address - start + top }
  } else {
    home
  }
}

// A reference to the heap from `start` on follows its object to the stack, and the rest stay.
pub spec fn is_lowered(before: Word, after: Word, start: Int, top: Int) -> Bool {
  if before.is_in_heap() and before.address() >= start {
    after.is_in_stack() and after.address() == before.address() - start + top
  } else {
    after == before
  }
}

// No word that's in use refers to the heap from `start` on.
spec fn stays_below(labels: [Label], words: [Word], end: Int, start: Int) -> Bool {
  end <= labels.size and end <= words.size and every at in 0..end {
    if labels[at] != :dead and words[at].is_in_heap() { words[at].address() < start }
  }
}

proof fn lowered_is_laid_out(shadow: Shadow, start: Int) {
  require shadow.is_laid_out(), is_boundary(shadow.heap, start)
  claim shadow.with_lowered(start).is_laid_out()
}

// The running frame has no objects, and nothing older refers to the objects that move.
pub proof fn objects_are_lowered(
  shadow: Shadow,
  stack: [Word],
  heap: [Word],
  after: [Word],
  start: Int,
) {
  spec (base, top) = (shadow.base(), shadow.stack.size)
  spec end = top + shadow.heap.size - start

  require shadow.describes(stack, heap), is_boundary(shadow.heap, start)
  require every slot in base + shadow.model.locals().size..top {
    shadow.stack[slot] == :dead and stack[slot] == nil
  }

  require end <= after.size
  require agree_below(stack, after, base), stays_below(shadow.stack, stack, base, start)
  require every at in 0..start {
    if heap[at].is_in_heap() { heap[at].address() < start }
  }

  require every slot in base..top { is_lowered(stack[slot], after[slot], start, top) }
  require every slot in top..end {
    is_lowered(heap[slot - top + start], after[slot], start, top)
  }

  claim shadow.with_lowered(start).describes(after, heap)
  claim every slot in base..end {
    if after[slot].is_in_stack() { after[slot].address() < end }
  }

  lowered_is_laid_out(shadow, start)
}
