// What happens when an object escapes: eviction.stet moves it, and then its aliases are repaired.

part of nursery

// Returns the value in a form that the heap or a global can hold, evicting it if need be.
inline fn Memory.off_stack(edit self, value: Word) -> Word {
  proved require @shadow.is_valid(value)

  if value.is_in_stack() { @evict(value) } else { value }
}

// Moves a stack object to the heap, with all that it reaches, and returns its new reference.
fn Memory.evict(edit self, value: Word) -> Word {
  proved require value.is_in_stack() and @shadow.is_valid(value)
  claim terminates
  claim @shadow.is_evicted_from(old @shadow) and @stack.is_forwarded_from(old @stack)
  claim result.is_in_heap() and @shadow.means(result, (old @shadow).value_of(value))
  claim every slot in @stack.top..@stack.words.size {
    @stack.words[slot] == (old @stack.words)[slot]
  }

  moved = @evict_unrepaired(value)
  @repair(moved.lowest)
  moved.reference
}

// The frame is popped before the repair, so there's nothing to scan unless an older object moved.
fn Memory.leave_evicting(edit self, into: Local, value: Word) {
  spec object = (old @shadow).value_of(value)

  proved require value.is_in_stack() and @shadow.means(value, object)
  claim terminates
  claim @model() == (old self).model().without_frame().with_local(into, object)

  moved = @evict_unrepaired(value)
  @leave()
  @repair(moved.lowest)
  @set_local(into, moved.reference)
  @collect_if_due()
}

// Until they're repaired, the object's aliases go through its forwarding address.
inline fn Memory.evict_unrepaired(edit self, value: Word) -> Eviction {
  proved require value.is_in_stack() and @shadow.is_valid(value)

  eviction.evict(
    value,
    edit @stack.words,
    edit @heap,
    edit @sites,
    @options.pretenure,
    edit @shadow,
  )
}

inline fn Memory.repair(edit self, lowest: Int) {
  @stack.repair(lowest, @options.repair_words)
  proof shadows.stack_is_repaired(@shadow, old @stack.words, @heap.words, @stack.words)
}
