// Finishes a tail call once its arguments are staged. pacing.stet decides whether the frame's
// objects move, and handover.stet moves them.

part of nursery

// The older frames, the heap and the sites are as they were, and nothing has been evicted.
spec fn Memory.has_only_replaced_frame(self, before: Memory) -> Bool {
  @stack.has_older_frames_of(before.stack)
    and (@heap.top, @heap.recycled) == (before.heap.top, before.heap.recycled)
    and @collections == before.collections
    and identical(@sites, before.sites)
    and @shadow.has_evicted_nothing_since(before.shadow)
}

// Finishes a tail call whose `staged` arguments need nothing of the running frame.
inline fn Memory.free_frame(
  edit self,
  local_count: Size,
  staged: Size,
  locals: ProofOnly<[Value]>,
) {
  proved require locals.size == local_count and @shadow.has_staged(@stack.words, staged, locals)
  proved require every slot in @stack.top..@stack.top + staged {
    not @stack.words[slot].is_in_stack_from(@stack.base)
  }

  claim @model() == (old self).model().with_tail_frame(locals)
    and @has_only_replaced_frame(old self)
  claim @stack.top == @stack.base + local_count

  @pacing.note_freed_frame(@stack.depth)
  @stack.replace_frame(local_count, staged)
  proof shadows.frame_is_replaced(
    @shadow,
    old @stack.words,
    @heap.words,
    @stack.words,
    @stack.base,
    locals,
  )
  @shadow = proof_only(@shadow.with_replaced_frame(locals))
}

// Finishes a tail call whose `staged` arguments refer into the running frame.
fn Memory.hand_over(edit self, local_count: Size, staged: Size, locals: ProofOnly<[Value]>) {
  proved require locals.size == local_count and @shadow.has_staged(@stack.words, staged, locals)
  claim terminates
  claim @model() == (old self).model().with_tail_frame(locals)
    and @has_only_replaced_frame(old self)

  added = @heap.counted_words() + @collected_words
  plan = @pacing.plan(edit @stack, local_count, staged, added, @options.frame_words)
  if plan is :stay {
    @stack.replace_locals(local_count, staged)
    proof shadows.locals_are_replaced(@shadow, old @stack.words, @heap.words, @stack.words, locals)
    @shadow = proof_only(@shadow.with_replaced_locals(locals))
  } else {
    moved = handover.move_objects(
      edit @stack,
      edit @heap,
      local_count,
      staged,
      adds_spare_nils: plan is :move_with_spare_nils,
      locals: locals,
      shadow: edit @shadow,
    )
    @pacing.note_move(@stack, moved, added, @options.frame_words)
  }
}
