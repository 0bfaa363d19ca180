// Hands a frame's objects to the callee of its tail call. The frame is over, but the arguments may
// still reach some of them, and passing an object down never evicts it.

import ./copying
import ./heap { Heap }
import ./model { Value }
import ./pacing
import ./shadow as shadows { Shadow, is_lowered }
import ./stack { Stack, points_below }
import ./word { Word, agree_below }

// Replaces the running frame with the callee's, whose `staged` arguments are above the top. The
// objects that they reach in the frame go above the new locals, and it returns how many words they
// take. It never looks at the others.
//
// The new frame overlaps the old one, so the objects wait in words that are borrowed from the heap.
pub inline fn move_objects(
  edit stack: Stack,
  edit heap: Heap,
  local_count: Size,
  staged: Size,
  adds_spare_nils: Bool,
  locals: ProofOnly<[Value]>,
  edit shadow: ProofOnly<Shadow>,
) -> Size {
  proved require shadow.describes(stack.words, heap.words) and shadow.has_frames_of(stack)
  proved require shadow.heap.size == heap.top and word.avoids_stack(heap.words[..heap.top])
  proved require points_below(stack.words, stack.base)
  proved require locals.size == local_count and shadow.has_staged(stack.words, staged, locals)
  claim shadow.describes(stack.words, heap.words) and shadow.has_frames_of(stack)
  claim shadow.model == (old shadow).model.with_tail_frame(locals)
  claim shadow.heap == old shadow.heap and shadow.has_evicted_nothing_since(old shadow)
  claim stack.has_older_frames_of(old stack) and points_below(stack.words, stack.top)
  claim heap.is_grown_from(old heap)
    and (heap.top, heap.recycled) == (old heap.top, old heap.recycled)

  start = heap.top
  lift_reached(edit stack.words, stack.base, stack.top, staged, edit heap, locals, edit shadow)

  spec lifted = stack.words
  stack.replace_frame(local_count, staged)
  proof shadows.frame_is_replaced(shadow, lifted, heap.words, stack.words, stack.base, locals)
  shadow = proof_only(shadow.with_replaced_frame(locals))

  moved = heap.top - start
  if adds_spare_nils {
    spec unspaced = stack.words
    spare = pacing.spare_nil_count(moved)
    stack.add_spare_nils(spare)
    proof shadows.spare_words_are_added(shadow, unspaced, heap.words, stack.words, spare)
    shadow = proof_only(shadow.with_spare_words(spare))
  }

  spec replaced = stack.words
  lower_into_frame(edit stack, heap.words[..heap.top], start)
  proof shadows.objects_are_lowered(shadow, replaced, heap.words, stack.words, start)
  shadow = proof_only(shadow.with_lowered(start))
  heap.top = start
  moved
}

// Copies what the staged arguments reach above `base` to the heap's top. It isn't an eviction, so
// no site pays for it.
inline fn lift_reached(
  edit stack: [Word],
  base: Size,
  top: Size,
  staged: Size,
  edit heap: Heap,
  locals: ProofOnly<[Value]>,
  edit shadow: ProofOnly<Shadow>,
) {
  proved require shadow.describes(stack, heap.words) and shadow.heap.size == heap.top
  proved require base <= top
    and top == shadow.stack.size
    and shadow.has_staged(stack, staged, locals)
  claim shadow.describes(stack, heap.words) and shadow.heap.size == heap.top
  claim shadow.has_lifted_since(old shadow) and shadow.has_staged(stack, staged, locals)
  claim heap.is_grown_from(old heap) and heap.recycled == old heap.recycled
  claim agree_below(old stack, stack, base)

  // Nothing that the callee gets refers into the frame any more.
  claim every slot in top..top + staged { not stack[slot].is_in_stack_from(base) }
  claim every at in old heap.top..heap.top { not heap.words[at].is_in_stack_from(base) }

  start = heap.top
  for slot in top..top + staged {
    invariant shadow.describes(stack, heap.words) and shadow.heap.size == heap.top
    invariant shadow.has_lifted_since(old shadow) and shadow.has_staged(stack, staged, locals)
    invariant heap.is_grown_from(old heap) and agree_below(old stack, stack, base)

    // The arguments that are done refer to the copies.
    invariant every done in top..slot { not stack[done].is_in_stack_from(base) }

    value = stack[slot]
    if value.is_in_stack_from(base) {
      moved = copying.copy_object(value, edit stack, edit heap, edit shadow, (_, _) => {})
      stack[slot] = moved
    }
  }

  copying.copy_reached(start, base, edit stack, edit heap, edit shadow, (_, _) => {})
}

// Adds the heap's objects from `start` on to a frame that has no objects.
inline fn lower_into_frame(edit stack: Stack, heap: [Word], start: Size) {
  spec old_top = old stack.top

  claim stack.has_older_frames_of(old stack) and stack.local_count == old stack.local_count
  claim stack.top == old_top + heap.size - start
  claim every slot in stack.base..old_top {
    is_lowered((old stack.words)[slot], stack.words[slot], start, old_top)
  }

  claim every slot in old_top..stack.top {
    is_lowered(heap[slot - old_top + start], stack.words[slot], start, old_top)
  }

  (base, top, lifted) = (stack.base, stack.top, heap[start..])
  if top + lifted.size > stack.words.size { word.grow(edit stack.words, top + lifted.size) }
  for slot in base..top { stack.words[slot] = lowered(stack.words[slot], start, top) }
  for at, value in lifted { stack.words[top + at] = lowered(value, start, top) }
  stack.top = top + lifted.size
}

// What a word becomes when the heap's objects from `start` on move to the stack at `destination`.
inline fn lowered(value: Word, start: Size, destination: Size) -> Word {
  claim is_lowered(value, result, start, destination)

  if value.is_in_heap() and value.heap_address() >= start {
    Word.in_stack(value.heap_address() - start + destination)
  } else {
    value
  }
}
