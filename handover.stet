// Hands a frame's objects to the callee of its tail call. The frame is over, but the arguments may
// still reach some of them, and passing an object down never evicts it.

import ./eviction
import ./heap { Heap }
import ./shadow { Shadow }
import ./stack { Stack }
import ./word { Word }

// Replaces the running frame with the callee's, whose `staged` arguments are above the top. The
// objects that they reach in the frame go just above the new locals. It never looks at the others.
//
// The new frame overlaps the old one, so the objects wait in the heap's spare words in between.
pub fn move_objects(
  edit stack: Stack,
  edit heap: Heap,
  local_count: Size,
  staged: Size,
  edit shadow: ProofOnly<Shadow>,
) {
  start = heap.top
  lift_reached(edit stack.words, stack.base, stack.top, staged, edit heap, edit shadow)
  stack.replace_frame(local_count, staged)
  lower_into_frame(edit stack, heap.words[start..heap.top], start)
  heap.top = start
}

// Copies what the staged arguments reach above `base` to the heap's top, as an eviction would.
inline fn lift_reached(
  edit stack: [Word],
  base: Size,
  top: Size,
  staged: Size,
  edit heap: Heap,
  edit shadow: ProofOnly<Shadow>,
) {
  var scan = heap.top
  for slot in top..top + staged {
    stack[slot] = lift(stack[slot], edit stack, base, edit heap, edit shadow)
  }

  while scan < heap.top {
    value = lift(heap.words[scan], edit stack, base, edit heap, edit shadow)
    heap.words[scan] = value
    scan += 1
  }
}

// Returns the value in a form that doesn't refer into the frame at `base`.
inline fn lift(
  value: Word,
  edit stack: [Word],
  base: Size,
  edit heap: Heap,
  edit shadow: ProofOnly<Shadow>,
) -> Word {
  if not value.is_in_stack_from(base) { return value }
  header = stack[value.stack_address()]
  if header.is_in_heap() { return header }
  eviction.copy_to_heap(value.stack_address(), edit stack, edit heap, edit shadow)
}

// Adds the objects that were lifted to `start` to a frame that has only its locals.
inline fn lower_into_frame(edit stack: Stack, lifted: [Word], start: Size) {
  (base, top) = (stack.base, stack.top)
  if top + lifted.size > stack.words.size { word.grow(edit stack.words, top + lifted.size) }
  for slot in base..top { stack.words[slot] = lowered(stack.words[slot], start, top) }
  for at, value in lifted { stack.words[top + at] = lowered(value, start, top) }
  stack.top = top + lifted.size
}

// What a word becomes when the heap's objects from `start` on move to the stack at `destination`.
inline fn lowered(value: Word, start: Size, destination: Size) -> Word {
  if value.is_in_heap() and value.heap_address() >= start {
    Word.in_stack(value.heap_address() - start + destination)
  } else {
    value
  }
}
