// Copies objects from the stack to the heap's top, and leaves forwarding addresses. An eviction
// does that for good, and a tail call only until it has replaced its frame.

import ./heap { Heap }
import ./shadow as shadows { Shadow }
import ./word { Word, agree_below }

// Copies one object, unless it has already moved, and returns its forwarding address. `on_copy` is
// given the address and the header of an object that's copied.
pub inline fn copy_object(
  object: Word,
  edit stack: [Word],
  edit heap: Heap,
  edit shadow: ProofOnly<Shadow>,
  on_copy: fn(Int, Word),
) -> Word {
  proved require shadow.describes(stack, heap.words) and shadow.heap.size == heap.top
  proved require object.is_in_stack() and shadow.is_valid(object)
  claim shadow.describes(stack, heap.words) and shadow.heap.size == heap.top
  claim shadow.has_lifted_since(old shadow)
  claim result.is_in_heap() and shadow.means(result, (old shadow).value_of(object))
  claim heap.is_grown_from(old heap) and heap.recycled == old heap.recycled
  claim stack == (old stack).with_item_at(object.address(), result)

  address = object.stack_address()
  header = stack[address]
  if header.is_in_heap() { return header }
  on_copy(address, header)

  spec id = shadow.id_of(object)
  proof shadows.object_is_lifted(shadow, stack, heap.words, address, id)
  words = stack[address..address + 1 + header.body_size()]
  moved = heap.add_words(words.size)
  for at, value in words { heap.words[moved + at] = value }
  proof shadows.object_is_evicted(shadow, stack, old heap.words, heap.words, address, id)
  shadow = proof_only(shadow.with_eviction(address, id))
  stack[address] = Word.in_heap(moved)
  Word.in_heap(moved)
}

// Copies all that the heap's words from `start` on reach in the stack from `base` up.
//
// The copies are their own work list, as in Cheney's collector, so a long chain needs no recursion.
// The scan stops at what's already in the heap, since nothing there points into the stack.
pub inline fn copy_reached(
  start: Size,
  base: Size,
  edit stack: [Word],
  edit heap: Heap,
  edit shadow: ProofOnly<Shadow>,
  on_copy: fn(Int, Word),
) {
  proved require shadow.describes(stack, heap.words) and shadow.heap.size == heap.top
  proved require start <= heap.top

  // Every object has the contents that it had, and every reference leads to the same object.
  claim shadow.describes(stack, heap.words) and shadow.heap.size == heap.top
  claim shadow.has_lifted_since(old shadow)

  claim keeps_below(old heap, heap, start) and heap.recycled == old heap.recycled
  claim only_forwarded_between(old stack, stack, base, shadow.stack.size)
  claim every at in start..heap.top { not heap.words[at].is_in_stack_from(base) }

  var scan: Size = start
  while scan < heap.top {
    // A copy whose fields still refer to the stack is a whole object all the same.
    invariant shadow.describes(stack, heap.words) and shadow.heap.size == heap.top
    invariant shadow.has_lifted_since(old shadow)
    invariant keeps_below(old heap, heap, start)
    invariant only_forwarded_between(old stack, stack, base, shadow.stack.size)
    invariant start <= scan
      and every at in start..scan { not heap.words[at].is_in_stack_from(base) }

    // Each object that's copied gives up its header for a forwarding address.
    decreases (stack.count(value => not value.is_in_heap()), heap.top - scan)

    value = heap.words[scan]
    if value.is_in_stack_from(base) {
      spec before = shadow
      moved = copy_object(value, edit stack, edit heap, edit shadow, on_copy)
      proof shadows.lifts_add_up(old shadow, before, shadow)
      proof shadows.heap_field_is_redirected(shadow, stack, heap.words, scan, moved)
      heap.words[scan] = moved
    }

    scan += 1
  }
}

// The heap hasn't shrunk, and has changed only from `start` on.
spec fn keeps_below(before: Heap, after: Heap, start: Int) -> Bool {
  after.top >= before.top
    and agree_below(before.words, after.words, start)
    and (after.kept, after.unchanged_below) == (before.kept, before.unchanged_below)
}

// Each word is as it was, unless it's from `start` to `end` and has become a heap reference.
spec fn only_forwarded_between(before: [Word], after: [Word], start: Int, end: Int) -> Bool {
  after.size == before.size and every at, value in after {
    value == before[at] or start <= at < end and value.is_in_heap()
  }
}
