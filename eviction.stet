// Moves an escaping object out of the stack.

import ./heap { Heap }
import ./sites { SiteRecord }
import ./word { Word, avoids_stack, only_forwarded }

// `reference` is where the escaping object is now. `lowest` is the lowest stack address that an
// object left, or the size of the stack's words if none did.
pub data Eviction { reference: Word, lowest: Int }

// Moves the stack object that `root` refers to, and every stack object that it reaches, to the end
// of the heap.
//
// The copies are their own work list, as in Cheney's collector, so a long chain needs no recursion.
// The scan stops at what's already in the heap, since nothing there points into the stack.
pub fn evict(
  root: Word,
  edit stack: [Word],
  edit heap: Heap,
  edit sites: [SiteRecord],
  may_pretenure: Bool,
) -> Eviction {
  claim result.reference.is_in_heap() and only_forwarded(old stack, stack)
  claim if avoids_stack(old heap.words[..heap.top]) { avoids_stack(heap.words[..heap.top]) }

  var scan = heap.top, lowest: Int = stack.size
  reference = move_out(root, edit stack, edit heap, edit sites, may_pretenure, edit lowest)
  while scan < heap.top {
    invariant scan <= heap.top and only_forwarded(old stack, stack)
    invariant if avoids_stack(old heap.words[..heap.top]) {
      every at in 0..scan { not heap.words[at].is_in_stack() }
    }

    // Each object that's copied gives up its header for a forwarding address.
    decreases (stack.count(value => not value.is_in_heap()), heap.top - scan)

    value = heap.words[scan]
    if value.is_in_stack() {
      heap.words[scan] =
        move_out(value, edit stack, edit heap, edit sites, may_pretenure, edit lowest)
    }

    scan += 1
  }

  Eviction { reference, lowest }
}

// Copies one object to the heap, unless it has already moved, and returns its forwarding address.
inline fn move_out(
  object: Word,
  edit stack: [Word],
  edit heap: Heap,
  edit sites: [SiteRecord],
  may_pretenure: Bool,
  edit lowest: Int,
) -> Word {
  address = object.stack_address()
  header = stack[address]
  if header.is_in_heap() { return header }

  sites[header.site()].note_eviction(may_pretenure)
  lowest = min(lowest, address)
  words = stack[address..address + 1 + header.field_count()]
  moved = heap.add_words(words.size)
  for at, value in words { heap.words[moved + at] = value }
  stack[address] = Word.in_heap(moved)
  Word.in_heap(moved)
}
