// Moves an escaping object out of the stack.

import ./heap { Heap }
import ./shadow as shadows { Shadow }
import ./sites { SiteRecord, only_pretenured }
import ./word { Word, avoids_stack, only_forwarded }

// `reference` is where the escaping object is now. `lowest` is the lowest stack address that an
// object left, or the size of the stack's words if none did.
pub data Eviction { reference: Word, lowest: Int }

// Moves the stack object that `root` refers to, and every stack object that it reaches, to the end
// of the heap.
//
// The copies are their own work list, as in Cheney's collector, so a long chain needs no recursion.
// The scan stops at what's already in the heap, since nothing there points into the stack.
pub fn evict(
  root: Word,
  edit stack: [Word],
  edit heap: Heap,
  edit sites: [SiteRecord],
  may_pretenure: Bool,
  edit shadow: ProofOnly<Shadow>,
) -> Eviction {
  proved require shadow.describes(stack, heap.words) and shadow.heap.size == heap.top
  proved require root.is_in_stack() and shadow.is_valid(root)

  // Every object has the contents that it had, and every reference leads to the same object.
  claim shadow.describes(stack, heap.words) and shadow.heap.size == heap.top
  claim shadow.is_evicted_from(old shadow)
  claim shadow.means(result.reference, (old shadow).value_of(root))

  claim heap.is_grown_from(old heap) and only_pretenured(old sites, sites)
  claim every slot in shadow.stack.size..stack.size { stack[slot] == (old stack)[slot] }
  claim result.reference.is_in_heap() and only_forwarded(old stack, stack)
  claim if avoids_stack(old heap.words[..heap.top]) { avoids_stack(heap.words[..heap.top]) }

  var scan = heap.top, lowest: Int = stack.size
  reference =
    move_out(root, edit stack, edit heap, edit sites, may_pretenure, edit lowest, edit shadow)
  while scan < heap.top {
    // A copy whose fields still refer to the stack is a whole object all the same.
    invariant shadow.describes(stack, heap.words) and shadow.heap.size == heap.top

    // Values that are staged above the stack's top are left alone.
    invariant every slot in shadow.stack.size..stack.size { stack[slot] == (old stack)[slot] }

    // What the scan has passed no longer refers to the stack.
    invariant if avoids_stack(old heap.words[..heap.top]) {
      every at in 0..scan { not heap.words[at].is_in_stack() }
    }

    // Each object that's copied gives up its header for a forwarding address.
    decreases (stack.count(value => not value.is_in_heap()), heap.top - scan)

    value = heap.words[scan]
    if value.is_in_stack() {
      moved =
        move_out(value, edit stack, edit heap, edit sites, may_pretenure, edit lowest, edit shadow)
      proof shadows.heap_field_is_redirected(shadow, stack, heap.words, scan, moved)
      heap.words[scan] = moved
    }

    scan += 1
  }

  Eviction { reference, lowest }
}

// Copies one object to the heap, unless it has already moved, and returns its forwarding address.
inline fn move_out(
  object: Word,
  edit stack: [Word],
  edit heap: Heap,
  edit sites: [SiteRecord],
  may_pretenure: Bool,
  edit lowest: Int,
  edit shadow: ProofOnly<Shadow>,
) -> Word {
  proved require shadow.describes(stack, heap.words) and shadow.heap.size == heap.top
  proved require object.is_in_stack() and shadow.is_valid(object)
  claim shadow.describes(stack, heap.words) and shadow.heap.size == heap.top
  claim shadow.is_evicted_from(old shadow)
  claim result.is_in_heap() and shadow.means(result, (old shadow).value_of(object))
  claim heap.is_grown_from(old heap) and only_pretenured(old sites, sites)
  claim every slot in shadow.stack.size..stack.size { stack[slot] == (old stack)[slot] }

  address = object.stack_address()
  header = stack[address]
  if header.is_in_heap() { return header }

  sites[header.site()].note_eviction(may_pretenure)
  lowest = min(lowest, address)
  copy_to_heap(address, edit stack, edit heap, edit shadow)
}

// Copies the object at `address` to the heap's top, and returns the forwarding address that it
// leaves.
pub inline fn copy_to_heap(
  address: Int,
  edit stack: [Word],
  edit heap: Heap,
  edit shadow: ProofOnly<Shadow>,
) -> Word {
  proved require shadow.describes(stack, heap.words) and shadow.heap.size == heap.top
  proved require shadows.has_header(shadow.stack, address)

  spec id = shadows.owner(shadow.stack, address)
  words = stack[address..address + 1 + stack[address].body_size()]
  moved = heap.add_words(words.size)
  for at, value in words { heap.words[moved + at] = value }
  proof shadows.object_is_evicted(shadow, stack, old heap.words, heap.words, address, id)
  shadow = proof_only(shadow.with_eviction(address, id))
  stack[address] = Word.in_heap(moved)
  Word.in_heap(moved)
}
