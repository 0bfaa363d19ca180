// Moves an escaping object out of the stack.

import ./sites { SiteRecord }
import ./word { Word, avoids_stack, only_forwarded }

// `reference` is where the escaping object is now. `lowest` is the lowest stack address that an
// object left, or the stack's size if none did.
pub data Eviction { reference: Word, lowest: Int }

// Moves the stack object that `root` refers to, and every stack object that it reaches, to the end
// of the heap.
//
// The copies are their own work list, as in Cheney's collector, so a long chain needs no recursion.
// The scan stops at what's already in the heap, since nothing there points into the stack.
pub fn evict(
  root: Word,
  edit stack: [Word],
  edit heap: List<Word>,
  edit sites: [SiteRecord],
) -> Eviction {
  tested claim result.reference.is_in_heap() and only_forwarded(old stack, stack)
  tested claim if avoids_stack(old heap) { avoids_stack(heap) }

  var scan = heap.size, lowest: Int = stack.size
  reference = move_out(root.stack_address(), edit stack, edit heap, edit sites, edit lowest)
  while scan < heap.size {
    invariant scan <= heap.size and only_forwarded(old stack, stack)
    invariant if avoids_stack(old heap) {
      every at in 0..scan { not heap[at].is_in_stack() }
    }

    if heap[scan].is_in_stack() {
      address = heap[scan].stack_address()
      heap[scan] = move_out(address, edit stack, edit heap, edit sites, edit lowest)
    }

    scan += 1
  }

  Eviction { reference, lowest }
}

// Copies one object to the heap, unless it has already moved, and returns its forwarding address.
fn move_out(
  address: Int,
  edit stack: [Word],
  edit heap: List<Word>,
  edit sites: [SiteRecord],
  edit lowest: Int,
) -> Word {
  header = stack[address]
  if not header.is_in_heap() {
    sites[header.site()].note_eviction()
    lowest = min(lowest, address)
  }

  word.forward(address, edit stack, edit heap)
}
