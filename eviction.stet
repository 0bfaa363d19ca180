// Moves an escaping object out of the stack.

import ./copying
import ./heap { Heap }
import ./shadow { Shadow }
import ./sites { SiteRecord, only_pretenured }
import ./word { Word, avoids_stack, only_forwarded }

// `reference` is where the escaping object is now. `lowest` is the lowest stack address that an
// object left, or the size of the stack's words if none did.
pub data Eviction { reference: Word, lowest: Int }

// Moves the stack object that `root` refers to, and every stack object that it reaches, to the end
// of the heap.
pub fn evict(
  root: Word,
  edit stack: [Word],
  edit heap: Heap,
  edit sites: [SiteRecord],
  may_pretenure: Bool,
  edit shadow: ProofOnly<Shadow>,
) -> Eviction {
  proved require shadow.describes(stack, heap.words) and shadow.heap.size == heap.top
  proved require root.is_in_stack() and shadow.is_valid(root)

  // Every object has the contents that it had, and every reference leads to the same object.
  claim shadow.describes(stack, heap.words) and shadow.heap.size == heap.top
  claim shadow.is_evicted_from(old shadow)
  claim shadow.means(result.reference, (old shadow).value_of(root))

  claim heap.is_grown_from(old heap) and only_pretenured(old sites, sites)
  claim every slot in shadow.stack.size..stack.size { stack[slot] == (old stack)[slot] }
  claim result.reference.is_in_heap() and only_forwarded(old stack, stack)
  claim if avoids_stack(old heap.words[..heap.top]) { avoids_stack(heap.words[..heap.top]) }

  start = heap.top
  var lowest: Int = stack.size
  reference = copying.copy_object(root, edit stack, edit heap, edit shadow, (address, header) => {
    note_eviction(address, header, edit sites, may_pretenure, edit lowest)
  })

  copying.copy_reached(start, 0, edit stack, edit heap, edit shadow, (address, header) => {
    invariant only_pretenured(old sites, sites)

    note_eviction(address, header, edit sites, may_pretenure, edit lowest)
  })

  Eviction { reference, lowest }
}

inline fn note_eviction(
  address: Int,
  header: Word,
  edit sites: [SiteRecord],
  may_pretenure: Bool,
  edit lowest: Int,
) {
  claim only_pretenured(old sites, sites)

  sites[header.site()].note_eviction(may_pretenure)
  lowest = min(lowest, address)
}
