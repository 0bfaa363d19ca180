// A copying collector for the heap. Its work depends on what's alive, and not on the garbage.

import ./stack { Stack }
import ./word { Word, avoids_stack, forward, only_forwarded }

// Copies each object in `from` that a local or a global can reach to `to`, and updates the
// references to it.
pub fn collect(edit stack: Stack, edit globals: [Word], edit from: [Word], edit to: List<Word>) {
  tested claim stack.is_forwarded_from(old stack)
  tested claim if avoids_stack(old from) and avoids_stack(old to) {
    avoids_stack(from) and avoids_stack(to)
  }

  tested claim only_forwarded(old globals, globals)

  for edit value in globals {
    invariant if avoids_stack(old from) and avoids_stack(old to) {
      avoids_stack(from) and avoids_stack(to)
    }

    if value.is_in_heap() { value = forward(value.heap_address(), edit from, edit to) }
  }

  trace_stack(edit stack, edit from, edit to)

  var scan = 0
  while scan < to.size {
    value = to[scan]
    if value.is_in_heap() { to[scan] = forward(value.heap_address(), edit from, edit to) }
    scan += 1
  }
}

// A run of stack words that hold values: a frame's locals, or an object's fields.
data Span { start: Int, size: Int }

// Follows references from the locals through the stack's objects, and repairs each one on the way.
// Taking every stack word as a root would be simpler, but a dead object in a long-lived frame would
// then keep its part of the heap for good.
//
// Dead objects and forwarding addresses are left with stale heap addresses. Nothing that's alive
// refers to either once this is done, so those are never followed.
fn trace_stack(edit stack: Stack, edit from: [Word], edit to: List<Word>) {
  tested claim stack.is_forwarded_from(old stack)
  tested claim if avoids_stack(old from) and avoids_stack(old to) {
    avoids_stack(from) and avoids_stack(to)
  }

  var is_reached = List.filled(stack.top, false)
  var pending =
    stack.callers[..stack.depth].map(frame => Span { start: frame.base, size: frame.local_count })
  pending.push(Span { start: stack.base, size: stack.local_count })

  while pending.pop() is some(span) {
    invariant if avoids_stack(old from) and avoids_stack(old to) {
      avoids_stack(from) and avoids_stack(to)
    }

    for slot in span.start..span.start + span.size {
      value = stack.resolve(stack.words[slot])
      if value.is_in_heap() {
        stack.words[slot] = forward(value.heap_address(), edit from, edit to)
      } else if value.is_in_stack() and not is_reached[value.stack_address()] {
        address = value.stack_address()
        is_reached[address] = true
        pending.push(Span { start: address + 1, size: stack.words[address].field_count() })
      }
    }
  }
}
