// Runs the collector when the heap has grown enough.

part of nursery

// The collector moves heap objects, so this comes last in a method, when it holds no more
// addresses.
inline fn Memory.collect_if_due(edit self) {
  if @heap.top > @heap.pause_at { @pause() }
}

fn Memory.pause(edit self) {
  claim terminates
  claim @model() == (old self).model() and @shadow.has_evicted_nothing_since(old @shadow)

  if @heap.counted_words() > @heap.collect_at {
    @collect()
  } else {
    @collector.recycle(edit @stack, edit @globals, edit @heap, edit @shadow)
  }
}
