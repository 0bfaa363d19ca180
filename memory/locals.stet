// Reads and writes the running frame's locals, and finds the objects that they hold.

part of nursery

inline fn Memory.local(self, local: Local) -> Word {
  claim result == @stack.local(local) and @shadow.means(result, @model().local(local))

  @stack.local(local)
}

inline fn Memory.set_local(edit self, into: Local, held: Word) {
  spec value = (old @shadow).value_of(held)

  proved require @shadow.is_valid(held)
  claim 0 <= into < (old self).model().locals().size
  claim @model() == (old self).model().with_local(into, value)

  @stack.local(into) = held
  @shadow = proof_only(@shadow.with_model(@shadow.model.with_local(into, value)))
}

inline fn Memory.stage(edit self, locals: [Local]) {
  proved require @stack.top + locals.size <= @stack.words.size
  claim identical(self, Memory { ..old self, stack: @stack })
  claim @stack.has_older_frames_of(old @stack) and @stack.top == old @stack.top
  claim @stack.local_count == old @stack.local_count
    and word.agree_below(old @stack.words, @stack.words, @stack.top)
  claim @shadow.has_staged(@stack.words, locals.size, @model().values(locals, locals.size))
  claim every at, local in locals {
    0 <= local < @stack.local_count and @stack.words[@stack.top + at] == @stack.local(local)
  }

  @stack.stage(locals)
}

// Returns the reference to where a local's object is now.
fn Memory.object_in(self, local: Local) -> Word fails Fault {
  claim if @model().local(local) is :object(id) {
    succeeds and @shadow.label_at(result) == :header(id)
  } else {
    fails :not_an_object
  }

  claim if succeeds { @shadow.means(result, @model().local(local)) }

  value = @stack.resolve(@local(local))
  if not value.is_object() { fail :not_an_object }
  value
}

// The object's one copy is in the heap, or between where that frame and the next begin.
spec fn Memory.has_object_in(self, location: Location, id: Int) -> Bool {
  home = @shadow.homes.get(id) else return false
  match location {
    :heap => home.area == :heap
    :frame(depth) => home.area == :stack
      and @shadow.bases.get(depth) is some(base)
      and base <= home.address < (@shadow.bases.get(depth + 1) else @stack.top)
  }
}

fn Memory.header(self, object: Local) -> Word fails Fault {
  claim if @model().local(object) is :object(id) {
    succeeds and @shadow.fits(:header(id), result)
  } else {
    fails :not_an_object
  }

  @header_at(@object_in(object))
}

inline fn Memory.header_at(self, reference: Word) -> Word {
  if reference.is_in_stack() { return @stack.words[reference.stack_address()] }
  @heap.words[reference.heap_address()]
}
