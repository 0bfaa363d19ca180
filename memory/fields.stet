// Reads and writes an object's fields. A store that plainly evicts nothing is inlined into the
// interpreter, and the slow half handles the rest.

part of nursery

// Why a load or a store fails, if it does.
spec fn missing_field(model: Model, object: Local, field: Int) -> Fault {
  require -(1 << 63) <= field < 1 << 63

  if model.local(object) is :object(_) { :no_such_field(field) } else { :not_an_object }
}

inline fn Memory.field_of(self, object: Word, field: Int) -> Word fails Fault {
  spec value = @shadow.value_of(object)

  proved require @shadow.is_valid(object)
  claim if value is :object(id) {
    if @model().object(id).fields.get(field) is some(held) {
      succeeds and @shadow.means(result, held)
    } else {
      fails :no_such_field(field)
    }
  } else {
    fails :not_an_object
  }

  var moved = object
  if object.is_in_stack() {
    address = object.stack_address()
    if has_field(@stack.words[..@stack.top], address, field) {
      return @stack.words[address + 1 + field]
    }

    moved = @stack.words[address]
    if not moved.is_in_heap() { fail :no_such_field(field) }
  } else if not object.is_object() {
    fail :not_an_object
  }

  @heap.words[field_slot(@heap.words[..@heap.top], moved.heap_address(), field)]
}

// Whether the object at `address` has this field, and hasn't been evicted. The field of an object
// is always inside `words`, but testing that first makes one test do for both indexes.
inline fn has_field(words: [Word], address: Int, field: Int) -> Bool {
  0 <= field < 1 << 32 and address + 1 + field < words.size and words[address].has_field(field)
}

// The index of an object's field in `words`, which is the stack or the heap that holds the object.
inline fn field_slot(words: [Word], address: Int, field: Int) -> Int fails Fault {
  if not has_field(words, address, field) { fail :no_such_field(field) }
  address + 1 + field
}

// Whether `from` refers into a frame, and `object` is in the heap or below where that frame begins.
spec fn Memory.would_escape(self, object: Local, from: Local) -> Bool {
  if not (0 <= object < @stack.local_count and 0 <= from < @stack.local_count) { return false }
  (target, value) = (@stack.local(object), @stack.local(from))
  value.is_in_stack()
    and (@shadow.is_in_heap(target) or @stack.has_frame_between(target.address(), value.address()))
}

// Handles a store that plainly evicts nothing.
inline fn Memory.store_quickly(edit self, object: Local, field: Int, from: Local)
    fails fast_path.Missed {
  spec before = (old self).model()

  claim if succeeds {
    before.field(object, field) is not none and @model() == before.with_store(object, field, from)
  }

  claim if fails { identical(self, old self) }
  claim @shadow.has_evicted_nothing_since(old @shadow)

  target = @local(object)
  if target.is_in_stack() {
    value = @local(from)
    fast_path.needs(target.is_in_stack_from(@stack.base) or value <= target)
    fast_path.needs(has_field(@stack.words[..@stack.top], target.stack_address(), field))
    @store_in_stack(target, field, value)
  } else {
    fast_path.needs(target.is_object())
    value = @local(from)
    fast_path.needs(not value.is_in_stack())
    fast_path.needs(has_field(@heap.words[..@heap.top], target.heap_address(), field))
    @store_in_heap(target, field, value)
  }
}

fn Memory.store_slowly(edit self, object: Local, field: Int, from: Local) fails Fault {
  spec before = (old self).model()

  claim terminates
  claim succeeds == (before.field(object, field) is not none)
  claim @model() == before.with_store(object, field, from)
  claim if fails fault {
    fault == missing_field(before, object, field) and identical(self, old self)
  }

  claim if not (old self).would_escape(object, from) {
    @shadow.has_evicted_nothing_since(old @shadow)
  }

  target = @object_in(object)
  value = @local(from)
  proof shadows.reference_leads_to_object(@shadow, @stack.words, @heap.words, target, field)
  if target.is_in_heap() {
    _ = field_slot(@heap.words[..@heap.top], target.heap_address(), field)
    moved = @off_stack(value)
    @store_in_heap(target, field, moved)
    @collect_if_due()
    return
  }

  slot = field_slot(@stack.words[..@stack.top], target.stack_address(), field)
  if value.is_in_stack() and @stack.is_younger(value.stack_address(), slot) {
    @store_in_older_frame(target, field, value)
  } else {
    @store_in_stack(target, field, value)
  }
}

inline fn Memory.store_in_heap(edit self, target: Word, field: Int, held: Word) {
  spec id = (old @shadow).id_of(target)

  proved require target.is_in_heap() and @shadow.label_at(target) == :header(id)
  proved require 0 <= field < @shadow.field_count(id)
    and @shadow.is_valid(held)
    and not held.is_in_stack()
  claim @shadow == (old @shadow).with_field(target, field, held)
  claim @shadow.has_evicted_nothing_since(old @shadow)

  @heap.store(target.heap_address() + 1 + field, held)
  proof shadows.heap_field_is_set(@shadow, @stack.words, old @heap.words, target, field, held)
  @shadow = proof_only(@shadow.with_field(target, field, held))
}

inline fn Memory.store_in_stack(edit self, target: Word, field: Int, held: Word) {
  spec id = (old @shadow).id_of(target)

  proved require target.is_in_stack() and @shadow.label_at(target) == :header(id)
  proved require 0 <= field < @shadow.field_count(id) and @shadow.is_valid(held)
  proved require not (held.is_in_stack()
    and @stack.has_frame_between(target.address(), held.address()))
  claim @shadow == (old @shadow).with_field(target, field, held)
  claim @shadow.has_evicted_nothing_since(old @shadow)

  @stack.words[target.stack_address() + 1 + field] = held
  proof shadows.stack_field_is_set(@shadow, old @stack.words, @heap.words, target, field, held)
  @shadow = proof_only(@shadow.with_field(target, field, held))
}

// The value may reach the target, which is then evicted too. So the field is cleared first, to
// leave its old value behind, and is written wherever the target ends up.
inline fn Memory.store_in_older_frame(edit self, target: Word, field: Int, held: Word) {
  spec id = (old @shadow).id_of(target)

  proved require target.is_in_stack() and @shadow.label_at(target) == :header(id)
  proved require 0 <= field < @shadow.field_count(id)
    and @shadow.is_valid(held)
    and held.is_in_stack()
  claim terminates
  claim @model() == (old @shadow).with_field(target, field, held).model

  @store_in_stack(target, field, nil)
  moved = @evict_unrepaired(held)
  header = @stack.words[target.stack_address()]
  if header.is_in_heap() {
    @store_in_heap(header, field, moved.reference)
  } else {
    @store_in_stack(target, field, moved.reference)
  }

  @repair(moved.lowest)
  @collect_if_due()
}
