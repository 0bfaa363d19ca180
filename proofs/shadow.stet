// A lemma for each way that the words change, which says that the shadow still describes them.

part of shadow

// The layout depends only on how many locals each frame has, and how large each object's body is.
proof fn same_sizes_are_laid_out(shadow: Shadow, model: Model) {
  require shadow.is_laid_out()
  require model.frames.size == shadow.model.frames.size
  require every depth, locals in model.frames { locals.size == shadow.model.frames[depth].size }
  require model.objects.size == shadow.model.objects.size
  require every id in 0..model.objects.size {
    shadow.with_model(model).body_size(id) == shadow.body_size(id)
  }

  claim shadow.with_model(model).is_laid_out()
}

pub proof fn frame_is_pushed(
  shadow: Shadow,
  stack: [Word],
  heap: [Word],
  after: [Word],
  locals: [Value],
) {
  spec top = shadow.stack.size

  require shadow.describes(stack, heap), agree_below(stack, after, top)
  require top + locals.size <= after.size
  require every slot in top..top + locals.size { shadow.means(after[slot], locals[slot - top]) }

  claim shadow.with_frame(locals).describes(after, heap)
}

pub proof fn object_joins_stack(
  shadow: Shadow,
  stack: [Word],
  heap: [Word],
  after: [Word],
  fields: [Value],
) {
  spec top = shadow.stack.size

  require shadow.describes(stack, heap), agree_below(stack, after, top)
  require top + fields.size < after.size, fields.size < 1 << 32
  require after[top].is_number(), not after[top].has_bytes(), after[top].body_size() == fields.size
  require every slot in top + 1..top + 1 + fields.size {
    shadow.means(after[slot], fields[slot - top - 1])
  }

  claim shadow.with_object(:stack, after[top].site(), fields).describes(after, heap)
}

pub proof fn object_joins_heap(
  shadow: Shadow,
  stack: [Word],
  heap: [Word],
  after: [Word],
  fields: [Value],
) {
  spec top = shadow.heap.size

  require shadow.describes(stack, heap), agree_below(heap, after, top)
  require top + fields.size < after.size, fields.size < 1 << 32
  require after[top].is_number(), not after[top].has_bytes(), after[top].body_size() == fields.size
  require every slot in top + 1..top + 1 + fields.size {
    shadow.means(after[slot], fields[slot - top - 1])
  }

  claim shadow.with_object(:heap, after[top].site(), fields).describes(stack, after)
}

// A frame can go once nothing older refers into it.
pub proof fn frame_is_popped(shadow: Shadow, stack: [Word], heap: [Word], base: Size) {
  require shadow.describes(stack, heap)
  require shadow.bases.size > 1
  require base == shadow.bases[shadow.model.depth()]
  require every slot in 0..base { not stack[slot].is_in_stack_from(base) }
  require every slot in 0..shadow.heap.size { not heap[slot].is_in_stack() }
  claim shadow.without_frame().describes(stack, heap)
}

pub proof fn stack_field_is_set(
  shadow: Shadow,
  stack: [Word],
  heap: [Word],
  target: Word,
  field: Int,
  word: Word,
) {
  spec id = shadow.id_of(target)
  spec slot = target.address() + 1 + field

  require shadow.describes(stack, heap), shadow.is_valid(word)
  require target.is_in_stack(), shadow.label_at(target) == :header(id)
  require 0 <= field < shadow.field_count(id), slot < stack.size

  claim shadow.with_field(target, field, word).describes(stack.with_item_at(slot, word), heap)

  same_sizes_are_laid_out(shadow, shadow.with_field(target, field, word).model)
}

pub proof fn heap_field_is_set(
  shadow: Shadow,
  stack: [Word],
  heap: [Word],
  target: Word,
  field: Int,
  word: Word,
) {
  spec id = shadow.id_of(target)
  spec slot = target.address() + 1 + field

  require shadow.describes(stack, heap), shadow.is_valid(word)
  require target.is_in_heap(), shadow.label_at(target) == :header(id)
  require 0 <= field < shadow.field_count(id), slot < heap.size

  claim shadow.with_field(target, field, word).describes(stack, heap.with_item_at(slot, word))

  same_sizes_are_laid_out(shadow, shadow.with_field(target, field, word).model)
}

pub proof fn object_is_evicted(
  shadow: Shadow,
  stack: [Word],
  heap: [Word],
  after: [Word],
  address: Int,
  id: Int,
) {
  spec top = shadow.heap.size

  require shadow.describes(stack, heap), agree_below(heap, after, top), top <= 1 << 56
  require 0 <= address < shadow.stack.size, shadow.stack[address] == :header(id)
  require 0 <= id < shadow.homes.size
  require address + shadow.body_size(id) < stack.size, top + shadow.body_size(id) < after.size
  require every slot in top..top + 1 + shadow.body_size(id) {
    after[slot] == stack[slot - top + address]
  }

  claim shadow.with_eviction(address, id)
    .describes(stack.with_item_at(address, Word.in_heap(top)), after)
  claim shadow.with_eviction(address, id).is_evicted_from(shadow)
}

// A reference to the stack can be replaced by any other to the same object.
pub proof fn heap_field_is_redirected(
  shadow: Shadow,
  stack: [Word],
  heap: [Word],
  slot: Int,
  word: Word,
) {
  require shadow.describes(stack, heap), 0 <= slot < shadow.heap.size, heap[slot].is_in_stack()
  require shadow.means(word, shadow.value_of(heap[slot]))
  claim shadow.describes(stack, heap.with_item_at(slot, word))
}

// Where a local or a field of the stack may lead.
pub proof fn stack_slot_leads_to_object(shadow: Shadow, words: [Word], slot: Int) {
  require shadow.describes_stack(words), has_value(shadow.stack, slot)
  claim if words[slot].is_in_heap() { has_header(shadow.heap, words[slot].address()) }
  claim if words[slot].is_in_stack() {
    address = words[slot].address()
    address < shadow.stack.size
      and if words[address].is_in_heap() {
        has_header(shadow.heap, words[address].address())
          and shadow.describes_stack(words.with_item_at(slot, words[address]))
      } else {
        has_header(shadow.stack, address)
      }
  }
}

pub proof fn unreached_objects_die(shadow: Shadow, stack: [Word], heap: [Word], reached: Marks) {
  require shadow.describes_stack(stack), shadow.describes_heap(heap)
  require every slot in 0..shadow.heap.size { not heap[slot].is_in_stack() }
  require every slot, label in shadow.stack {
    if is_reached(label, slot, reached) and stack[slot].is_in_stack() {
      has_header(shadow.stack, stack[slot].address()) and reached.is_set(stack[slot].address())
    }
  }

  claim shadow.with_only_reached(reached).describes(stack, heap)
}

pub proof fn stack_is_repaired(shadow: Shadow, stack: [Word], heap: [Word], after: [Word]) {
  require shadow.describes(stack, heap), only_repaired(stack, after)
  claim shadow.describes(after, heap)
}

pub proof fn locals_mean_their_values(shadow: Shadow, stack: [Word], heap: [Word]) {
  spec base = shadow.bases[shadow.model.depth()]

  require shadow.describes(stack, heap)

  claim base + shadow.model.locals().size <= shadow.stack.size
  claim every slot in base..base + shadow.model.locals().size {
    shadow.means(stack[slot], shadow.model.local(slot - base))
  }
}

// What's at the end of a reference: a header and its fields, or a forwarding address.
pub proof fn reference_leads_to_object(
  shadow: Shadow,
  stack: [Word],
  heap: [Word],
  word: Word,
  field: Int,
) {
  require shadow.describes(stack, heap), shadow.is_valid(word)
  claim if word.is_in_stack() {
    shadow.has_object(shadow.stack, stack, word.address(), field)
  }

  claim if word.is_in_heap() { shadow.has_object(shadow.heap, heap, word.address(), field) }
}

pub spec fn Shadow.has_object(
  self,
  labels: [Label],
  words: [Word],
  address: Int,
  field: Int,
) -> Bool {
  0 <= address < labels.size <= words.size
    and @fits(labels[address], words[address])
    and if labels[address] is :header(id) {
      @body_size(id) < 1 << 32
        and address + @body_size(id) < labels.size
        and if 0 <= field < @body_size(id) {
          labels[address + 1 + field] == :field(id, field)
            and @fits(:field(id, field), words[address + 1 + field])
        }
    }
}

pub proof fn globals_and_tags_are_ignored(
  shadow: Shadow,
  stack: [Word],
  heap: [Word],
  model: Model,
) {
  require shadow.describes(stack, heap)
  require model.frames == shadow.model.frames, model.objects == shadow.model.objects
  claim shadow.with_model(model).describes(stack, heap)
}

pub proof fn header_is_at_home(shadow: Shadow, stack: [Word], heap: [Word], address: Int, id: Int) {
  require shadow.describes(stack, heap), shadow.heap.get(address) == Label.header(id)
  claim shadow.homes.get(id) == Home { area: :heap, address }
}
