// Ties the words of the stack and the heap to the model, by a label that says what each one stands
// for. Evicting and collecting move the labels along with the words, and leave the model alone.
//
// This is only for proofs, and none of it is built.

import ./heap { Heap }
import ./marks { Marks }
import ./model { Model, Value }
import ./packing
import ./stack { Stack }
import ./word { Word, agree_below, bytes_per_word, nil, only_repaired, only_bytes_differ }

part proofs/shadow, proofs/bytes, proofs/tail_calls

// A frame is named by its depth, and an object by its position in the model.
pub spec type Label =
  | local(Int, Int)
  | header(Int)
  // A word of an object's body, which is a field or else seven of its bytes.
  | field(Int, Int)
  // What was an object's header, and is now its forwarding address.
  | forward(Int)
  // A stack word that nothing alive refers to. It may hold anything.
  | dead

pub spec type Area = stack | heap

pub spec data Home { area: Area, address: Int }

pub spec data Shadow {
  model: Model,

  // A label for each word below the stack's top, and the heap's.
  stack: List<Label>,
  heap: List<Label> = [],

  // Where each frame begins.
  bases: List<Int> = [0],

  // Where each object was last put. No other copy of it has labels.
  homes: List<Home> = [],
}

// Whether the word stands for the value. So a reference is below the top, and points at the header
// of the right object, or at its forwarding address.
pub spec fn Shadow.means(self, word: Word, value: Value) -> Bool {
  match value {
    :nil => word == nil
    :number(number) => word.is_number() and word.exact_number() == number
    :object(id) => if word.is_in_stack() {
      word.address() < @stack.size and names(@stack[word.address()], id)
    } else {
      word.is_in_heap() and word.address() < @heap.size and @heap[word.address()] == :header(id)
    }
  }
}

pub spec fn names(label: Label, id: Int) -> Bool { label == :header(id) or label == :forward(id) }

// The label of the word that a reference points at.
pub spec fn Shadow.label_at(self, word: Word) -> Label {
  if word.is_in_stack() { return @stack.get(word.address()) else :dead }
  if word.is_in_heap() { @heap.get(word.address()) else :dead } else { :dead }
}

// The object that a reference stands for, or -1 if it points at none.
pub spec fn Shadow.id_of(self, word: Word) -> Int {
  if @label_at(word) is :header(id) | :forward(id) { id } else { -1 }
}

// Whether a reference leads to the heap, either directly or by a forwarding address.
pub spec fn Shadow.is_in_heap(self, word: Word) -> Bool {
  word.is_in_heap() or @label_at(word) is :forward(_)
}

pub spec fn Shadow.value_of(self, word: Word) -> Value {
  if word.is_object() {
    :object(@id_of(word))
  } else if word == nil {
    :nil
  } else {
    :number(word.exact_number())
  }
}

// Whether the word stands for any value, as a stale reference doesn't.
pub spec fn Shadow.is_valid(self, word: Word) -> Bool { @means(word, @value_of(word)) }

pub spec fn Shadow.all_mean(self, words: [Word], values: [Value]) -> Bool {
  words.size == values.size and every at, word in words { @means(word, values[at]) }
}

// The stack, the heap and the globals together hold what the model does.
pub spec fn Shadow.describes_all(self, stack: Stack, heap: Heap, globals: [Word]) -> Bool {
  @describes(stack.words, heap.words)
    and @has_frames_of(stack)
    and @heap.size == heap.top
    and @all_mean(globals, @model.globals)
}

// Each word is what its label says, and the labels make whole frames and objects.
pub spec fn Shadow.describes(self, stack: [Word], heap: [Word]) -> Bool {
  opaque

  claim if result { @stack.size <= stack.size and @heap.size <= heap.size }
  claim if result { @bases.size == @model.frames.size and @bases.size > 0 }
  claim if result { @homes.size == @model.objects.size }
  claim if result { 0 <= @bases[@model.depth()] <= @stack.size }

  @describes_stack(stack) and @describes_heap(heap)
}

pub spec fn Shadow.describes_stack(self, words: [Word]) -> Bool {
  @is_laid_out() and @describes_area(@stack, words)
}

pub spec fn Shadow.describes_heap(self, words: [Word]) -> Bool {
  @is_laid_out() and @describes_area(@heap, words)
}

pub spec fn Shadow.describes_area(self, labels: [Label], words: [Word]) -> Bool {
  labels.size <= words.size and every at, label in labels { @fits(label, words[at]) }
}

pub spec fn Shadow.fits(self, label: Label, word: Word) -> Bool {
  match label {
    :local(depth, local) => 0 <= depth < @model.frames.size
      and 0 <= local < @model.frames[depth].size
      and @means(word, @model.frames[depth][local])
    :header(id) => word.is_number()
      and word.site() == @model.object(id).site
      and word.body_size() == @body_size(id)
      and match @model.object(id).bytes {
        some(bytes) => word.has_bytes()
          and word.byte_count() == bytes.size < 1 << 32
          and @model.object(id).fields.is_empty()
        none => not word.has_bytes()
      }
    :field(id, field) => 0 <= field < @body_size(id) and match @model.object(id).bytes {
      some(bytes) => not word.is_object() and packs(word, bytes, field)
      none => @means(word, @model.object(id).fields[field])
    }
    :forward(id) => word.is_in_heap() and @means(word, :object(id))
    :dead => true
  }
}

// The word has its share of the bytes, as the one at `index` in their object's body.
pub spec fn packs(word: Word, bytes: [u8], index: Int) -> Bool {
  opaque

  every at, byte in bytes {
    if at / bytes_per_word == index { word.byte(at % bytes_per_word) == byte }
  }
}

pub spec fn Shadow.field_count(self, id: Int) -> Int { @model.object(id).fields.size }

pub spec fn Shadow.body_size(self, id: Int) -> Int {
  match @model.object(id).bytes {
    some(bytes) => bytes.size.ceil_div(bytes_per_word)
    none => @model.object(id).fields.size
  }
}

pub spec fn Shadow.is_laid_out(self) -> Bool {
  opaque

  @homes.size == @model.objects.size
    and @has_whole_objects(:stack, @stack)
    and @has_whole_objects(:heap, @heap)
    and (every label in @heap { label is :header(_) | :field(_, _) })
    and @has_whole_frames()
}

// Each header is at its object's home and is followed by its fields, and each field has a header.
pub spec fn Shadow.has_whole_objects(self, area: Area, labels: [Label]) -> Bool {
  (every address, label in labels {
    if label is :header(id) {
      0 <= id < @homes.size
        and @homes[id] == Home { area, address }
        and @body_size(id) < 1 << 32
        and address + @body_size(id) < labels.size
        and every slot in address + 1..address + 1 + @body_size(id) {
          labels[slot] == :field(id, slot - address - 1)
        }
    }
  })
    and every slot, label in labels {
      if label is :field(id, field) {
        0 <= field < min(slot, @body_size(id)) and labels[slot - 1 - field] == :header(id)
      }
    }
}

// Each frame begins with its locals, after those of the older frames and outside their objects.
pub spec fn Shadow.has_whole_frames(self) -> Bool {
  @bases.size == @model.frames.size
    and @bases.size > 0
    and (every depth, base in @bases {
      is_boundary(@stack, base)
        and base + @model.frames[depth].size <= @stack.size
        and (every older in 0..depth { @bases[older] + @model.frames[older].size <= base })
        and every slot in base..base + @model.frames[depth].size {
          @stack[slot] == :local(depth, slot - base)
        }
    })
    and every slot, label in @stack {
      if label is :local(depth, local) {
        0 <= depth < @bases.size
          and 0 <= local < @model.frames[depth].size
          and slot == @bases[depth] + local
      }
    }
}

// The object that a word is part of, or -1.
pub spec fn owner(labels: [Label], address: Int) -> Int {
  if labels.get(address) is some(:header(id) | :field(id, _)) { id } else { -1 }
}

// Every word of the heap is part of an object that a local or a global leads to.
pub spec fn Shadow.has_no_heap_garbage(self) -> Bool {
  every address in 0..@heap.size { @model.is_reachable(owner(@heap, address)) }
}

pub spec fn has_header(labels: [Label], address: Int) -> Bool {
  0 <= address < labels.size and labels[address] is :header(_)
}

// Whether the word is a local or a field.
pub spec fn has_value(labels: [Label], slot: Int) -> Bool {
  0 <= slot < labels.size and labels[slot] is :local(_, _) | :field(_, _)
}

// No object has words on both sides of the address.
pub spec fn is_boundary(labels: [Label], address: Int) -> Bool {
  address == labels.size or 0 <= address < labels.size and labels[address] is not :field(_, _)
}

// The stack has the same frames, of the same sizes.
pub spec fn Shadow.has_frames_of(self, stack: Stack) -> Bool {
  @stack.size == stack.top
    and @bases.size == stack.depth + 1
    and @model.frames.size == stack.depth + 1
    and @bases[stack.depth] == stack.base
    and @model.frames[stack.depth].size == stack.local_count
    and every depth in 0..stack.depth {
      @bases[depth] == stack.callers[depth].base
        and @model.frames[depth].size == stack.callers[depth].local_count
    }
}

// The `staged` words above the stack's top are the first of these values, and the rest are nil.
pub spec fn Shadow.has_staged(self, words: [Word], staged: Int, values: [Value]) -> Bool {
  top = @stack.size
  0 <= staged <= values.size
    and top + staged <= words.size
    and (every slot in top..top + staged { @means(words[slot], values[slot - top]) })
    and every at in staged..values.size { values[at] == :nil }
}

// Changes

pub spec fn Shadow.new(local_count: Int) -> Shadow {
  Shadow { model: Model.new(local_count), stack: local_labels(0, local_count) }
}

pub spec fn Shadow.with_model(self, model: Model) -> Shadow { Shadow { ..self, model } }

pub spec fn Shadow.with_field(self, target: Word, field: Int, word: Word) -> Shadow {
  require 0 <= field < @field_count(@id_of(target))

  @with_model(@model.with_field(@id_of(target), field, @value_of(word)))
}

pub spec fn Shadow.with_frame(self, locals: [Value]) -> Shadow {
  Shadow {
    ..self,
    model: @model.with_frame(locals),
    stack: @stack + local_labels(@bases.size, locals.size),
    bases: @bases + [@stack.size],
  }
}

pub spec fn Shadow.without_frame(self) -> Shadow {
  require @bases.size == @model.frames.size, @bases.size > 0
  require 0 <= @bases[@model.depth()] <= @stack.size

  Shadow {
    ..self,
    model: @model.without_frame(),
    stack: @stack[..@bases[@model.depth()]],
    bases: @bases[..@model.depth()],
  }
}

pub spec fn Shadow.with_object(self, area: Area, site: Int, fields: [Value]) -> Shadow {
  labels = object_labels(@model.objects.size, fields.size)
  address = if area == :stack { @stack.size } else { @heap.size }
  Shadow {
    ..self,
    model: @model.with_object(site, fields),
    stack: if area == :stack { @stack + labels } else { @stack },
    heap: if area == :heap { @heap + labels } else { @heap },
    homes: @homes + [Home { area, address }],
  }
}

// The object at a stack address moves to the top of the heap, and its old fields die.
pub spec fn Shadow.with_eviction(self, address: Int, id: Int) -> Shadow {
  require 0 <= id < @homes.size

  Shadow {
    ..self,
    stack: forwarded_labels(@stack, address, id, @body_size(id)),
    heap: @heap + object_labels(id, @body_size(id)),
    homes: @homes.with_item_at(id, Home { area: :heap, address: @heap.size }),
  }
}

// Each object that was in a frame still is.
pub spec fn Shadow.has_evicted_nothing_since(self, before: Shadow) -> Bool {
  @homes.size >= before.homes.size
    and every id, home in before.homes { @homes[id].area == home.area }
}

// Only evictions have come between the two, so each reference means what it did.
pub spec fn Shadow.is_evicted_from(self, before: Shadow) -> Bool {
  identical(@model, before.model)
    and @bases == before.bases
    and @stack.size == before.stack.size
    and (every at, label in before.stack {
      match label {
        :header(id) => names(@stack[at], id)
        :field(_, _) => @stack[at] == label or @stack[at] == :dead
        else => @stack[at] == label
      }
    })
    and @heap.size >= before.heap.size
    and (every at, label in before.heap { @heap[at] == label })
    and is_boundary(@heap, before.heap.size)
}

pub spec fn forwarded_labels(labels: [Label], address: Int, id: Int, body_size: Int) -> [Label] {
  opaque

  claim result.size == labels.size
  claim every at, label in result {
    label
      == if at == address {
        Label.forward(id)
      } else if address < at <= address + body_size {
        Label.dead
      } else {
        labels[at]
      }
  }

  range_list(0, labels.size).map(at => {
    if at == address {
      Label.forward(id)
    } else if address < at <= address + body_size {
      Label.dead
    } else {
      labels.get(at) else :dead
    }
  })
}

// Every stack object whose header isn't marked dies, and so does every forwarding address.
pub spec fn Shadow.with_only_reached(self, reached: Marks) -> Shadow {
  Shadow { ..self, stack: reached_labels(@stack, reached) }
}

pub spec fn is_reached(label: Label, slot: Int, reached: Marks) -> Bool {
  match label {
    :local(_, _) => true
    :header(_) => reached.is_set(slot)
    :field(_, field) => reached.is_set(slot - 1 - field)
    :forward(_) | :dead => false
  }
}

pub spec fn reached_labels(labels: [Label], reached: Marks) -> [Label] {
  opaque

  claim result.size == labels.size
  claim every at, label in result {
    label == if is_reached(labels[at], at, reached) { labels[at] } else { Label.dead }
  }

  range_list(0, labels.size).map(at => {
    label = labels.get(at) else :dead
    if is_reached(label, at, reached) { label } else { Label.dead }
  })
}

// The heap's marked words slide down over the others.
pub spec fn Shadow.compacted(self, live: Marks) -> Shadow {
  Shadow { ..self, heap: marked_labels(@heap, live), homes: moved_homes(@homes, live) }
}

pub spec fn marked_labels(labels: [Label], live: Marks) -> [Label] {
  opaque

  claim result.size == live.count_below(labels.size)
  claim every at, label in result { labels.get(live.find_ranked(at, labels.size)) == label }

  range_list(0, live.count_below(labels.size))
    .map(at => labels.get(live.find_ranked(at, labels.size)) else :dead)
}

pub spec fn moved_homes(homes: [Home], live: Marks) -> [Home] {
  opaque

  claim result.size == homes.size
  claim every id, home in homes {
    result[id]
      == if home.area == :heap {
        Home { ..home, address: live.count_below(home.address) }
      } else {
        home
      }
  }

  homes.map(home => if home.area == :heap {
    Home { ..home, address: live.count_below(home.address) }
  } else {
    home
  })
}

pub spec fn local_labels(depth: Int, count: Int) -> [Label] {
  opaque

  claim result.size == max(count, 0) and every at, label in result { label == :local(depth, at) }

  range_list(0, count).map(at => Label.local(depth, at))
}

pub spec fn object_labels(id: Int, body_size: Int) -> [Label] {
  opaque

  claim result.size == max(1 + body_size, 0)
  claim every at, label in result {
    label == if at == 0 { Label.header(id) } else { Label.field(id, at - 1) }
  }

  range_list(0, 1 + body_size)
    .map(at => if at == 0 { Label.header(id) } else { Label.field(id, at - 1) })
}
