// Runs generated programs on a Memory and on the object model, and compares them after each step.

import nursery { Counts, Fault, Memory, Options }
import random
import ./object_model { Object, ObjectModel, Refusal, Value }
import ./random_steps { random_byte_step, random_step }
import ./steps {
  Answer, ByteStep, Local, Machine, SiteNumber, Step, global_count, local_count, site_count,
}

type Both {
  machine: Machine,
  model: ObjectModel,
  frame_words: Int,
  frame_sizes: List<Int> = [local_count],

  // For each depth, the objects that tail calls have handed over since one last freed the frame.
  // Those that have been evicted, or whose frame has returned, have another home.
  handed: Map<Int, List<Int>> = Map(),
}

fn Both.new(options: Options) -> Both {
  model = ObjectModel { frames: [nils(local_count)], globals: nils(global_count) }
  Both { machine: Machine(local_count, options), model, frame_words: options.frame_words }
}

fn nils(count: Size) -> List<Value> { List.filled(count, Value.nil) }

fn Both.run(edit self, step: Step) {
  if not @machine.can_run(step) { return }
  before = @measurements()
  expected = @run_in_model(step) catch fault { Answer.refused(fault) }
  expect @machine.run(step) == expected
  if expected is :refused(_) or step is :enter_tail(_, _) { expect @measurements() == before }
  if step is :enter_tail(count, _) { @resize_after_tail_call(count) }
  if step is :collect {
    expect @machine.memory.heap_words() == @model.live_words(object_model.heap)
  }

  @compare()
}

fn Both.run_in_model(edit self, step: Step) -> Answer fails Fault {
  match step {
    :enter(count, arguments) => {
      @model.frames.push(@values(arguments) + nils(count - arguments.size))
      @frame_sizes.push(count)
    }
    :enter_tail(count, arguments) =>
      @model.enter_tail(@values(arguments) + nils(count - arguments.size))
    :leave => {
      @model.leave(:nil)
      @frame_sizes.pop()
    }
    :leave_with(into, from) => {
      value = @model.local(from)
      @model.leave(value)
      @frame_sizes.pop()
      @model.local(into) = value
    }
    :set_nil(into) => @model.local(into) = :nil
    :set_number(into, number) => @model.local(into) = :number(number)
    :assign(into, from) => @model.local(into) = @model.local(from)
    :allocate(into, site, field_count) => @allocate_in_model(into, site, nils(field_count), none)
    :construct(into, site, fields) => @allocate_in_model(into, site, @values(fields), none)
    :load(into, object, field) => {
      id = @field_owner(object, field)
      @model.local(into) = @model.objects[id].fields[field]
    }
    :store(object, field, from) => {
      id = @field_owner(object, field)
      @model.objects[id].fields[field] = @model.local(from)
      @model.settle()
    }
    :load_global(into, global) => @model.local(into) = @model.globals[global]
    :store_global(global, from) => {
      @model.globals[global] = @model.local(from)
      @model.settle()
    }
    :collect => {}
    :bytes(byte_step) => return @run_bytes_in_model(byte_step) catch refusal {
      fail fault_for(refusal)
    }
  }

  :nothing
}

// The rules leave a tail call some choices, so the model follows the Memory's where they allow it.
fn Both.resize_after_tail_call(edit self, count: Size) {
  depth = @model.depth()
  (reached, words) = (@model.live_objects(depth), @model.live_words(depth))
  edit handed = @handed.get_or_insert(depth, [])

  // After a large move the frame may stay as it is, or the next move may leave spare words.
  // tail_calls.tests checks when.
  may_leave_garbage = words > 16
    and handed.any(id => @model.objects[id].home == depth)
    and handed.sum(id => @model.objects[id].words()) > 16
  if may_leave_garbage and @machine.memory.stack_words() == @frame_sizes.sum() {
    for id in reached { handed.push_unique(id) }
  } else {
    @frame_sizes[depth] = count + words
    if may_leave_garbage and @machine.memory.stack_words() > @frame_sizes.sum() {
      @frame_sizes[depth] += words / 64
    }

    handed = reached
  }
}

fn Both.measurements(self) -> (List<Counts>, Int, Int) {
  (
    @machine.sites.map(site => @machine.memory.counts(site)),
    @machine.memory.heap_words(),
    @machine.memory.collection_count(),
  )
}

table fault_for(refusal: Refusal) -> Fault {
  :not_bytes    => :not_bytes
  :out_of_range => :out_of_range
  :bad_size     => :bad_size
}

fn Both.run_bytes_in_model(edit self, step: ByteStep) -> Answer {
  match step {
    :allocate(into, site, size) => {
      if size < 0 { fail Refusal.bad_size }
      @allocate_in_model(into, site, [], List.filled(size, u8(0)))
    }
    :construct(into, site, bytes) => @allocate_in_model(into, site, [], bytes)
    :slice(into, site, from, start, count) =>
      @allocate_in_model(into, site, [], @model.range(from, start, count))
    :join(into, site, first, second) =>
      @allocate_in_model(into, site, [], @model.bytes(first) + @model.bytes(second))
    :byte(object, offset) => return :byte(@model.range(object, offset, 1)[0])
    :set_byte(object, offset, byte) => @model.write(object, offset, [byte])
    :float(object, offset) =>
      return :float_bits(F64.from_bits(@model.range(object, offset, 8).load_le64(0)).bits())
    :set_float(object, offset, float) => @model.write(object, offset, float.bits().le_bytes())
    :copy_range(object, offset, from, start, count) => {
      _ = @model.bytes(object)
      @model.write(object, offset, @model.range(from, start, count))
    }
    :compare(a, b) => {
      (left, right) = (@model.bytes(a), @model.bytes(b))
      return :comparison(
        if left < right { :less } else if left == right { :equal } else { :greater }
      )
    }
  }

  :nothing
}

fn Both.values(self, locals: [Local]) -> List<Value> { locals.map(local => @model.local(local)) }

// The model is told which sites are pretenured. placement.tests checks that choice.
fn Both.allocate_in_model(
  edit self,
  into: Local,
  site: SiteNumber,
  take fields: List<Value>,
  take bytes: List<u8>?,
) {
  var object = Object { tag: site, home: object_model.heap, fields, bytes }
  grown_size = @frame_sizes[@model.depth()] + object.words()
  is_in_frame =
    grown_size <= @frame_words and not @machine.memory.is_pretenured(@machine.sites[site])
  if is_in_frame {
    @frame_sizes[@model.depth()] = grown_size
    object.home = @model.depth()
  }

  @model.allocate(into, object)
}

// The model's object in a local, which has to have this field.
fn Both.field_owner(self, object: Local, field: Int) -> Int fails Fault {
  :object(id) = @model.local(object) else fail :not_an_object
  if not 0 <= field < @model.objects[id].fields.size { fail :no_such_field(field) }
  id
}

// Walks all that the running frame and the globals reach. It works on a copy of the Memory, in a
// frame with a local for each reference that it finds.
fn Both.compare(self) {
  expect @machine.memory.depth() == @model.depth()
    and @machine.memory.stack_words() == @frame_sizes.sum()

  frame = @model.frames[@model.depth()]
  var memory = copy @machine.memory, expected = frame + @model.globals
  memory.enter(
    expected.size + @model.objects.sum(object => object.fields.size),
    List.filled_by(frame.size, local => local),
  )
  for at, global in @machine.globals { memory.load_global(frame.size + at, global) }

  var first_alias = Map<Int, Int>(), local = 0
  while local < expected.size {
    match expected[local] {
      :nil => expect memory.kind(local) == :nil
      :number(number) => expect memory.number(local) == number
      :object(id) => {
        for other, alias in first_alias { expect memory.is_same(local, alias) == (other == id) }
        if not first_alias.has(id) {
          first_alias[id] = local
          object = @model.objects[id]
          expect home_of(memory, local) == object.home
          expect memory.tag(local) == object.tag and memory.field_count(local) == object.fields.size
          match object.bytes {
            some(bytes) => expect memory.kind(local) == :bytes and memory.bytes(local) == bytes
            none => expect memory.kind(local) == :object
          }

          for field, value in object.fields {
            memory.load(expected.size, local, field)
            expected.push(value)
          }
        }
      }
    }

    local += 1
  }
}

fn home_of(memory: Memory, local: Int) -> Int {
  if memory.location(local) is :frame(depth) { depth } else { object_model.heap }
}

// Returns from every call, so that the waiting frames are compared too.
fn Both.unwind(edit self) {
  while @model.depth() > 0 { @run(:leave) }
}

// Keeps a generated step's frames and objects small, and its fields near the ends of those.
fn scaled_down(step: Step) -> Step {
  match step {
    :enter(_, arguments) => :enter(local_count, arguments.first_items(local_count))
    :enter_tail(count, arguments) =>
      :enter_tail(local_count + count % 4, arguments.first_items(local_count))
    :allocate(into, site, field_count) => :allocate(into, site, field_count % 4)
    :construct(into, site, fields) => :construct(into, site, fields.first_items(4))
    :load(into, object, field) => :load(into, object, field % 4)
    :store(object, field, from) => :store(object, field % 4, from)
    else => step
  }
}

test "any short program agrees with the model" (options: Options, program: List<Step>) {
  var both = Both(options)
  for step in program { both.run(scaled_down(step)) }
  both.unwind()
}

const tight = Options { frame_words: 20, repair_words: 0, collect_after_words: 0 }

test "a long, tangled program agrees with the model" (seed: u64, is_tight: Bool) {
  set_time_limit(120s)
  var rng = random.new(seed), both = Both(if is_tight { tight } else { Options {} })
  for _ in 0..500 { both.run(random_step(edit rng, :tangled)) }
  both.unwind()
}

test "a program with a pretenured site agrees with the model" (seed: u64, is_tight: Bool) {
  set_time_limit(120s)
  var rng = random.new(seed), both = Both(if is_tight { tight } else { Options {} })
  for _ in 0..32 {
    both.run(:enter(local_count, []))
    both.run(:allocate(0, 0, 0))
    both.run(:leave_with(0, 0))
  }

  expect both.machine.memory.is_pretenured(both.machine.sites[0])
  for _ in 0..500 { both.run(random_step(edit rng, :tangled)) }
  both.unwind()
}

// A large object that's dropped at once starts the recycling, unless a collection is due.
test "a program with both sorts of object agrees with the model" (seed: u64, is_tight: Bool) {
  set_time_limit(120s)
  var rng = random.new(seed)
  var both = Both(if is_tight { tight } else { Options { frame_words: 60 } })
  for turn in 1..=400 {
    both.run(
      if rng.below(2) == 0 {
        random_step(edit rng, :tangled)
      } else {
        :bytes(random_byte_step(edit rng))
      }
    )
    if turn % 50 == 0 {
      both.run(:enter(local_count, []))
      both.run(:bytes(:allocate(0, 0, 35_000)))
      both.run(:leave)
    }
  }

  both.unwind()
}

// Tail calls are common, and returns are rare, so a frame's objects are handed on many times.
test "a program with tail calls agrees with the model" (seed: u64, is_tight: Bool) {
  set_time_limit(120s)
  var rng = random.new(seed), both = Both(if is_tight { tight } else { Options {} })
  for _ in 0..400 {
    locals: List<Local> = List.filled_by(local_count, _ => rng.below(local_count))
    both.run(match rng.below(10) {
      0..=1 => :enter_tail(local_count + rng.below(4), locals[..max(rng.below(5), rng.below(5))])
      2..=4 => :construct(locals[0], rng.below(site_count), locals)
      5 => :bytes(random_byte_step(edit rng))
      else => random_step(edit rng, :tangled)
    })
  }

  both.unwind()
}

// What's passed is as often over 16 words as under, and frames come and go at the same few depths.
test "a program that passes large and small objects agrees with the model" (seed: u64) {
  set_time_limit(120s)
  var rng = random.new(seed), both = Both(Options { repair_words: rng.below(2) * 128 })
  for _ in 0..300 {
    (a, b, site) = (rng.below(local_count), rng.below(local_count), rng.below(site_count))
    both.run(match rng.below(20) {
      0..=3 => :enter_tail(local_count + rng.below(4), [a])
      4..=6 => :enter_tail(local_count + rng.below(4), [a, b, a])
      7..=8 => :bytes(:allocate(a, site, rng.below(1400)))
      9 => :bytes(:allocate(a, site, 70 + rng.below(50)))
      10..=12 => :construct(a, site, [a, b])
      13 => :store(a, rng.below(2), b)
      14 => :store_global(0, a)
      15 if both.model.depth() < 2 => :enter(local_count, [a])
      15..=16 => :leave
      else => random_step(edit rng, :tangled)
    })
  }

  both.unwind()
}
