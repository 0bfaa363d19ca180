// Runs programs on a Memory and on the word model, and compares every answer and measurement.

import nursery { Memory, Options }
import random
import ./random_steps { random_step }
import ./steps { Answer, Local, Machine, Step, global_count, site_count }
import ./word_model { Description, Object, WordModel }

type Both { machine: Machine, model: WordModel }

fn Both.new(options: Options) -> Both {
  var model = WordModel(3, options)
  for tag in 0..site_count { model.new_site(tag) }
  for _ in 0..global_count { model.new_global() }
  Both { machine: Machine(3, options), model }
}

fn run_in_model(edit model: WordModel, step: Step) -> Answer {
  match step {
    :enter(local_count, arguments) => model.enter(local_count, arguments)
    :leave => model.leave()
    :leave_with(into, from) => model.leave_with(into, from)
    :set_nil(into) => model.set_nil(into)
    :set_number(into, number) => model.set_number(into, number)
    :assign(into, from) => model.assign(into, from)
    :allocate(into, site, field_count) => model.construct(into, site, field_count, [])
    :construct(into, site, fields) => model.construct(into, site, fields.size, fields)
    :load(into, object, field) => model.load(into, object, field)
    :store(object, field, from) => model.store(object, field, from)
    :load_global(into, global) => model.load_global(into, global)
    :store_global(global, from) => model.store_global(global, from)
    :collect => model.collect()
    :enter_tail(_, _) | :bytes(_) => panic("the word model has no tail calls or byte objects")
  }

  :nothing
}

fn describe(memory: Memory, local: Int) -> Description {
  match memory.kind(local) {
    :nil => :nil
    :number => :number(memory.number(local))
    :bytes => panic("these programs make no byte objects")
    :object => :object(Object {
      tag: memory.tag(local),
      field_count: memory.field_count(local),
      location: memory.location(local),
    })
  }
}

fn Both.run(edit self, step: Step) {
  if not @machine.can_run(step) { return }
  expected = run_in_model(edit @model, step) catch fault { Answer.refused(fault) }
  expect @machine.run(step) == expected

  memory = @machine.memory
  expect memory.depth() == @model.depth() and memory.stack_words() == @model.stack_words()
  expect memory.heap_words() == @model.heap_words()
  expect memory.collection_count() == @model.collection_count
  for index, site in @machine.sites {
    expect memory.counts(site) == @model.counts(index)
    expect memory.is_pretenured(site) == @model.is_pretenured(index)
  }

  for local in 0..@model.local_count() {
    expect describe(memory, local) == @model.describe(local)
    expect memory.is_same(0, local) == @model.is_same(0, local)
  }
}

// Reads all that a local reaches in at most `depth` steps.
fn Both.walk(edit self, local: Local, depth: Int) {
  :object(object) = @model.describe(local) else return
  if depth == 0 { return }
  @run(:enter(3, [local]))
  for field in 0..object.field_count {
    @run(:load(1, 0, field))
    @walk(1, depth - 1)
  }

  @run(:leave)
}

// Builds a tree from the leaves up.
fn Both.build_tree(edit self, into: Local, height: Int) {
  @run(:enter(2, []))
  if height > 0 {
    @build_tree(0, height - 1)
    @build_tree(1, height - 1)
  }

  @run(:construct(0, 0, [0, 1]))
  @run(:leave_with(into, 0))
}

fn Both.fibonacci(edit self, argument: Local, n: Int) {
  @run(:enter(4, [argument]))
  @run(:load(1, 0, 0))
  for smaller in max(n - 2, 0)..n {
    @run(:set_number(2, smaller))
    @run(:construct(2, 0, [2, 1]))
    @fibonacci(2, smaller)
  }

  @run(:leave_with(argument, 1))
}

// The programs of bench/programs.stet are scaled down here, and so are the options.
const small = Options { frame_words: 200, collect_after_words: 300 }

test "a recursion that passes records down" {
  var both = Both(small)
  both.run(:allocate(0, 0, 1))
  both.fibonacci(0, 10)
}

test "small trees come and go beside a large one" {
  var both = Both(small)
  both.build_tree(0, 8)
  for _ in 0..60 {
    both.build_tree(1, 5)
    both.walk(1, 2)
  }

  both.walk(0, 9)
}

test "some records are stored in a table" {
  var both = Both(small), rng = random.new(1)
  both.run(:allocate(0, 0, 250))
  both.run(:store_global(0, 0))
  for call in 0..3000 {
    index = rng.below(250)
    both.run(:set_number(1, call))
    both.run(:enter(8, [1]))
    both.run(:construct(1, 1, [0, 0]))
    both.run(:construct(2, 2, [0, 0, 1, 0]))
    both.run(:load_global(3, 0))
    both.run(:load(0, 3, index))
    if call % 8 == 0 { both.run(:store(3, index, 2)) }
    both.run(:leave_with(1, 0))
  }

  both.walk(0, 3)
}

test "lists are built by a deep recursion" {
  var both = Both(small)
  for _ in 0..8 {
    for number in 0..400 {
      both.run(:set_number(0, number))
      both.run(:enter(2, [0]))
    }

    for _ in 0..400 {
      both.run(:construct(1, 0, [0, 1]))
      both.run(:leave_with(1, 1))
    }
  }

  both.walk(1, 400)
}

test "a loop fills its frame with pairs, and then the heap" {
  var both = Both(small)
  for turn in 0..1000 {
    both.run(:set_number(0, turn))
    both.run(:construct(1, 0, [0, 0]))
    both.run(:construct(2, 1, [0, if turn % 5 == 0 { 1 } else { 0 }]))
    both.run(:load(0, 2, 1))
  }
}

fn random_options(edit rng: random.Rng) -> Options {
  Options {
    pretenure: rng.below(4) > 0,
    frame_words: [0, 12, 200, 1 << 56][rng.below(4)],
    repair_words: [0, 5, 128, 1 << 56][rng.below(4)],
    collect_after_words: [0, 30, 500, 1 << 56][rng.below(4)],
  }
}

test "a generated program gets the same answers and measurements" (seed: u64) {
  set_time_limit(120s)
  var rng = random.new(seed), both = Both(random_options(edit rng))
  for _ in 0..2100 { both.run(random_step(edit rng, :varied)) }
  while both.model.depth() > 0 { both.run(:leave) }
  for global in 0..global_count {
    both.run(:load_global(0, global))
    both.walk(0, 2)
  }
}

// The collector skips old data while it's unchanged, and recycles new garbage once there are some
// thousands of words. So this builds lasting trees, only now and then changes one, drops one or
// keeps a part of one, and makes some large objects in between.
test "long-lived data that seldom changes" (seed: u64, is_roomy: Bool) {
  set_time_limit(120s)
  options = Options { frame_words: 8, collect_after_words: if is_roomy { 30_000 } else { 40 } }
  var rng = random.new(seed), both = Both(options)
  for _ in 0..150 {
    global = rng.below(global_count)
    match rng.below(24) {
      0 => {
        both.build_tree(0, rng.below(5))
        both.run(:store_global(global, 0))
      }
      1..=2 => both.run(:load_global(rng.below(3), global))
      3..=4 => both.run(:load(rng.below(3), rng.below(3), rng.below(2)))
      5 => both.run(:store(rng.below(3), rng.below(2), rng.below(3)))
      6 => both.run(:set_number(rng.below(3), 1))
      7 => both.run(:store_global(global, rng.below(3)))
      8..=12 if not is_roomy or rng.below(4) == 0 => both.run(:collect)
      8..=12 => {
        both.run(:enter(3, [0, 1]))
        both.run(:construct(1, 1, [1, 0]))
        for _ in 0..2 { both.run(:allocate(2, 1, rng.below(3000))) }
        both.walk(1, 3)
        both.run(:leave)
      }
      13..=15 => both.run(:construct(rng.below(3), 2, [rng.below(3), rng.below(3)]))
      else => both.build_tree(2, rng.below(3))
    }
  }

  for local in 0..3 { both.walk(local, 5) }
}

// A large object that's dropped at once starts the recycling. The heap is tiny otherwise, so the
// few stores in between often land at the edge of what the last collection kept.
test "a few changes between each collection and the next recycling" (seed: u64) {
  set_time_limit(120s)
  var rng = random.new(seed), both = Both(Options { frame_words: [0, 9][rng.below(2)] })
  for _ in 0..40 {
    for _ in 0..rng.below(3) { both.run(:collect) }
    for _ in 0..rng.below(6) {
      (a, b) = (rng.below(3), rng.below(3))
      both.run(match rng.below(8) {
        0..=1 => :allocate(a, rng.below(site_count), 1)
        2 => :construct(a, rng.below(site_count), [b])
        3 => :load(a, b, 0)
        4 => :set_nil(a)
        else => :store(a, 0, b)
      })
    }

    both.run(:set_nil(rng.below(3)))
    both.run(:enter(1, []))
    both.run(:allocate(0, 0, 5000))
    both.run(:leave)
    for local in 0..3 { both.walk(local, 3) }
  }
}

test "an object that stays put follows a newer one that recycling moves" {
  var both = Both(Options { frame_words: 0 })
  both.run(:allocate(0, 0, 1))
  both.run(:allocate(1, 0, 5))
  both.run(:allocate(1, 1, 2))
  both.run(:store(0, 0, 1))
  for _ in 0..10 { both.run(:allocate(2, 2, 1000)) }
  both.walk(0, 2)
}

test "a site that has overflowed a frame is pretenured for as long as any other" {
  var both = Both(Options { frame_words: 5 })
  for _ in 0..10 { both.run(:allocate(0, 0, 9)) }
  for _ in 0..1100 { both.build_tree(0, 0) }
}
