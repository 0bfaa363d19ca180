// Memory for a language's interpreter, in which the call stack is the nursery. An object starts in
// the frame that allocates it, and vanishes when that frame returns. If a store or a return would
// let it outlive the frame, it's evicted to a collected heap first.
//
// Objects move, so the caller never holds an address. It names the running frame's locals instead,
// as a register machine's instructions do, with the destination first.
//
// This file and byte_objects.stet have the public calls. The private methods are in memory/.

pub module

import ./collector { Collector }
import ./eviction { Eviction }
import ./fast_path
import ./handover
import ./heap { Heap }
import ./model as models { Model, Value, nils }
import ./pacing { Pacing }
import ./packing
import ./shadow as shadows { Shadow }
import ./sites { SiteRecord }
import ./stack { Stack }
import ./word { ByteCount, SiteIndex, Word, avoids_stack, nil }

part byte_objects
part memory/allocation, memory/escapes, memory/fields, memory/locals, memory/pauses
part memory/tail_calls

// A signed integer of 63 bits.
pub type Number = word.Number

// The position of a local in the running frame, from 0. One that the frame doesn't have is a bug in
// the interpreter, and panics.
pub type Local = Int

// An object has fewer than 2^32 fields, which is what its header can count.
pub type FieldCount = word.FieldCount

// A place in the interpreted program that allocates. Use it only with the Memory that made it.
pub type Site { index: SiteIndex }

// A variable that outlives every frame. Use it only with the Memory that made it.
pub type Global { index: Size }

// `object` is an ordinary object, which has fields, and `bytes` is a byte object.
pub type Kind = nil | number | object | bytes

// How one byte object's content compares with another's.
pub type Comparison = less | equal | greater

// Where an object is now. A frame is named by its depth, and the outermost one's is 0.
pub type Location = frame(Size) | heap

pub type Counts = sites.Counts

// A mistake that the interpreted program can make. A call that fails with one changes nothing.
pub type Fault =
  | not_a_number
  | not_an_object
  | no_such_field(Int)
  | not_bytes
  | out_of_range
  | bad_size

pub Fault is Shown {
  fn text(self) -> Text {
    match self {
      :not_a_number => "the value isn't a number"
      :not_an_object => "the value isn't an object"
      :no_such_field(field) => "the object has no field {field}"
      :not_bytes => "the value isn't a byte object"
      :out_of_range => "the offset or range isn't inside the byte object"
      :bad_size => "a byte object's size has to be from 0 to 2^32 - 1"
    }
  }
}

// These change only how fast a program runs and how much memory it takes, never what it computes.
pub data Options {
  // Whether a site whose objects keep escaping allocates straight in the heap.
  pretenure: Bool = true,

  // An object that would take its frame past this many words starts in the heap. Only a return or
  // a tail call frees a frame's garbage, so without a bound, a long loop in one call would fill
  // memory.
  frame_words: Size = 1 << 16,

  // An eviction repairs the references in at most this many words at the top of the stack. Without
  // a bound, evicting n objects one at a time from a deep stack would take n^2 steps.
  repair_words: Size = 128,

  // The heap grows by at least this many words between collections.
  collect_after_words: Size = 1 << 17,
}

pub type Memory {
  options: Options,
  stack: Stack,
  heap: Heap,
  globals: List<Word> = [],
  sites: List<SiteRecord> = [],
  collector: Collector = Collector.new(),
  collections: Int = 0,

  // How much the collections have taken off `heap_words()`.
  collected_words: Int = 0,
  pacing: Pacing = Pacing.new(),

  // Until this is set, `kind` needn't look at an object's header, which may be a cache miss.
  has_made_bytes: Bool = false,

  // What each word stands for. Only proofs read it, and a build leaves it out.
  shadow: ProofOnly<Shadow>,
}
  claim @is_sound()
  // Each live reference is below a top, and leads to the one copy of the right object.
  claim @shadow.describes_all(@stack, @heap, @globals)
  claim @shadow.model.tags == @sites.map(site => site.tag)
  claim every site in @sites { site.has_limit(@options.frame_words) }
  claim @collector.is_ready_for(@heap, @shadow)
  claim @has_made_bytes or every object in @shadow.model.objects { object.bytes is none }
  // Only these calls can evict, and each of them says when it doesn't.
  claim every pub method except [construct, leave_with, store, store_global] {
    @shadow.has_evicted_nothing_since(old @shadow)
  }

// Neither the heap, a global nor an older frame points into a younger frame.
pub spec fn Memory.is_sound(self) -> Bool {
  @stack.is_sound() and avoids_stack(@heap.words[..@heap.top]) and avoids_stack(@globals)
}

// What the Memory holds, as if nothing had ever moved or been freed. Each call claims how it
// changes this, or what it answers from it.
internal spec fn Memory.model(self) -> Model { @shadow.model }

// Starts with one frame, which never returns. Its locals are nil.
pub fn Memory.new(local_count: Size, options: Options = Options {}) -> Memory {
  claim result.model() == Model.new(local_count)

  Memory {
    options,
    stack: Stack.new(local_count),
    heap: Heap.new(options.collect_after_words),
    shadow: proof_only(Shadow.new(local_count)),
  }
}

// Declares an allocation site. The tag is yours to choose, such as a class or a constructor, and
// each of the site's objects has it. A header can name 2^28 sites, and one more panics.
pub fn Memory.new_site(edit self, tag: Int = 0) -> Site {
  claim result.index == (old self).model().tags.size
  claim @model() == (old self).model().with_new_site(tag)

  index = SiteIndex.of(@sites.size) else panic("a Memory has at most 2^28 sites")
  @sites.push(SiteRecord.new(tag, @options.frame_words))
  @shadow = proof_only(@shadow.with_model(@shadow.model.with_new_site(tag)))
  Site { index }
}

// Declares a global, which starts as nil.
pub fn Memory.new_global(edit self) -> Global {
  claim result.index == (old self).model().globals.size
  claim @model() == (old self).model().with_new_global()

  @globals.push(nil)
  @shadow = proof_only(@shadow.with_model(@shadow.model.with_new_global()))
  Global { index: @globals.size - 1 }
}

// Calls and returns

// Starts a callee's frame. Its first locals are copies of `arguments`, and the rest are nil.
pub inline fn Memory.enter(edit self, local_count: Size, arguments: [Local]) {
  spec before = (old self).model()

  require arguments.size <= local_count
  claim terminates
  claim @model() == before.with_frame(before.values(arguments, local_count))

  // Passing an object down never evicts it: nothing changes but that there's a new frame.
  claim identical(self, Memory { ..old self, stack: @stack, shadow: @shadow })
  claim @stack.words[..old @stack.top] == old @stack.words[..@stack.top]
  claim @depth() == (old self).depth() + 1 and @stack.base == (old self).stack_words()

  spec locals = before.values(arguments, local_count)
  @stack.push_frame(local_count, arguments)
  proof shadows.frame_is_pushed(@shadow, old @stack.words, @heap.words, @stack.words, locals)
  @shadow = proof_only(@shadow.with_frame(locals))
}

// Makes a tail call. The callee's frame takes the place of the running one, with the locals that
// `enter` would give it. What the arguments reach in the running frame goes into the callee's, so
// nothing is evicted.
pub inline fn Memory.enter_tail(edit self, local_count: Size, arguments: [Local]) {
  spec before = (old self).model()
  spec locals = before.values(arguments, local_count)

  require arguments.size <= local_count
  claim terminates
  claim @model() == before.with_tail_frame(locals) and @has_only_replaced_frame(old self)

  // The whole frame is freed, unless an argument refers into it.
  claim if every local in arguments {
    not (old @stack).local(local).is_in_stack_from(@stack.base)
  } {
    @stack_words() == @stack.base + local_count
  }

  // The callee's locals will overwrite the ones that the arguments come from.
  @stack.reserve(local_count)
  @stage(arguments)
  if arguments.any(local => @stack.local(local).is_in_stack_from(@stack.base)) {
    @hand_over(local_count, arguments.size, proof_only(locals))
  } else {
    @free_frame(local_count, arguments.size, proof_only(locals))
  }
}

// Returns to the caller with no result. It panics in the outermost frame.
pub inline fn Memory.leave(edit self) {
  claim @model() == (old self).model().without_frame()
  claim identical(self, Memory { ..old self, stack: @stack, shadow: @shadow })
  claim @stack.words == old @stack.words and @stack.top == old @stack.base
  claim never allocates
  claim never frees

  @stack.pop_frame()
  proof shadows.frame_is_popped(@shadow, @stack.words, @heap.words, @stack.top)
  @shadow = proof_only(@shadow.without_frame())
}

// Returns the callee's local `from` to the caller's local `into`. An object of the callee's own
// frame is evicted, and one from an older frame stays there. It panics in the outermost frame.
pub inline fn Memory.leave_with(edit self, into: Local, from: Local) {
  spec before = (old self).model()
  spec returned = (old @stack).local(from)

  claim terminates
  claim @model() == before.without_frame().with_local(into, before.local(from))
  claim if not returned.is_in_stack_from(old @stack.base) {
    identical(self, Memory { ..old self, stack: @stack, shadow: @shadow })
      and @stack_words() == old @stack.base
  }

  value = @local(from)
  if not value.is_in_stack_from(@stack.base) {
    @leave()
    @set_local(into, value)
  } else {
    @leave_evicting(into, value)
  }
}

// How many calls have yet to return.
pub fn Memory.depth(self) -> Size {
  claim result == @model().depth()

  @stack.depth
}

// Locals

pub inline fn Memory.set_nil(edit self, into: Local) {
  claim @model() == (old self).model().with_local(into, :nil)

  @set_local(into, nil)
}

pub inline fn Memory.set_number(edit self, into: Local, number: Number) {
  claim @model() == (old self).model().with_local(into, :number(number))

  @set_local(into, Word.of_number(number))
}

// Copies one local to another. If it holds an object, the two are then aliases.
pub inline fn Memory.assign(edit self, into: Local, from: Local) {
  spec before = (old self).model()

  claim @model() == before.with_local(into, before.local(from))

  @set_local(into, @local(from))
}

pub inline fn Memory.kind(self, local: Local) -> Kind {
  claim result == match @model().local(local) {
    :nil => Kind.nil
    :number(_) => Kind.number
    :object(id) => if @model().object(id).bytes is none { Kind.object } else { Kind.bytes }
  }

  value = @local(local)
  if not value.is_object() {
    return if value == nil { :nil } else { :number }
  }

  fast_path.needs(not @has_made_bytes) catch _ {
    if @holds_bytes(local) { return :bytes }
  }

  :object
}

pub inline fn Memory.number(self, local: Local) -> Number fails Fault {
  claim if @model().local(local) is :number(number) {
    succeeds and result == number
  } else {
    fails :not_a_number
  }

  value = @local(local)
  if not value.is_number() { fail :not_a_number }
  value.number()
}

// Whether two locals hold the same object, the same number, or both nil.
pub fn Memory.is_same(self, a: Local, b: Local) -> Bool {
  claim result == (@model().local(a) == @model().local(b))

  @stack.resolve(@local(a)) == @stack.resolve(@local(b))
}

// Objects

// Allocates an object whose fields are all nil.
pub inline fn Memory.allocate(edit self, into: Local, site: Site, field_count: FieldCount) {
  claim terminates
  claim @model() == (old self).model().with_new(into, site.index, nils(field_count))
  claim @has_placed(old self, site, field_count)

  @add_object(into, site, field_count, [])
}

// Allocates an object whose fields are copies of the given locals, which may include `into`.
pub inline fn Memory.construct(edit self, into: Local, site: Site, fields: [Local]) {
  spec before = (old self).model()

  claim terminates
  claim @model() == before.with_new(into, site.index, before.values(fields, fields.size))
  claim @has_placed(old self, site, fields.size)

  @add_object(into, site, fields.size, fields)
}

// into = object[field]
pub inline fn Memory.load(edit self, into: Local, object: Local, field: Int) fails Fault {
  spec before = (old self).model()

  claim if before.field(object, field) is some(value) {
    succeeds and @model() == before.with_local(into, value)
  } else {
    fails
  }

  claim if fails fault {
    fault == missing_field(before, object, field) and identical(self, old self)
  }

  value = @field_of(@local(object), field)
  @set_local(into, value)
}

// object[field] = from. The value is evicted if `object` is in the heap or in an older frame.
pub inline fn Memory.store(edit self, object: Local, field: Int, from: Local) fails Fault {
  spec before = (old self).model()

  claim terminates
  claim succeeds == (before.field(object, field) is not none)
  claim @model() == before.with_store(object, field, from)
  claim if fails fault {
    fault == missing_field(before, object, field) and identical(self, old self)
  }

  claim if not (old self).would_escape(object, from) {
    @shadow.has_evicted_nothing_since(old @shadow)
  }

  @store_quickly(object, field, from) catch _ { @store_slowly(object, field, from) }
}

// A byte object has no fields.
pub fn Memory.field_count(self, object: Local) -> Int fails Fault {
  claim if @model().local(object) is :object(id) {
    succeeds and result == @model().object(id).fields.size
  } else {
    fails :not_an_object
  }

  @header(object).field_count()
}

// The tag of the site that allocated the object.
pub fn Memory.tag(self, object: Local) -> Int fails Fault {
  claim if @model().local(object) is :object(id) {
    succeeds and @model().tags.get(@model().object(id).site) == result
  } else {
    fails :not_an_object
  }

  @sites[@header(object).site()].tag
}

// Globals

pub inline fn Memory.load_global(edit self, into: Local, global: Global) {
  spec before = (old self).model()

  claim @model() == before.with_local(into, before.globals[global.index])

  @set_local(into, @globals[global.index])
}

// A global is older than every frame, so an object that's stored in one is evicted.
pub fn Memory.store_global(edit self, global: Global, from: Local) {
  spec before = (old self).model()

  claim terminates
  claim @model() == before.with_global(global.index, before.local(from))
  claim if not (old @stack).local(from).is_in_stack() {
    @shadow.has_evicted_nothing_since(old @shadow)
  }

  @globals[global.index] = @off_stack(@local(from))
  spec model = before.with_global(global.index, before.local(from))
  proof shadows.globals_and_tags_are_ignored(@shadow, @stack.words, @heap.words, model)
  @shadow = proof_only(@shadow.with_model(model))
  @collect_if_due()
}

// Collection

// Frees every heap object that no local or global can reach. This also happens by itself.
pub fn Memory.collect(edit self) {
  claim terminates
  claim @model() == (old self).model() and @shadow.has_evicted_nothing_since(old @shadow)
  claim @shadow.has_no_heap_garbage() and @heap_words() == @shadow.heap.size

  words_before = @heap_words()
  @collector.collect(
    edit @stack,
    edit @globals,
    edit @heap,
    @options.collect_after_words,
    edit @shadow,
  )
  @collections += 1
  @collected_words += words_before - @heap_words()
}

// Measurements

pub fn Memory.location(self, object: Local) -> Location fails Fault {
  claim terminates
  claim if @model().local(object) is :object(id) {
    succeeds and @has_object_in(result, id)
  } else {
    fails :not_an_object
  }

  reference = @object_in(object)
  if reference.is_in_stack() { :frame(@stack.depth_of(reference.stack_address())) } else { :heap }
}

// Whether the site's objects have been escaping so often that its next one will start in the heap.
pub fn Memory.is_pretenured(self, site: Site) -> Bool { @sites[site.index].is_pretenured() }

// What has become of a site's objects so far.
pub fn Memory.counts(self, site: Site) -> Counts { @sites[site.index].counts() }

// The words in all the frames. A local takes one, and an object one more than it has fields. A byte
// object of n bytes takes 1 + n/7, rounded up.
pub fn Memory.stack_words(self) -> Size { @stack.top }

// The words in the heap, including garbage that hasn't been collected yet. The heap often takes
// less memory than this, since it reuses new garbage's words before they're collected.
pub fn Memory.heap_words(self) -> Size { @heap.counted_words() }

pub fn Memory.collection_count(self) -> Int { @collections }
