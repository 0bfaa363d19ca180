// Memory for a language's interpreter, in which the call stack is the nursery. An object starts in
// the frame that allocates it, and vanishes when that frame returns. If a store or a return would
// let it outlive the frame, it's evicted to a collected heap first.
//
// Objects move, so the caller never holds an address. It names the running frame's locals instead,
// as a register machine's instructions do, with the destination first.

pub module

import cost
import ./collector { Collector }
import ./eviction
import ./fast_path
import ./heap { Heap }
import ./shadow { Shadow }
import ./sites { SiteRecord }
import ./stack { Stack }
import ./word { SiteIndex, Word, avoids_stack, nil }

// A signed integer of 63 bits.
pub type Number = word.Number

// The position of a local in the running frame, from 0. One that the frame doesn't have is a bug in
// the interpreter, and panics.
pub type Local = Int

// An object has fewer than 2^32 fields, which is what its header can count.
pub type FieldCount = word.FieldCount

// A place in the interpreted program that allocates. Use it only with the Memory that made it.
pub type Site { index: SiteIndex }

// A variable that outlives every frame. Use it only with the Memory that made it.
pub type Global { index: Size }

pub type Kind = nil | number | object

// Where an object is now. A frame is named by its depth, and the outermost one's is 0.
pub type Location = frame(Size) | heap

pub type Counts = sites.Counts

// A mistake that the interpreted program can make. A call that fails with one changes nothing.
pub type Fault = not_a_number | not_an_object | no_such_field(Int)

pub Fault is Shown {
  fn text(self) -> Text {
    match self {
      :not_a_number => "the value isn't a number"
      :not_an_object => "the value isn't an object"
      :no_such_field(field) => "the object has no field {field}"
    }
  }
}

// These change only how fast a program runs and how much memory it takes, never what it computes.
pub data Options {
  // Whether a site whose objects keep escaping allocates straight in the heap.
  pretenure: Bool = true,

  // An object that would take its frame past this many words starts in the heap. A frame's garbage
  // stays until it returns, so without a bound, a long loop in one call would fill memory.
  frame_words: Size = 1 << 16,

  // An eviction repairs the references in at most this many words at the top of the stack. Without
  // a bound, evicting n objects one at a time from a deep stack would take n^2 steps.
  repair_words: Size = 128,

  // The heap grows by at least this many words between collections.
  collect_after_words: Size = 1 << 17,
}

pub type Memory {
  options: Options,
  stack: Stack,
  heap: Heap,
  globals: List<Word> = [],
  sites: List<SiteRecord> = [],
  collector: Collector = Collector.new(),
  collections: Int = 0,
  shadow: ProofOnly<Shadow>,
}
  claim every method {
    if (old self).is_sound() { @is_sound() }
  }

// Neither the heap, a global nor an older frame points into a younger frame.
pub spec fn Memory.is_sound(self) -> Bool {
  @stack.is_sound() and avoids_stack(@heap.words[..@heap.top]) and avoids_stack(@globals)
}

// Starts with one frame, which never returns. Its locals are nil.
pub fn Memory.new(local_count: Size, options: Options = Options {}) -> Memory {
  claim result.is_sound()

  Memory {
    options,
    stack: Stack.new(local_count),
    heap: Heap.new(options.collect_after_words),
    shadow: proof_only(Shadow.new(local_count)),
  }
}

// Declares an allocation site. The tag is yours to choose, such as a class or a constructor, and
// each of the site's objects has it. A header has room for 2^28 sites, and one more panics.
pub fn Memory.new_site(edit self, tag: Int = 0) -> Site {
  index = SiteIndex.of(@sites.size) else panic("a Memory has at most 2^28 sites")
  @sites.push(SiteRecord.new(tag, @options.frame_words))
  Site { index }
}

// Declares a global, which starts as nil.
pub fn Memory.new_global(edit self) -> Global {
  @globals.push(nil)
  Global { index: @globals.size - 1 }
}

// Calls and returns

// Starts a callee's frame. Its first locals are copies of `arguments`, and the rest are nil.
pub inline fn Memory.enter(edit self, local_count: Size, arguments: [Local]) {
  require arguments.size <= local_count
  claim terminates

  // Passing an object down never evicts it: nothing changes but that there's a new frame.
  claim identical(self, Memory { ..old self, stack: @stack })
  claim @stack.words[..old @stack.top] == old @stack.words[..@stack.top]
  claim @depth() == (old self).depth() + 1 and @stack.base == (old self).stack_words()

  @stack.push_frame(local_count, arguments)
}

// Returns to the caller with no result. It panics in the outermost frame.
pub inline fn Memory.leave(edit self) {
  claim identical(self, Memory { ..old self, stack: @stack })
  claim @stack.words == old @stack.words and @stack.top == old @stack.base
  claim cost.steps() <= 1
  claim never allocates
  claim never frees

  @stack.pop_frame()
}

// Returns the callee's local `from` to the caller's local `into`. An object of the callee's own
// frame is evicted, and one from an older frame stays there. It panics in the outermost frame.
pub inline fn Memory.leave_with(edit self, into: Local, from: Local) {
  spec returned = (old @stack).local(from)

  claim terminates
  claim if not returned.is_in_stack_from(old @stack.base) {
    identical(self, Memory { ..old self, stack: @stack }) and @stack_words() == old @stack.base
  }

  // A frame with no escapes is freed in one step, however many objects it has.
  claim if not returned.is_in_stack_from(old @stack.base) { cost.steps() <= 1 }

  value = @stack.local(from)
  if not value.is_in_stack_from(@stack.base) {
    @stack.pop_frame()
    @stack.local(into) = value
  } else {
    @leave_evicting(into, value)
  }
}

// The frame is popped before the repair, so there's nothing to scan unless an older object moved.
fn Memory.leave_evicting(edit self, into: Local, value: Word) {
  moved = eviction.evict(
    value,
    edit @stack.words,
    edit @heap,
    edit @sites,
    @options.pretenure,
    edit @shadow,
  )
  @stack.pop_frame()
  @stack.repair(moved.lowest, @options.repair_words)
  @stack.local(into) = moved.reference
  @collect_if_due()
}

// How many calls have yet to return.
pub fn Memory.depth(self) -> Size { @stack.depth }

// Locals

pub inline fn Memory.set_nil(edit self, into: Local) { @stack.local(into) = nil }

pub inline fn Memory.set_number(edit self, into: Local, number: Number) {
  @stack.local(into) = Word.of_number(number)
}

// Copies one local to another. If it holds an object, the two are then aliases.
pub inline fn Memory.assign(edit self, into: Local, from: Local) {
  @stack.local(into) = @stack.local(from)
}

pub inline fn Memory.kind(self, local: Local) -> Kind {
  value = @stack.local(local)
  if value.is_object() { :object } else if value == nil { :nil } else { :number }
}

pub inline fn Memory.number(self, local: Local) -> Number fails Fault {
  value = @stack.local(local)
  if not value.is_number() { fail :not_a_number }
  value.number()
}

// Whether two locals hold the same object, the same number, or both nil.
pub fn Memory.is_same(self, a: Local, b: Local) -> Bool {
  @stack.resolve(@stack.local(a)) == @stack.resolve(@stack.local(b))
}

// Objects

// Allocates an object whose fields are all nil.
pub inline fn Memory.allocate(edit self, into: Local, site: Site, field_count: FieldCount) {
  claim terminates

  @add_object(into, site, field_count, [])
}

// Allocates an object whose fields are copies of the given locals, which may include `into`.
pub inline fn Memory.construct(edit self, into: Local, site: Site, fields: [Local]) {
  claim terminates

  @add_object(into, site, fields.size, fields)
}

// The object's first fields are copies of the locals in `fields`, and the rest are nil.
inline fn Memory.add_object(
  edit self,
  into: Local,
  site: Site,
  field_count: FieldCount,
  fields: [Local],
) {
  proved require fields.size <= field_count

  @add_object_quickly(into, site, field_count, fields) catch _ {
    // Passing `fields` on would make every allocation put its caller's array in memory.
    @stack.stage(fields)
    @add_staged_object(into, site, field_count, fields.size)
  }
}

// If this misses, it has written only to words that aren't in use.
inline fn Memory.add_object_quickly(
  edit self,
  into: Local,
  site: Site,
  field_count: FieldCount,
  fields: [Local],
) fails fast_path.Missed {
  proved require fields.size <= field_count

  edit record = @sites[site.index]
  end = @stack.top + 1 + field_count
  if end - @stack.base > record.frame_words {
    address = @heap.top
    fast_path.needs(address + 1 + field_count <= @heap.limit and not record.is_ending_run())
    for field, local in fields {
      value = @stack.local(local)
      fast_path.needs(not value.is_in_stack())
      @heap.words[address + 1 + field] = value
    }

    record.note_heap_allocation()
    @heap.words.prefetch(address + heap.prefetch_words)
    for field in fields.size..field_count { @heap.words[address + 1 + field] = nil }
    @heap.words[address] = Word.header(site.index, field_count)
    @heap.top = address + 1 + field_count
    @stack.local(into) = Word.in_heap(address)
  } else {
    fast_path.needs(end <= @stack.words.size)
    record.note_frame_allocation(end)
    address = @stack.top
    @stack.words[address] = Word.header(site.index, field_count)
    @stack.write_values(address + 1, field_count, fields)
    @stack.top = end
    @stack.local(into) = Word.in_stack(address)
  }
}

// Makes any object, even if that means making room, evicting or collecting. Its first fields are
// the `staged` values above the stack's top.
fn Memory.add_staged_object(
  edit self,
  into: Local,
  site: Site,
  field_count: FieldCount,
  staged: Size,
) {
  proved require staged <= field_count
  proved require if @is_sound() { @stack.has_staged(staged) }

  header = Word.header(site.index, field_count)
  top = @stack.top
  end = top + 1 + field_count
  if end - @stack.base <= @sites[site.index].frame_words {
    word.grow(edit @stack.words, end)
    @sites[site.index].note_frame_allocation(end)
    @stack.words[top] = header
    @stack.words[top + 1 + staged..end].fill(nil)
    @stack.top = end
    @stack.local(into) = Word.in_stack(top)
    return
  }

  address = @heap.add_words(1 + field_count)
  @heap.words[address] = header
  @heap.words[address + 1..@heap.top].fill(nil)
  for at in 1..=staged {
    @heap.words[address + at] = @off_stack(@stack.words[top + at])
  }

  @sites[site.index].note_heap_allocation()
  @sites[site.index].resume_frames_if_due(@options.frame_words)
  @stack.local(into) = Word.in_heap(address)
  @collect_if_due()
}

// into = object[field]
pub inline fn Memory.load(edit self, into: Local, object: Local, field: Int) fails Fault {
  claim if fails { identical(self, old self) }

  value = @field_of(@stack.local(object), field)
  @stack.local(into) = value
}

inline fn Memory.field_of(self, object: Word, field: Int) -> Word fails Fault {
  var moved = object
  if object.is_in_stack() {
    address = object.stack_address()
    if has_field(@stack.words[..@stack.top], address, field) {
      return @stack.words[address + 1 + field]
    }

    moved = @stack.words[address]
    if not moved.is_in_heap() { fail :no_such_field(field) }
  } else if not object.is_object() {
    fail :not_an_object
  }

  @heap.words[field_slot(@heap.words[..@heap.top], moved.heap_address(), field)]
}

// object[field] = from. The value is evicted if `object` is in the heap or in an older frame.
pub inline fn Memory.store(edit self, object: Local, field: Int, from: Local) fails Fault {
  claim terminates
  claim if fails { identical(self, old self) }

  @store_quickly(object, field, from) catch _ { @store_slowly(object, field, from) }
}

// Handles a store that plainly evicts nothing.
inline fn Memory.store_quickly(edit self, object: Local, field: Int, from: Local)
    fails fast_path.Missed {
  target = @stack.local(object)
  if target.is_in_stack() {
    value = @stack.local(from)
    fast_path.needs(target.is_in_stack_from(@stack.base) or value <= target)
    fast_path.needs(has_field(@stack.words[..@stack.top], target.stack_address(), field))
    @stack.words[target.stack_address() + 1 + field] = value
  } else {
    fast_path.needs(target.is_object())
    value = @stack.local(from)
    fast_path.needs(not value.is_in_stack())
    fast_path.needs(has_field(@heap.words[..@heap.top], target.heap_address(), field))
    @heap.store(target.heap_address() + 1 + field, value)
  }
}

fn Memory.store_slowly(edit self, object: Local, field: Int, from: Local) fails Fault {
  target = @object_in(object)
  value = @stack.local(from)
  if target.is_in_heap() {
    slot = field_slot(@heap.words[..@heap.top], target.heap_address(), field)
    stored = @off_stack(value)
    @heap.store(slot, stored)
    @collect_if_due()
    return
  }

  slot = field_slot(@stack.words[..@stack.top], target.stack_address(), field)

  // The store comes before the eviction, because the value may reach the target. The target then
  // moves too, and has to take the new value with it and leave the old one behind.
  @stack.words[slot] = value
  if value.is_in_stack() and @stack.is_younger(value.stack_address(), slot) {
    @stack.words[slot] = @evict(value)
    @collect_if_due()
  }
}

pub fn Memory.field_count(self, object: Local) -> Int fails Fault { @header(object).field_count() }

// The tag of the site that allocated the object.
pub fn Memory.tag(self, object: Local) -> Int fails Fault { @sites[@header(object).site()].tag }

// Globals

pub inline fn Memory.load_global(edit self, into: Local, global: Global) {
  @stack.local(into) = @globals[global.index]
}

// A global is older than every frame, so an object that's stored in one is evicted.
pub fn Memory.store_global(edit self, global: Global, from: Local) {
  claim terminates

  @globals[global.index] = @off_stack(@stack.local(from))
  @collect_if_due()
}

// Collection

// Frees every heap object that no local or global can reach. This also happens by itself.
pub fn Memory.collect(edit self) {
  claim terminates

  @collector.collect(
    edit @stack,
    edit @globals,
    edit @heap,
    @options.collect_after_words,
    edit @shadow,
  )
  @collections += 1
}

// The collector moves heap objects, so this comes last in a method, when it holds no more
// addresses.
inline fn Memory.collect_if_due(edit self) {
  if @heap.top > @heap.pause_at { @pause() }
}

fn Memory.pause(edit self) {
  if @heap.counted_words() > @heap.collect_at {
    @collect()
  } else {
    @collector.recycle(edit @stack, edit @globals, edit @heap, edit @shadow)
  }
}

// Measurements

pub fn Memory.location(self, object: Local) -> Location fails Fault {
  claim terminates

  reference = @object_in(object)
  if reference.is_in_stack() { :frame(@stack.depth_of(reference.stack_address())) } else { :heap }
}

// Whether the site's objects have been escaping so often that its next one will start in the heap.
pub fn Memory.is_pretenured(self, site: Site) -> Bool { @sites[site.index].is_pretenured() }

// What has become of a site's objects so far.
pub fn Memory.counts(self, site: Site) -> Counts { @sites[site.index].counts() }

// The words in all the frames. A local takes one, and an object one more than it has fields.
pub fn Memory.stack_words(self) -> Size { @stack.top }

// The words in the heap, including garbage that hasn't been collected yet. The heap often takes
// less room than this, since it reuses new garbage's words before they're collected.
pub fn Memory.heap_words(self) -> Size { @heap.counted_words() }

pub fn Memory.collection_count(self) -> Int { @collections }

// Helpers

// Returns the reference to where a local's object is now.
fn Memory.object_in(self, local: Local) -> Word fails Fault {
  value = @stack.resolve(@stack.local(local))
  if not value.is_object() { fail :not_an_object }
  value
}

fn Memory.header(self, object: Local) -> Word fails Fault {
  reference = @object_in(object)
  if reference.is_in_stack() { return @stack.words[reference.stack_address()] }
  @heap.words[reference.heap_address()]
}

// Whether the object at `address` has this field, and hasn't been evicted. The field of an object
// is always inside `words`, but testing that first makes one test do for both indexes.
inline fn has_field(words: [Word], address: Int, field: Int) -> Bool {
  0 <= field < 1 << 32 and address + 1 + field < words.size and words[address].has_field(field)
}

// The index of an object's field in `words`, which is the stack or the heap that holds the object.
inline fn field_slot(words: [Word], address: Int, field: Int) -> Int fails Fault {
  if not has_field(words, address, field) { fail :no_such_field(field) }
  address + 1 + field
}

// Returns the value in a form that the heap or a global can hold, evicting it if need be.
inline fn Memory.off_stack(edit self, value: Word) -> Word {
  if value.is_in_stack() { @evict(value) } else { value }
}

// Moves a stack object to the heap, with all that it reaches, and returns its new reference.
fn Memory.evict(edit self, value: Word) -> Word {
  moved = eviction.evict(
    value,
    edit @stack.words,
    edit @heap,
    edit @sites,
    @options.pretenure,
    edit @shadow,
  )
  @stack.repair(moved.lowest, @options.repair_words)
  moved.reference
}
