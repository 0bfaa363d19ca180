// The simulated call stack. Each frame has its locals first, and then the objects that it has
// allocated. Only the running frame grows, so a younger frame is always at higher addresses.

import ./word { Word, nil, only_forwarded }

pub data Frame { base: Size, local_count: Size }

// Only the first `top` words are in use. The rest are room to grow into, so a call or an allocation
// tests for room once and then just writes. `callers` has the frames that are waiting, oldest
// first.
//
// The `where` is what lets a local be read or written with no test of its index.
pub data Stack { words: List<Word>, top: Size, base: Size, local_count: Size, callers: List<Frame> }
  where base + local_count <= top <= words.size

pub fn Stack.new(local_count: Size) -> Stack {
  Stack {
    words: List.filled(local_count, nil),
    top: local_count,
    base: 0,
    local_count,
    callers: [],
  }
}

// A local of the running frame.
pub inline fn Stack.local(self, local: Int) -> edit Word {
  @words[@base..@base + @local_count][local]
}

// Starts a frame whose first locals are copies of the running frame's `arguments`.
pub inline fn Stack.push_frame(edit self, local_count: Size, arguments: [Int]) {
  require arguments.size <= local_count

  if @top + local_count > @words.size { word.grow(edit @words, @top + local_count) }
  @callers.push(Frame { base: @base, local_count: @local_count })
  @write_values(@top, local_count, arguments)
  (@base, @local_count, @top) = (@top, local_count, @top + local_count)
}

// Adds an object to the running frame. Its first fields are copies of `locals`, and the rest are
// nil.
pub inline fn Stack.push_object(edit self, header: Word, field_count: Size, locals: [Int]) -> Word {
  require locals.size <= field_count and @top + 1 + field_count <= @words.size

  address = @top
  @words[address] = header
  @write_values(address + 1, field_count, locals)
  @top = address + 1 + field_count
  Word.in_stack(address)
}

// Writes `count` words: copies of the given locals, and then nils.
inline fn Stack.write_values(edit self, start: Size, count: Size, locals: [Int]) {
  for at, local in locals { @words[start + at] = @local(local) }
  for at in locals.size..count { @words[start + at] = nil }
}

// Frees the running frame and all its objects, without looking at any of them.
pub inline fn Stack.pop_frame(edit self) {
  caller = @callers.pop() else panic("the outermost frame has no caller to return to")
  if caller.base + caller.local_count > @base { panic("a caller's locals are below its callee") }
  (@base, @local_count, @top) = (caller.base, caller.local_count, @base)
}

// The depth of the frame that contains `address`. An empty frame shares its base with the next one,
// so this is the last frame that begins at or below the address.
pub fn Stack.depth_of(self, address: Int) -> Size {
  if address >= @base { return @callers.size }
  @callers.partition_point(frame => frame.base <= address) - 1
}

// Where the frame that contains `address` begins.
pub fn Stack.frame_base(self, address: Int) -> Size {
  if address >= @base { @base } else { @callers[@depth_of(address)].base }
}

// Whether the object at `address` is in a younger frame than the word at `slot`.
pub fn Stack.is_younger(self, address: Int, slot: Int) -> Bool {
  tested claim if @has_ordered_frames() and not result {
    not slot < @base <= address and every frame in @callers { not slot < frame.base <= address }
  }

  address > slot and @frame_base(address) > slot
}

// Follows the forwarding address, if `value` refers to an object that has been evicted.
pub fn Stack.resolve(self, value: Word) -> Word {
  if not value.is_in_stack() { return value }
  header = @words[value.stack_address()]
  if header.is_in_heap() { header } else { value }
}

// Points references to evicted objects at their new homes, given the lowest address that an object
// left. Only that object's frame and the younger ones can have any. It looks at no more than the
// top `max_words` of the stack, and a reference below those goes on using the forwarding address.
pub fn Stack.repair(edit self, lowest: Int, max_words: Size) {
  tested claim @is_forwarded_from(old self)

  if lowest >= @top { return }
  for slot in max(@frame_base(lowest), @top - max_words)..@top {
    @words[slot] = @resolve(@words[slot])
  }
}

// None of the first `end` words refers to a stack address beyond them.
pub spec fn points_below(words: [Word], end: Int) -> Bool {
  end <= words.size and every slot in 0..end {
    if words[slot].is_in_stack() { words[slot].stack_address() < end }
  }
}

// No frame points into a younger one, or into one that has returned.
pub spec fn Stack.is_sound(self) -> Bool {
  @has_ordered_frames()
    and points_below(@words, @top)
    and points_below(@words, @base)
    and every frame in @callers { points_below(@words, frame.base) }
}

pub spec fn Stack.has_ordered_frames(self) -> Bool {
  (every frame in @callers { frame.base <= @base }) and every young in 0..@callers.size {
    every older in 0..young { @callers[older].base <= @callers[young].base }
  }
}

// The frames are the same, and each word is as it was or has become a heap reference.
pub spec fn Stack.is_forwarded_from(self, before: Stack) -> Bool {
  (@top, @base, @local_count) == (before.top, before.base, before.local_count)
    and @callers == before.callers
    and only_forwarded(before.words, @words)
}
