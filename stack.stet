// The simulated call stack. Each frame has its locals first, and then the objects that it has
// allocated. Only the running frame grows, so a younger frame is always at higher addresses.

import ./word { Word, nil, only_forwarded }

pub data Frame { base: Size, local_count: Size }

// `callers` has the frames that are waiting, oldest first.
pub data Stack { words: List<Word>, running: Frame, callers: List<Frame> }

pub fn Stack.new(local_count: Size) -> Stack {
  running = Frame { base: 0, local_count }
  Stack { words: List.filled(local_count, nil), running, callers: [] }
}

// A local of the running frame.
pub fn Stack.local(self, local: Int) -> edit Word {
  require 0 <= local < @running.local_count

  @words[@running.base + local]
}

// The words in the running frame.
pub fn Stack.frame_size(self) -> Int { @words.size - @running.base }

// Pushes `count` words: copies of the given locals, and then nils.
pub inline fn Stack.push_values(edit self, count: Size, locals: [Int]) {
  require locals.size <= count

  for local in locals { @words.push(@local(local)) }

  // There are usually only a few, and for those a loop is much faster than a call to grow_by.
  for _ in locals.size..count { @words.push(nil) }
}

// Starts a frame whose first locals are copies of the running frame's `arguments`.
pub inline fn Stack.push_frame(edit self, local_count: Size, arguments: [Int]) {
  callee = Frame { base: @words.size, local_count }
  @push_values(local_count, arguments)
  @callers.push(@running)
  @running = callee
}

// Frees the running frame and all its objects, without looking at any of them.
pub fn Stack.pop_frame(edit self) {
  caller = @callers.pop() else panic("the outermost frame has no caller to return to")
  @words.truncate(@running.base)

  // Copying the record whole would read its two recent writes with one wide load, which stalls.
  @running.base = caller.base
  @running.local_count = caller.local_count
}

// The depth of the frame that contains `address`. An empty frame shares its base with the next one,
// so this is the last frame that begins at or below the address.
pub fn Stack.depth_of(self, address: Int) -> Size {
  if address >= @running.base { return @callers.size }
  @callers.partition_point(frame => frame.base <= address) - 1
}

// Where the frame that contains `address` begins.
pub fn Stack.frame_base(self, address: Int) -> Size {
  if address >= @running.base { @running.base } else { @callers[@depth_of(address)].base }
}

// Whether the object at `address` is in a younger frame than the word at `slot`.
pub fn Stack.is_younger(self, address: Int, slot: Int) -> Bool {
  tested claim if @has_ordered_frames() and not result {
    not slot < @running.base <= address
      and every frame in @callers { not slot < frame.base <= address }
  }

  address > slot and @frame_base(address) > slot
}

// Follows the forwarding address, if `value` refers to an object that has been evicted.
pub fn Stack.resolve(self, value: Word) -> Word {
  if not value.is_in_stack() { return value }
  header = @words[value.stack_address()]
  if header.is_in_heap() { header } else { value }
}

// Points references to evicted objects at their new homes, given the lowest address that an object
// left. Only that object's frame and the younger ones can have any. It looks at no more than the
// top `max_words` of the stack, and a reference below those goes on using the forwarding address.
pub fn Stack.repair(edit self, lowest: Int, max_words: Size) {
  tested claim @is_forwarded_from(old self)

  if lowest >= @words.size { return }
  for slot in max(@frame_base(lowest), @words.size - max_words)..@words.size {
    @words[slot] = @resolve(@words[slot])
  }
}

// None of the first `end` words refers to a stack address beyond them.
pub spec fn points_below(words: [Word], end: Int) -> Bool {
  end <= words.size and every slot in 0..end {
    if words[slot].is_in_stack() { words[slot].stack_address() < end }
  }
}

// No frame points into a younger one, or into one that has returned.
pub spec fn Stack.is_sound(self) -> Bool {
  @has_ordered_frames()
    and points_below(@words, @words.size)
    and points_below(@words, @running.base)
    and every frame in @callers { points_below(@words, frame.base) }
}

pub spec fn Stack.has_ordered_frames(self) -> Bool {
  (every frame in @callers { frame.base <= @running.base }) and every young in 0..@callers.size {
    every older in 0..young { @callers[older].base <= @callers[young].base }
  }
}

// The frames are the same, and each word is as it was or has become a heap reference.
pub spec fn Stack.is_forwarded_from(self, before: Stack) -> Bool {
  @running == before.running and @callers == before.callers and only_forwarded(before.words, @words)
}
