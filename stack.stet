// The simulated call stack. Each frame has its locals first, and then the objects that it has
// allocated or been handed by a tail call, which may leave spare nils between the two. Only the
// running frame grows, so a younger frame is always at higher addresses.

import ./fast_path
import ./word { Word, agree_below, nil, only_forwarded, only_repaired }

pub data Frame { base: Size = 0, local_count: Size = 0 }

// Only the first `top` words are in use, and the first `depth` callers, which are the frames that
// are waiting, oldest first. The rest are capacity, so a call or an allocation tests for that
// once and then just writes. The running frame begins at `base`.
//
// The `where` is what lets a local be read or written with no test of its index.
pub data Stack {
  words: List<Word>,
  top: Size,
  base: Size,
  local_count: Size,
  depth: Size,
  callers: List<Frame>,

  // The lowest that `depth` has been since `take_lowest_depth` was last called.
  lowest_depth: Size = 0,
} where base + local_count <= top <= words.size and depth <= callers.size

pub fn Stack.new(local_count: Size) -> Stack {
  Stack {
    words: List.filled(local_count, nil),
    top: local_count,
    base: 0,
    local_count,
    depth: 0,
    callers: [],
  }
}

// A local of the running frame.
pub inline fn Stack.local(self, local: Int) -> edit Word {
  @words[@base..@base + @local_count][local]
}

// Starts a frame whose first locals are copies of the running frame's `arguments`.
pub inline fn Stack.push_frame(edit self, local_count: Size, arguments: [Int]) {
  require arguments.size <= local_count

  fast_path.needs(@top + local_count <= @words.size and @depth < @callers.size) catch _ {
    @grow(local_count)
  }

  @callers[@depth] = Frame { base: @base, local_count: @local_count }
  @depth += 1
  @write_values(@top, local_count, arguments)
  (@base, @local_count, @top) = (@top, local_count, @top + local_count)
}

// Copies locals to just above the top, where they wait to become the first of a tail call's locals
// or of a new object's fields. The caller reserves the words.
pub inline fn Stack.stage(edit self, locals: [Int]) {
  proved require @top + locals.size <= @words.size

  @write_values(@top, locals.size, locals)
}

// Frees the running frame, and starts one in its place whose first locals are the `staged` words.
pub inline fn Stack.replace_frame(edit self, local_count: Size, staged: Size) {
  proved require staged <= local_count

  @unstage(local_count, staged)
  (@local_count, @top) = (local_count, @base + local_count)
}

// Like `replace_frame`, but the objects stay. Any old locals that are left over become spare nils.
pub inline fn Stack.replace_locals(edit self, local_count: Size, staged: Size) {
  proved require staged <= local_count

  @unstage(max(local_count, @local_count), staged)
  @local_count = local_count
}

// Writes `count` words at the frame's base: the staged ones, and then nils.
inline fn Stack.unstage(edit self, count: Size, staged: Size) {
  proved require staged <= count
  claim @words.size == old @words.size and every slot, value in @words {
    value
      == if @base <= slot < @base + staged {
        (old @words)[slot - @base + @top]
      } else if @base <= slot < @base + count {
        nil
      } else {
        (old @words)[slot]
      }
  }

  for at in 0..staged { @words[@base + at] = @words[@top + at] }
  for at in staged..count { @words[@base + at] = nil }
}

pub inline fn Stack.add_spare_nils(edit self, count: Size) {
  word.grow(edit @words, @top + count)
  @words[@top..@top + count].fill(nil)
  @top += count
}

// Whether this many locals fit below the running frame's objects. An object never begins with a
// nil.
pub inline fn Stack.can_fit_locals(self, local_count: Size) -> Bool {
  local_count <= @local_count
    or @base + local_count <= @top
      and @words[@base + @local_count..@base + local_count].all(value => value == nil)
}

// The size of the value's object if that's still in the running frame, or else 0.
pub inline fn Stack.own_words(self, value: Word) -> Size {
  if not value.is_in_stack_from(@base) { return 0 }
  header = @words[value.stack_address()]
  if header.is_in_heap() { 0 } else { 1 + header.body_size() }
}

// The words that follow the header of an object that's still in the stack.
pub inline fn Stack.body(self, object: Word) -> [Word] {
  address = object.stack_address()
  @words[address + 1..address + 1 + @words[address].body_size()]
}

// The objects from `start` to the top, of which none may have been evicted.
pub fn Stack.objects_from(self, start: Size) -> List<Word> {
  var objects = List<Word>(), address: Size = start
  while address < @top {
    objects.push(Word.in_stack(address))
    address += 1 + @words[address].body_size()
  }

  objects
}

pub fn Stack.frame_size(self) -> Size { @top - @base }

// Makes sure of the capacity for `count` more words.
pub inline fn Stack.reserve(edit self, count: Size) {
  fast_path.needs(@top + count <= @words.size) catch _ { @grow(count) }
}

// Like `reserve`, and for one more frame too. A `simd fn` is never inlined, which keeps this out of
// the code of every call.
pub simd fn Stack.grow(edit self, count: Size) {
  claim @top + count <= @words.size and @depth < @callers.size

  word.grow(edit @words, @top + count)
  if @depth == @callers.size { @callers.grow_by(min(@depth + 4, 1024), Frame {}) }
}

// Writes `count` words: copies of the given locals, and then nils.
pub inline fn Stack.write_values(edit self, start: Size, count: Size, locals: [Int]) {
  proved require @top <= start and start + count <= @words.size and locals.size <= count
  claim @words.size == old @words.size
    and every slot in 0..start { @words[slot] == (old @words)[slot] }
  claim every local in locals { 0 <= local < @local_count }
  claim every slot in start..start + count {
    @words[slot]
      == if slot - start < locals.size { (old @words)[@base + locals[slot - start]] } else { nil }
  }

  claim if points_below(old @words, @top) {
    every slot in start..start + count { not @words[slot].is_in_stack_from(@top) }
  }

  for at, local in locals { @words[start + at] = @local(local) }
  for at in locals.size..count { @words[start + at] = nil }
}

// Frees the running frame and all its objects, without looking at any of them.
pub inline fn Stack.pop_frame(edit self) {
  // One test covers both the outermost frame and a new lowest depth, so a return needs no second.
  depth = @depth - 1
  fast_path.needs(depth >= @lowest_depth) catch _ {
    if depth < 0 { panic("the outermost frame has no caller to return to") }
    @lowest_depth = depth
  }

  @depth = depth
  caller = @callers[@depth]

  // This never fails, but the type's `where` says nothing of the callers.
  if caller.base + caller.local_count > @base { panic("a caller's locals are below its callee") }
  (@base, @local_count, @top) = (caller.base, caller.local_count, @base)
}

// Every frame that was deeper than the result has returned since this was last called.
pub inline fn Stack.take_lowest_depth(edit self) -> Size { replace(edit @lowest_depth, @depth) }

// The depth of the frame that contains `address`. An empty frame shares its base with the next one,
// so this is the last frame that begins at or below the address.
pub fn Stack.depth_of(self, address: Int) -> Size {
  if address >= @base { return @depth }
  @callers[..@depth].partition_point(frame => frame.base <= address) - 1
}

// Where the frame that contains `address` begins.
pub fn Stack.frame_base(self, address: Int) -> Size {
  if address >= @base { @base } else { @callers[@depth_of(address)].base }
}

// Whether the object at `address` is in a younger frame than the word at `slot`.
pub fn Stack.is_younger(self, address: Int, slot: Int) -> Bool {
  claim if @has_ordered_frames() { result == @has_frame_between(slot, address) }

  address > slot and @frame_base(address) > slot
}

// Follows the forwarding address, if `value` refers to an object that has been evicted.
pub fn Stack.resolve(self, value: Word) -> Word {
  if not value.is_in_stack() { return value }
  header = @words[value.stack_address()]
  if header.is_in_heap() { header } else { value }
}

// Points references to evicted objects at their new homes, given the lowest address that an object
// left. Only that object's frame and the younger ones can have any. It looks at no more than the
// top `max_words` of the stack, and a reference below those goes on using the forwarding address.
pub fn Stack.repair(edit self, lowest: Int, max_words: Size) {
  claim @is_forwarded_from(old self) and only_repaired(old @words, @words)
  claim every slot in @top..@words.size { @words[slot] == (old @words)[slot] }

  if lowest >= @top { return }
  for slot in max(@frame_base(lowest), @top - max_words)..@top {
    @words[slot] = @resolve(@words[slot])
  }
}

// None of the first `end` words refers to a stack address beyond them.
pub spec fn points_below(words: [Word], end: Int) -> Bool {
  end <= words.size and every slot in 0..end {
    if words[slot].is_in_stack() { words[slot].address() < end }
  }
}

// No frame points into a younger one, or into one that has returned.
pub spec fn Stack.is_sound(self) -> Bool {
  @has_ordered_frames()
    and points_below(@words, @top)
    and points_below(@words, @base)
    and every frame in @callers[..@depth] { points_below(@words, frame.base) }
}

// A frame begins above `low`, and no higher than `high`. So those are in different frames.
pub spec fn Stack.has_frame_between(self, low: Int, high: Int) -> Bool {
  low < @base <= high or any frame in @callers[..@depth] { low < frame.base <= high }
}

pub spec fn Stack.has_ordered_frames(self) -> Bool {
  (every frame in @callers[..@depth] { frame.base <= @base }) and every young in 0..@depth {
    every older in 0..young { @callers[older].base <= @callers[young].base }
  }
}

// The frames are the same, and each word is as it was or has become a heap reference.
pub spec fn Stack.is_forwarded_from(self, before: Stack) -> Bool {
  (@top, @base, @local_count, @depth) == (before.top, before.base, before.local_count, before.depth)
    and @callers == before.callers
    and only_forwarded(before.words, @words)
}

// Nothing has changed below the running frame.
pub spec fn Stack.has_older_frames_of(self, before: Stack) -> Bool {
  (@base, @depth) == (before.base, before.depth)
    and (every depth in 0..@depth { @callers[depth] == before.callers[depth] })
    and agree_below(before.words, @words, @base)
}
