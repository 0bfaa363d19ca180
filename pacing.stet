// Decides when a tail call should move the objects that it hands over, which is what frees the
// frame's garbage. Moving them every time would make a loop that passes a large table pay for the
// table on each turn, and one that builds a list quadratic. So after a large move they stay where
// they are, until the frame's growth and the tail calls since have paid for it.

import ./stack { Stack }
import ./word { Word }

// A move of no more words than this is cheap enough to make on every tail call.
const cheap_words = 16

// Even in a frame that's nearly full, each new word or tail call pays for at most this many.
const max_rate = 8

// The frame sizes at which objects may stay.
data Window { start: Int = 0, end: Int = 0 }

// There's a window for each depth, and not for each frame, so that calls and returns needn't touch
// it. A frame that's smaller than the last move left it has to be a new one.
pub type Pacing { windows: List<Window> = [] }

pub fn Pacing.new() -> Pacing { Pacing {} }

// Counts a tail call from a frame of `frame_size` words, and returns whether its objects may stay.
pub inline fn Pacing.allows_stay(edit self, depth: Size, frame_size: Int) -> Bool {
  edit window = @windows.get(depth) else return false
  window.end -= 1
  window.start <= frame_size < window.end
}

// `moved` words have made a frame of `frame_size`, which has `room` for that many more.
pub inline fn Pacing.note_move(edit self, depth: Size, moved: Int, frame_size: Int, room: Int) {
  if moved <= cheap_words {
    if depth < @windows.size { @windows[depth] = Window {} }
    return
  }

  // Garbage that filled the frame would send the loop's temporaries to the heap.
  growth = max(min(moved, room / 2), moved / max_rate)
  if depth >= @windows.size { @windows.grow_to(depth + 1, Window {}) }
  @windows[depth] = Window { start: frame_size, end: frame_size + growth }
}

// Whether the `staged` arguments reach so few words of the running frame's objects that a move is
// cheap. It gives up as soon as it has found more, so it's quick however much they reach.
pub fn is_cheap_to_move(stack: Stack, staged: Size) -> Bool {
  var found = Found {}
  if not found.add_all(stack, stack.words[stack.top..stack.top + staged]) { return false }
  for at in 0..cheap_words {
    if at == found.count { break }
    if not found.add_all(stack, stack.body(found.objects[at])) { return false }
  }

  true
}

// The first `count` objects are all different, and take `words` in the running frame.
data Found {
  objects: [Word; cheap_words] = [word.nil; cheap_words],
  count: Size = 0,
  words: Int = 0,
}

// Adds the running frame's objects among the values. It returns false if they're too large.
inline fn Found.add_all(edit self, stack: Stack, values: [Word]) -> Bool {
  for value in values {
    object = stack.resolve(value)
    if not object.is_in_stack_from(stack.base) or @objects[..@count].has(object) { continue }
    @words += 1 + stack.body(object).size
    if @words > cheap_words { return false }
    @objects[@count] = object
    @count += 1
  }

  true
}
