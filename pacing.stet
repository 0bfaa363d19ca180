// Decides when a tail call should move the objects that it hands over, which is what frees the
// frame's garbage. Moving them every time would make a loop that passes a large table pay for the
// table on each turn, and one that builds a list quadratic. So after a large move they stay where
// they are, until the frame's growth and the tail calls since have paid for it.

import ./stack { Stack }
import ./word { Word }

// A move of no more words than this is cheap enough to make on every tail call.
const cheap_words = 16

// Even in a frame that's nearly full, each new word or tail call pays for at most this many.
const usual_rate = 8

// A word of garbage pays for this many if the next turn wouldn't fit otherwise, and the objects
// take at most eight ninths of the frame. The garbage has then taken over half the room, which is
// enough.
const crowded_rate = 16

// A spare word pays for this many, since a callee has to write it before it can force another move.
const spare_rate = 64

// A move that leaves room puts spare nils below the objects, for later callees' locals.
pub type Plan = stay | move | move_leaving_room

pub fn spare_words(moved: Size) -> Size { moved / spare_rate }

// The time for which a frame's objects may stay, after a large move.
type Window {
  depth: Size,

  // The objects that were moved, less any at the end that have been evicted since, and all their
  // words.
  objects: List<Word>,
  moved: Size,

  // The frame's size at which they move again. Each tail call takes 1 off it.
  end: Int,

  // The size from which they move to make room for the next turn.
  crowded_end: Int,

  // The frame's size after its last tail call, and the words that had ever been added to the heap.
  last_size: Int,
  last_added: Int,

  // Whether a callee's locals have ever forced a move in this frame, and whether their number has
  // changed since the last move.
  was_pushed: Bool,
  has_varied: Bool = false,
}

// Each frame has at most one window, and the oldest frame's comes first.
pub type Pacing { windows: List<Window> = [] }

pub fn Pacing.new() -> Pacing { Pacing {} }

// Counts a tail call whose `staged` arguments refer into the running frame, and says what to do
// with the frame's objects. `added` is how many words have ever been added to the heap.
pub inline fn Pacing.plan(
  edit self,
  edit stack: Stack,
  local_count: Size,
  staged: Size,
  added: Int,
  frame_words: Size,
) -> Plan {
  claim if result is :stay { stack.has_room_for(local_count) }

  @note_returns(edit stack)
  edit window = @windows.last() else return :move
  if window.depth != stack.depth or window.is_all_evicted(stack) { return :move }
  if is_cheap_to_move(stack, staged) { return :move }

  // The next turn is taken to make as much as this one. That includes what went to the heap, since
  // it may have gone there for want of room.
  size = stack.frame_size()
  size_with_heap = size + added - window.last_added
  turn = size_with_heap - window.last_size
  is_crowded = size + turn > frame_words
    and size_with_heap >= window.crowded_end
    and window.moved * 9 <= frame_words * 8
  (window.end, window.last_size, window.last_added) = (window.end - 1, size, added)
  if local_count != stack.local_count { window.has_varied = true }
  fits = stack.has_room_for(local_count)
  if fits and size < window.end and not is_crowded { return :stay }

  // Spare words take room from the turns. So there are none for one push, which may just be the way
  // into a loop, nor after a turn so large that it has paid for the move.
  needs_room = window.was_pushed and window.has_varied and turn < window.moved / crowded_rate
  if not fits { window.was_pushed = true }
  if needs_room { :move_leaving_room } else { :move }
}

// A tail call has just moved all the running frame's objects, which are its top `moved` words.
pub inline fn Pacing.note_move(
  edit self,
  stack: Stack,
  moved: Size,
  added: Int,
  frame_words: Size,
) {
  was_pushed = @windows.last() is some(last) and last.depth == stack.depth and last.was_pushed
  @note_freed_frame(stack.depth)
  if moved <= cheap_words { return }

  // Half the room is kept back if that's cheap enough, for a turn that makes more than the last.
  size = stack.frame_size()
  growth = max(min(moved, (frame_words - size) / 2), moved / usual_rate)
  @windows.push(Window {
    depth: stack.depth,
    objects: stack.objects_from(stack.top - moved),
    moved,
    end: size + growth,
    crowded_end: stack.local_count + moved + moved / crowded_rate,
    last_size: size,
    last_added: added,
    was_pushed,
  })
}

// When a window ends
//
// Only the objects that a move handed to a frame can excuse its garbage, or one call would pay for
// another's move (rule 13 in NOTES.md). So a window ends in any of the three ways that they can go.

// A tail call has freed the running frame, whether or not it moved any objects out first.
pub inline fn Pacing.note_freed_frame(edit self, depth: Size) { @drop_windows_from(depth) }

// Frames have returned. A return has to be one step, so their windows wait for the next plan.
inline fn Pacing.note_returns(edit self, edit stack: Stack) {
  @drop_windows_from(stack.take_lowest_depth() + 1)
}

// Every object that was moved has been evicted. This forgets those that it finds, so that it looks
// at each only once.
inline fn Window.is_all_evicted(edit self, stack: Stack) -> Bool {
  while @objects.last() is some(object) {
    if stack.resolve(object) == object { return false }
    @objects.pop()
  }

  true
}

inline fn Pacing.drop_windows_from(edit self, depth: Size) {
  while @windows.last() is some(window) and window.depth >= depth { @windows.pop() }
}

// Cheap moves

// Whether the `staged` arguments reach so few words of the running frame's objects that a move is
// cheap. It gives up as soon as it has found more, so it's quick however much they reach.
inline fn is_cheap_to_move(stack: Stack, staged: Size) -> Bool {
  // One large argument is the usual reason, and takes no search to find.
  arguments = stack.words[stack.top..stack.top + staged]
  if arguments.any(value => stack.own_words(value) > cheap_words) { return false }

  var found = Found {}
  if not found.add_all(stack, arguments) { return false }
  for at in 0..cheap_words {
    if at == found.count { break }
    if not found.add_all(stack, stack.body(found.objects[at])) { return false }
  }

  true
}

// The first `count` objects are all different, and take `words` in the running frame.
data Found {
  objects: [Word; cheap_words] = [word.nil; cheap_words],
  count: Size = 0,
  words: Int = 0,
}

// Adds the running frame's objects among the values. It returns false if they're too large.
inline fn Found.add_all(edit self, stack: Stack, values: [Word]) -> Bool {
  for value in values {
    words = stack.own_words(value)
    if words == 0 or @objects[..@count].any(object => object == value) { continue }
    @words += words
    if @words > cheap_words { return false }
    @objects[@count] = value
    @count += 1
  }

  true
}
