// Decides when a tail call should move the objects that it hands over, which is what frees the
// frame's garbage. Moving them every time would make a loop that passes a large table pay for the
// table on each turn, and one that builds a list quadratic. So after a large move they stay where
// they are, until the frame's growth and the tail calls since have paid for it.
//
// `Pacing.plan` asks the rules, and each section below has one of them. The numbers are NOTES.md's.

import ./stack { Stack }
import ./word { Word }

// A move may put spare nils below the objects, for later callees' locals.
pub type Plan = stay | move | move_with_spare_nils

// Each frame has at most one window, and the oldest frame's comes first.
pub type Pacing { windows: List<Window> = [] }

pub fn Pacing.new() -> Pacing { Pacing {} }

// Counts a tail call whose `staged` arguments refer into the running frame, and says what to do
// with the frame's objects. `added` is how many words have ever been added to the heap.
pub inline fn Pacing.plan(
  edit self,
  edit stack: Stack,
  local_count: Size,
  staged: Size,
  added: Int,
  frame_words: Size,
) -> Plan {
  claim if result is :stay { stack.can_fit_locals(local_count) }

  @note_returns(edit stack)
  edit window = @windows.last() else return :move
  if window.depth != stack.depth or window.is_all_evicted(stack) { return :move }
  if is_cheap_to_move(stack, staged) { return :move }

  turn = window.end_turn(Usage { frame: stack.frame_size(), heap: added })
  window.locals.note_callee(local_count, stack.local_count)
  is_pushed = not stack.can_fit_locals(local_count)
  if is_pushed or window.is_paid_for(turn) or window.would_crowd_out(turn, frame_words) {
    window.locals.plan_move(is_pushed, turn, window.moved)
  } else {
    :stay
  }
}

// A tail call has just moved all the running frame's objects, which are its top `moved` words.
pub inline fn Pacing.note_move(
  edit self,
  stack: Stack,
  moved: Size,
  added: Int,
  frame_words: Size,
) {
  was_pushed =
    @windows.last() is some(last) and last.depth == stack.depth and last.locals.was_pushed
  @note_freed_frame(stack.depth)
  if moved <= cheap_words { return }

  size = stack.frame_size()
  @windows.push(Window {
    depth: stack.depth,
    objects: stack.objects_from(stack.top - moved),
    moved,
    paid_size: size + price_of_move(moved, room: frame_words - size),
    crowded_size: stack.local_count + moved + crowded_price_of_move(moved),
    usage: Usage { frame: size, heap: added },
    locals: LocalsHistory { was_pushed },
  })
}

// The time for which a frame's objects may stay, after a large move.
type Window {
  depth: Size,

  // The objects that were moved, less any at the end that have been evicted since, and all their
  // words.
  objects: List<Word>,
  moved: Size,

  // The frame's sizes at which the next move has been paid for, at its usual price and at the one
  // for a crowded frame.
  paid_size: Int,
  crowded_size: Int,

  // As of the frame's last tail call.
  usage: Usage,
  locals: LocalsHistory,
}

// When a window ends
//
// Only the objects that a move handed to a frame can excuse its garbage, or one call would pay for
// another's move (rule 13). So a window ends in any of the three ways that they can go.

// A tail call has freed the running frame, whether or not it moved any objects out first.
pub inline fn Pacing.note_freed_frame(edit self, depth: Size) { @drop_windows_from(depth) }

// Frames have returned. A return has to be one step, so their windows wait for the next plan.
inline fn Pacing.note_returns(edit self, edit stack: Stack) {
  @drop_windows_from(stack.take_lowest_depth() + 1)
}

// Every object that was moved has been evicted. This forgets those that it finds, so that it looks
// at each only once.
inline fn Window.is_all_evicted(edit self, stack: Stack) -> Bool {
  while @objects.last() is some(object) {
    if stack.resolve(object) == object { return false }
    @objects.pop()
  }

  true
}

inline fn Pacing.drop_windows_from(edit self, depth: Size) {
  while @windows.last() is some(window) and window.depth >= depth { @windows.pop() }
}

// Turns

// The frame's size, and the words that have ever been added to the heap.
data Usage { frame: Int, heap: Int }

// What the program did between two tail calls. `words` includes what went to the heap, since it may
// have gone there for want of room, and `wanted_size` is the frame's size if none of it had.
data Turn { words: Int, frame_size: Int, wanted_size: Int }

// Each tail call pays a word towards the next move, so that garbage is freed in the end even if
// nothing more is allocated.
inline fn Window.end_turn(edit self, usage: Usage) -> Turn {
  wanted_size = usage.frame + usage.heap - @usage.heap
  turn = Turn { words: wanted_size - @usage.frame, frame_size: usage.frame, wanted_size }
  @usage = usage
  @paid_size -= 1
  turn
}

// Paying for a move
//
// Objects move again once enough new words and tail calls have come since the last move. That keeps
// a tail call's average cost fixed, and a loop's stack bounded (rule 11).

inline fn Window.is_paid_for(self, turn: Turn) -> Bool { turn.frame_size >= @paid_size }

// Even in a frame that's nearly full, each new word or tail call pays for at most this many.
const usual_rate = 8

// The price is a word for each that was moved. It's less if that would take over half of the
// frame's `room`, which is kept back for a turn that makes more than the last.
fn price_of_move(moved: Size, room: Int) -> Int { max(min(moved, room / 2), moved / usual_rate) }

// Crowded frames
//
// Objects move early if another turn like the last wouldn't fit, so that a steady loop's garbage
// sends nothing to the heap (rule 14).

inline fn Window.would_crowd_out(self, turn: Turn, frame_words: Size) -> Bool {
  turn.frame_size + turn.words > frame_words
    and turn.wanted_size >= @crowded_size
    and is_within_eight_ninths(@moved, frame_words)
}

// Eight ninths is this many words of objects for each word of the frame that's left. A fuller frame
// never moves them early, since it would do so too often for the little that each move frees.
const max_words_per_free_word = 8

fn is_within_eight_ninths(moved: Size, frame_words: Size) -> Bool {
  moved <= (frame_words - moved) * max_words_per_free_word
}

// If one turn fits beside the objects and another doesn't, over half of what they left is garbage.
// So a steady loop has always paid this much by then, and no other gets a move for less.
fn crowded_price_of_move(moved: Size) -> Size { moved / (2 * max_words_per_free_word) }

// Spare nils
//
// A callee whose locals don't fit below the objects pushes them up, and that move can't wait to be
// paid for. If the locals keep rising, spare nils below the objects put off the next push.

// A spare nil pays for this many words, since a callee has to write it before it can push again.
const spare_rate = 64

pub fn spare_nil_count(moved: Size) -> Size { moved / spare_rate }

// Whether a callee's locals have ever pushed the frame's objects up, and whether their number has
// changed since the last move.
data LocalsHistory { was_pushed: Bool, has_varied: Bool = false }

inline fn LocalsHistory.note_callee(edit self, local_count: Size, callers_count: Size) {
  if local_count != callers_count { @has_varied = true }
}

// Spare nils take room from the turns. So there are none for the first push, which may just be the
// way into a loop, nor once the locals have settled.
inline fn LocalsHistory.plan_move(edit self, is_pushed: Bool, turn: Turn, moved: Size) -> Plan {
  needs_spare_nils = @was_pushed and @has_varied and not is_large_turn(turn, moved)
  if is_pushed { @was_pushed = true }
  if needs_spare_nils { :move_with_spare_nils } else { :move }
}

// A turn that makes a word for this many that are moved can afford a push each time, and has more
// need of the room.
const large_turn_rate = 16

fn is_large_turn(turn: Turn, moved: Size) -> Bool { turn.words >= moved / large_turn_rate }

// Cheap moves
//
// A move of no more words than this is made on every tail call, so a function that passes little
// always frees its frame (rule 12).
const cheap_words = 16

// Whether the `staged` arguments reach so few words of the running frame's objects that a move is
// cheap. It gives up as soon as it has found more, so it's quick however much they reach.
inline fn is_cheap_to_move(stack: Stack, staged: Size) -> Bool {
  // One large argument is the usual reason, and takes no search to find.
  arguments = stack.words[stack.top..stack.top + staged]
  if arguments.any(value => stack.own_words(value) > cheap_words) { return false }

  var found = Found {}
  if not found.add_all(stack, arguments) { return false }
  for at in 0..cheap_words {
    if at == found.count { break }
    if not found.add_all(stack, stack.body(found.objects[at])) { return false }
  }

  true
}

// The first `count` objects are all different, and take `words` in the running frame.
data Found {
  objects: [Word; cheap_words] = [word.nil; cheap_words],
  count: Size = 0,
  words: Int = 0,
}

// Adds the running frame's objects among the values. It returns false if they're too large.
inline fn Found.add_all(edit self, stack: Stack, values: [Word]) -> Bool {
  for value in values {
    words = stack.own_words(value)
    if words == 0 or @objects[..@count].any(object => object == value) { continue }
    @words += words
    if @words > cheap_words { return false }
    @objects[@count] = value
    @count += 1
  }

  true
}
