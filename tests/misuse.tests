import nursery { Memory }
import sim
import tasks

type Mistake =
  | negative_local
  | local_past_the_end
  | bad_argument
  | extra_argument
  | bad_tail_argument
  | negative_tail_argument
  | extra_tail_argument
  | outermost_return

// The frame has a caller below it and an object above its local, so a wrong local is still a word
// of the stack.
fn make(mistake: Mistake, follows_tail_call: Bool) -> Size {
  var memory = Memory(1)
  if mistake is not :outermost_return { memory.enter(1, []) }
  if follows_tail_call { memory.enter_tail(1, [0]) }
  memory.allocate(0, memory.new_site(), 3)
  match mistake {
    :negative_local => memory.set_nil(-1)
    :local_past_the_end => memory.set_nil(1)
    :bad_argument => memory.enter(1, [1])
    :extra_argument => memory.enter(memory.depth(), [0, 0])
    :bad_tail_argument => memory.enter_tail(2, [1])
    :negative_tail_argument => memory.enter_tail(1, [-1])
    :extra_tail_argument => memory.enter_tail(memory.depth(), [0, 0])
    :outermost_return => memory.leave()
  }

  memory.depth()
}

test "a bug in the interpreter panics instead of corrupting the stack" {
  sim.allow_panics(1)
  (mistake, follows_tail_call) = (each(Mistake.all), each(false, true))
  expect tasks.isolated(() => make(mistake, follows_tail_call)) fails tasks.StopReport { .. }
}
