// Memory for a language's interpreter, in which the call stack is the nursery. An object starts in
// the frame that allocates it, and vanishes when that frame returns. If a store or a return would
// let it outlive the frame, it's evicted to a collected heap first.
//
// Objects move, so the caller never holds an address. It names the running frame's locals instead,
// as a register machine's instructions do, with the destination first.

pub module

import ./stack { Stack }
import ./word { Word, nil }

// A signed integer of 63 bits.
pub type Number = word.Number

// The position of a local in the running frame, from 0. One that the frame doesn't have is a bug in
// the interpreter, and panics.
pub type Local = Int

pub type Kind = nil | number | object

// A mistake that the interpreted program can make. A call that fails with one changes nothing.
pub type Fault = | not_a_number

pub Fault is Shown {
  fn text(self) -> Text {
    match self {
      :not_a_number => "the value isn't a number"
    }
  }
}

pub type Memory { stack: Stack }

// Starts with one frame, which never returns. Its locals are nil.
pub fn Memory.new(local_count: Size) -> Memory { Memory { stack: Stack.new(local_count) } }

// Calls and returns

// Starts a callee's frame. Its first locals are copies of `arguments`, and the rest are nil.
pub fn Memory.enter(edit self, local_count: Size, arguments: [Local]) {
  require arguments.size <= local_count

  @stack.push_frame(local_count, arguments)
}

// Returns to the caller with no result. It panics in the outermost frame.
pub fn Memory.leave(edit self) { @stack.pop_frame() }

// Returns the callee's local `from` to the caller's local `into`.
pub fn Memory.leave_with(edit self, into: Local, from: Local) {
  value = @stack.local(from)
  @stack.pop_frame()
  @stack.local(into) = value
}

// How many calls have yet to return.
pub fn Memory.depth(self) -> Size { @stack.callers.size }

// Locals

pub fn Memory.set_nil(edit self, into: Local) { @stack.local(into) = nil }

pub fn Memory.set_number(edit self, into: Local, number: Number) {
  @stack.local(into) = Word.of_number(number)
}

// Copies one local to another. If it holds an object, the two are then aliases.
pub fn Memory.assign(edit self, into: Local, from: Local) {
  @stack.local(into) = @stack.local(from)
}

pub fn Memory.kind(self, local: Local) -> Kind {
  value = @stack.local(local)
  if value.is_number() { :number } else if value == nil { :nil } else { :object }
}

pub fn Memory.number(self, local: Local) -> Number fails Fault {
  value = @stack.local(local)
  if not value.is_number() { fail :not_a_number }
  value.number()
}
