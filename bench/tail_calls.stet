// Loops of tail calls, each of which counts down from ten million and adds up its counts. Their
// answers and measurements go to standard output, for test/tail_calls.sh, and their times to
// standard error. It runs those that its arguments name, or else all of them.

import nursery { Memory, Site }

type Loop =
  // Passes two numbers.
  | numbers
  // The same work with a return and a call in place of each tail call, to compare with.
  | returns
  // Passes its pair too.
  | pairs
  // Passes its pair and a table of 10,000 fields, which started in its frame.
  | table
  // Passes its pair and a list, which gains a cell on each turn.
  | list

const turns = 10_000_000

// The locals. Only the loops that pass an object have the last.
const count = 0
const sum = 1
const pair = 2
const passed = 3

data Peaks { depth: Size = 0, stack_words: Size = 0 }

// Makes a pair of the count and the sum, and reads their next values back from it.
inline fn turn(edit memory: Memory, site: Site, edit peaks: Peaks) {
  memory.construct(pair, site, [count, sum])
  peaks.depth = max(peaks.depth, memory.depth())
  peaks.stack_words = max(peaks.stack_words, memory.stack_words())
  memory.load(count, pair, 0)
  memory.load(sum, pair, 1)
  memory.set_number(sum, memory.number(sum) + memory.number(count))
  memory.set_number(count, memory.number(count) - 1)
}

fn run(kind: Loop) {
  start = Clock.monotonic()
  var memory = Memory(2), peaks = Peaks {}
  (site, other_site) = (memory.new_site(), memory.new_site())
  memory.set_number(count, turns)
  memory.set_number(sum, 0)
  memory.enter(if kind is :table | :list { 4 } else { 3 }, [count, sum])
  if kind is :table { memory.allocate(passed, other_site, 10_000) }
  while memory.number(count) != 0 {
    turn(edit memory, site, edit peaks)
    match kind {
      :numbers => memory.enter_tail(3, [count, sum])
      :returns => {
        left = memory.number(count)
        memory.leave_with(sum, sum)
        memory.set_number(count, left)
        memory.enter(3, [count, sum])
      }
      :pairs => memory.enter_tail(3, [count, sum, pair])
      :table => memory.enter_tail(4, [count, sum, pair, passed])
      :list => {
        memory.construct(passed, other_site, [count, passed])
        memory.enter_tail(4, [count, sum, pair, passed])
      }
    }
  }

  memory.leave_with(sum, sum)
  Log.line("{kind} took {(Clock.monotonic() - start).ms()} ms")
  Console.print("{kind}: {memory.number(sum)}, {peaks}")
  Console.print("  {memory.counts(site)}, {memory.counts(other_site)}")
}

fn main() {
  names = Env.args()
  for kind in Loop.all {
    if names.is_empty() or names.any(name => name == kind.name) { run(kind) }
  }
}
