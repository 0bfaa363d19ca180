// A tiny register machine that keeps its values in a Memory. It runs this program, and then shows
// what became of each site's objects:
//
//   fn moved(position, step) { return (position.0 + step.0, position.1 + step.1) }
//   fn tick(player) { player.0 = moved(player.0, (1, 2)) }
//
//   player = ((0, 0),)
//   10,000 times: tick(player)

import nursery { Local, Memory, Number, Site }

// The destination comes first in each.
type Instruction =
  | number(Local, Number)
  | add(Local, Local)
  | tuple(Local, Site, List<Local>)
  | load(Local, Local, Int)
  | store(Local, Int, Local)
  | call(Local, Function, List<Local>)

type Function { local_count: Size, body: List<Instruction>, result: Local }

data Overflow {}

fn call(edit memory: Memory, into: Local, function: Function, arguments: [Local]) {
  memory.enter(function.local_count, arguments)
  for instruction in function.body {
    execute(edit memory, instruction) catch problem {
      memory.leave()
      fail problem
    }
  }

  memory.leave_with(into, function.result)
}

fn execute(edit memory: Memory, instruction: Instruction) {
  match instruction {
    :number(into, number) => memory.set_number(into, number)
    :add(into, from) => {
      sum = Number.of(memory.number(into) + memory.number(from)) else fail Overflow {}
      memory.set_number(into, sum)
    }
    :tuple(into, site, fields) => memory.construct(into, site, fields)
    :load(into, object, field) => memory.load(into, object, field)
    :store(object, field, from) => memory.store(object, field, from)
    :call(into, function, arguments) => call(edit memory, into, function, arguments)
  }
}

fn moved(position_site: Site) -> Function {
  body: List<Instruction> = [
    :load(2, 0, 0),
    :load(4, 1, 0),
    :add(2, 4),
    :load(3, 0, 1),
    :load(4, 1, 1),
    :add(3, 4),
    :tuple(0, position_site, [2, 3]),
  ]

  Function { local_count: 5, body, result: 0 }
}

fn tick(step_site: Site, position_site: Site) -> Function {
  body: List<Instruction> = [
    :number(1, 1),
    :number(2, 2),
    :tuple(2, step_site, [1, 2]),
    :load(1, 0, 0),
    :call(1, moved(position_site), [1, 2]),
    :store(0, 0, 1),
  ]

  Function { local_count: 3, body, result: 1 }
}

fn main() {
  var memory = Memory(3)
  (player, position, coordinate) = (0, 1, 2)
  (player_site, step_site, position_site) =
    (memory.new_site(), memory.new_site(), memory.new_site())

  memory.set_number(coordinate, 0)
  memory.construct(position, position_site, [coordinate, coordinate])
  memory.construct(player, player_site, [position])
  function = tick(step_site, position_site)
  for _ in 0..10_000 { call(edit memory, position, function, [player]) }

  memory.load(position, player, 0)
  for field, axis in ["x", "y"] {
    memory.load(coordinate, position, field)
    Console.print("{axis} = {memory.number(coordinate)}")
  }

  for (name, site) in [("player", player_site), ("step", step_site), ("position", position_site)] {
    counts = memory.counts(site)
    Console.print(
      "{name}: {counts.in_frame} in frames, {counts.evicted} evicted, {counts.in_heap} in the heap"
    )
  }
}
