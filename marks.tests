type Position = Int where 0 <= it <= 200

test "marks agree with a list of Bools" (runs: List<(Position, Position)>, start: Position) {
  var marks = Marks.new(), plain = List.filled(401, false)
  marks.reset(400)
  for (address, count) in runs {
    if count == 1 { marks.add(address) } else { marks.add_run(address, count) }
    plain[address..address + count].fill(true)
  }

  for address, is_marked in plain { expect marks.has(address) == is_marked }
  expect marks.first_gap() == plain.find(false)

  var visited = List<Int>(), walk = marks.walk_from(start)
  while marks.next(edit walk) is some(address) { visited.push(address) }
  expect visited == List.filled_by(401, at => at).filter(at => at >= start and plain[at])
}

test "a run may begin or end at the edge of a block" {
  (address, end) = (each(0, 1, 63, 64), each(64, 65, 127, 128, 192))
  var marks = Marks.new()
  marks.reset(end)
  marks.add_run(address, end - address)
  for at in 0..=end { expect marks.has(at) == (address <= at < end) }
}

test "a reset marks just the first words, whatever was marked before" (
  steps: List<(Position, Position)>,
) {
  var marks = Marks.new()
  for (marked, more) in steps {
    marks.reset(marked + more, marked)
    for at in 0..=marked + more { expect marks.has(at) == (at < marked) }
    expect marks.first_gap() == marked
    marks.add_run(marked, more)
  }
}
