import nursery { Memory }

test "a callee gets copies of its arguments, and nil in its other locals" {
  var memory = Memory(2)
  memory.set_number(0, 10)
  memory.set_number(1, 20)
  memory.enter(3, [1, 0])
  expect memory.depth() == 1
  expect memory.number(0) == 20 and memory.number(1) == 10 and memory.kind(2) == :nil

  memory.set_nil(0)
  memory.leave()
  expect memory.depth() == 0 and memory.number(0) == 10 and memory.number(1) == 20
}

test "a result goes to the local that the caller names" {
  var memory = Memory(3)
  memory.enter(1, [])
  memory.set_number(0, -7)
  memory.leave_with(2, 0)
  memory.assign(1, 2)
  expect memory.kind(1) == :number and memory.number(1) == -7
  expect memory.number(0) fails :not_a_number
}

test "a new frame sees nothing of the one that was there before" {
  var memory = Memory(0)
  memory.enter(1, [])
  memory.set_number(0, 1)
  memory.leave()
  memory.enter(1, [])
  expect memory.kind(0) == :nil
}

test "an object's frame is found among frames with no locals" {
  (below, above) = (each(0..3), each(0..3))
  var memory = Memory(0)
  for _ in 0..below { memory.enter(0, []) }
  memory.enter(1, [])
  expect memory.location(0) fails :not_an_object
  memory.allocate(0, memory.new_site(), 0)
  for _ in 0..above { memory.enter(1, [0]) }
  expect memory.location(0) == :frame(below + 1)
}
