import ./nursery { Options }

// The laws' claims leave out a call that fails or panics, so this shows that they can get through.
test "the laws run to their ends" (options: Options, number: Number) {
  var memory = Memory(3, options)
  (site, global) = (memory.new_site(), memory.new_global())
  memory.allocate(0, site, 2)
  expect aliases_survive_an_escape(memory, global, 1, number)
  expect a_stored_object_outlives_its_frame(memory, site, number)
  expect an_argument_outlives_a_tail_call(memory, site, number)
  expect bytes_survive_an_escape(memory, site, global, [1, 2], 1, 9) == ([1, 9], [1, 2])
}
