// The calls whose work test/returns.sh counts.

import nursery { Memory }

pub type Ending =
  | stay
  | leave
  | with_nil
  | with_number
  | with_older_object
  | with_heap_object
  | tail_call
  | tail_call_with_own_object

// Fills a frame with objects, and ends the call in a way that lets none of them escape.
pub fn call(object_count: Size, ending: Ending) -> Size {
  var memory = Memory(2)
  site = memory.new_site()
  memory.allocate(0, site, 0)
  memory.allocate(1, site, 0)
  memory.store_global(memory.new_global(), 1)

  (older_object, heap_object, number, nil, newest) = (0, 1, 2, 3, 4)
  memory.enter(5, [0, 1])
  memory.set_number(number, 7)
  for _ in 0..object_count { memory.construct(newest, site, [newest, older_object]) }
  match ending {
    :stay => {}
    :leave => memory.leave()
    :with_nil => memory.leave_with(0, nil)
    :with_number => memory.leave_with(0, number)
    :with_older_object => memory.leave_with(0, older_object)
    :with_heap_object => memory.leave_with(0, heap_object)
    :tail_call => memory.enter_tail(4, [older_object, heap_object, number, nil])
    :tail_call_with_own_object => {
      memory.construct(newest, site, [number, older_object])
      memory.enter_tail(2, [newest, older_object])
    }
  }

  memory.stack_words()
}
