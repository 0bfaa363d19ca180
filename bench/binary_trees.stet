// Builds and walks complete binary trees, as the calls that an interpreter would make.

import nursery { Local, Memory, Site }

// Builds from the leaves up, so every node escapes.
pub fn build_tree(edit memory: Memory, site: Site, into: Local, height: Int) {
  (left, right) = (0, 1)
  memory.enter(2, [])
  if height > 0 {
    // allow(may-not-terminate): the height falls with each call
    build_tree(edit memory, site, left, height - 1)
    build_tree(edit memory, site, right, height - 1)
  }

  memory.construct(left, site, [left, right])
  memory.leave_with(into, left)
}

pub fn count_nodes(edit memory: Memory, into: Local, argument: Local) {
  (node, child, count) = (0, 1, 2)
  memory.enter(3, [argument])
  var total = 1
  for field in 0..2 {
    memory.load(child, node, field)
    if memory.kind(child) is :object {
      // allow(may-not-terminate): the trees come from build_tree, so they have no cycles
      count_nodes(edit memory, count, child)
      total += memory.number(count)
    }
  }

  memory.set_number(count, total)
  memory.leave_with(into, count)
}
