// A slow, plain model of a Memory, written from SPEC.md. It calls nothing of the package's.
//
// Objects here never move and are never freed. Each only has a label that says which frame it would
// be in. There's no write barrier either: `settle` looks at every reference that there is.

pub type Value = nil | number(Int) | object(Int)

// The heap counts as a frame that's older than all the others.
pub const heap = -1

pub data Object { tag: Int, home: Int, fields: List<Value> }

pub data Model { frames: List<List<Value>>, globals: List<Value>, objects: List<Object> = [] }

// The home of an object whose frame has returned.
const gone = 1 << 40

pub fn Model.depth(self) -> Int { @frames.size - 1 }

pub fn Model.local(self, local: Int) -> edit Value { @frames[@frames.size - 1][local] }

pub fn Model.allocate(edit self, into: Int, take object: Object) {
  @objects.push(object)
  @local(into) = :object(@objects.size - 1)
  @settle()
}

pub fn Model.leave(edit self, result: Value) {
  _ = @evict_if_younger(result, @depth() - 1)
  @settle()
  depth = @depth()
  for edit object in @objects {
    if object.home == depth { object = Object { tag: object.tag, home: gone, fields: [] } }
  }

  @frames.pop()
}

// Evicts objects until nothing points into a younger frame.
pub fn Model.settle(edit self) {
  for global in copy @globals { _ = @evict_if_younger(global, heap) }
  var is_settled = false
  while not is_settled {
    is_settled = true
    for id in 0..@objects.size {
      for field in 0..@objects[id].fields.size {
        if @evict_if_younger(@objects[id].fields[field], @objects[id].home) { is_settled = false }
      }
    }
  }
}

fn Model.evict_if_younger(edit self, value: Value, holder: Int) -> Bool {
  :object(id) = value else return false
  if @objects[id].home <= holder { return false }
  @objects[id].home = heap
  true
}

// The size of the heap objects that a local or a global can reach, with a header for each.
pub fn Model.live_heap_words(self) -> Int {
  var pending = @frames.flatten() + @globals, seen = Set<Int>(), words = 0
  while pending.pop() is some(value) {
    :object(id) = value else continue
    if seen.has(id) { continue }
    seen.add(id)
    pending.extend(@objects[id].fields)
    if @objects[id].home == heap { words += 1 + @objects[id].fields.size }
  }

  words
}
