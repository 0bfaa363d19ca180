// A slow model of a Memory as plain objects, written from SPEC.md. It calls nothing of the
// package's.
//
// Objects here never move and are never freed. Each only has a label that says which frame it would
// be in. There's no write barrier either: `settle` looks at every reference that there is.

pub type Value = nil | number(Int) | object(Int)

// The heap counts as a frame that's older than all the others.
pub const heap = -1

// A byte object has `bytes`, and no fields.
pub data Object { tag: Int, home: Int, fields: List<Value>, bytes: List<u8>? = none }

// With its header, as the README gives it.
pub fn Object.words(self) -> Int {
  1 + if @bytes is some(bytes) { (bytes.size + 6) / 7 } else { @fields.size }
}

pub type Refusal = not_bytes | out_of_range | bad_size

pub data ObjectModel { frames: List<List<Value>>, globals: List<Value>, objects: List<Object> = [] }

// The home of an object whose frame has returned.
const gone = 1 << 40

pub fn ObjectModel.depth(self) -> Int { @frames.size - 1 }

pub fn ObjectModel.local(self, local: Int) -> edit Value { @frames[@frames.size - 1][local] }

pub fn ObjectModel.allocate(edit self, into: Int, take object: Object) {
  @objects.push(object)
  @local(into) = :object(@objects.size - 1)
  @settle()
}

pub fn ObjectModel.bytes(self, local: Int) -> List<u8> fails Refusal {
  :object(id) = @local(local) else fail :not_bytes
  @objects[id].bytes else fail :not_bytes
}

pub fn ObjectModel.range(self, local: Int, start: Int, count: Int) -> List<u8> fails Refusal {
  bytes = @bytes(local)
  if start < 0 or count < 0 or i128(start) + i128(count) > bytes.size { fail :out_of_range }
  copy bytes[start..start + count]
}

pub fn ObjectModel.write(edit self, local: Int, start: Int, part: [u8]) fails Refusal {
  _ = @range(local, start, part.size)
  :object(id) = @local(local) else fail :not_bytes
  bytes = @bytes(local)
  @objects[id].bytes = bytes[..start] + part + bytes[start + part.size..]
}

pub fn ObjectModel.leave(edit self, result: Value) {
  _ = @evict_if_younger(result, @depth() - 1)
  @settle()
  depth = @depth()
  for edit object in @objects {
    if object.home == depth { object = Object { tag: object.tag, home: gone, fields: [] } }
  }

  @frames.pop()
}

// The callee takes over the running frame's depth, and so any object there that it can reach.
pub fn ObjectModel.enter_tail(edit self, take locals: List<Value>) {
  @frames[@frames.size - 1] = locals
}

// Evicts objects until nothing points into a younger frame.
pub fn ObjectModel.settle(edit self) {
  for global in copy @globals { _ = @evict_if_younger(global, heap) }
  var is_settled = false
  while not is_settled {
    is_settled = true
    for id in 0..@objects.size {
      for field in 0..@objects[id].fields.size {
        if @evict_if_younger(@objects[id].fields[field], @objects[id].home) { is_settled = false }
      }
    }
  }
}

fn ObjectModel.evict_if_younger(edit self, value: Value, holder: Int) -> Bool {
  :object(id) = value else return false
  if @objects[id].home <= holder { return false }
  @objects[id].home = heap
  true
}

// The size of a frame's or the heap's live objects, with a header for each.
pub fn ObjectModel.live_words(self, home: Int) -> Int {
  @live_objects(home).sum(id => @objects[id].words())
}

// A frame's or the heap's objects that a local or a global can reach.
pub fn ObjectModel.live_objects(self, home: Int) -> List<Int> {
  var pending = @frames.flatten() + @globals, seen = Set<Int>()
  while pending.pop() is some(value) {
    :object(id) = value else continue
    if seen.has(id) { continue }
    seen.add(id)
    pending.extend(@objects[id].fields)
  }

  seen.keys().filter(id => @objects[id].home == home)
}
