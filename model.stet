// What a Memory is proved to behave like: a memory in which nothing ever moves or is freed. An
// object is named by its position in `objects`, so all its aliases are equal for good.
//
// This is only for claims, and none of it is built.

part proofs/model

pub spec type Value = nil | number(Int) | object(Int)

// A byte object has `bytes`, and no fields.
pub spec data Object { site: Int, fields: List<Value>, bytes: List<u8>? = none }

pub spec data Model {
  // Each frame's locals, with the running frame's last.
  frames: List<List<Value>>,
  globals: List<Value> = [],
  objects: List<Object> = [],

  // Each site's tag.
  tags: List<Int> = [],
}

pub spec fn Model.new(local_count: Int) -> Model { Model { frames: [nils(local_count)] } }

pub spec fn nils(count: Int) -> [Value] {
  opaque

  claim result.size == max(count, 0) and every value in result { value == :nil }

  range_list(0, count).map(_ => Value.nil)
}

pub spec fn Model.depth(self) -> Int { @frames.size - 1 }

pub spec fn Model.locals(self) -> [Value] { @frames.last() else [] }

pub spec fn Model.local(self, local: Int) -> Value { @locals().get(local) else :nil }

// The values of the given locals, and then nils, to make `count` in all.
pub spec fn Model.values(self, locals: [Int], count: Int) -> [Value] {
  opaque

  claim result.size == max(count, 0)
  claim every at in 0..count {
    result[at] == if at < locals.size { @local(locals[at]) } else { :nil }
  }

  range_list(0, count).map(at => if at < locals.size { @local(locals[at]) } else { Value.nil })
}

pub spec fn Model.object(self, id: Int) -> Object {
  @objects.get(id) else Object { site: 0, fields: [] }
}

// The field of the object in a local, or none if there's no such object or field.
pub spec fn Model.field(self, object: Int, field: Int) -> Value? {
  if @local(object) is :object(id) { @object(id).fields.get(field) } else { none }
}

// The bytes of the object in a local, or none if it doesn't hold a byte object.
pub spec fn Model.bytes(self, local: Int) -> List<u8>? {
  if @local(local) is :object(id) { @object(id).bytes } else { none }
}

pub spec data ObjectSet { ids: List<Int> }

// Whether a local or a global leads to the object. That's so if it's in every set that has the
// objects which they hold, and has the objects in each of its own members' fields.
pub spec fn Model.is_reachable(self, id: Int) -> Bool {
  opaque

  every set: ObjectSet {
    if @is_closed(set) { set.ids.has(id) }
  }
}

spec fn Model.is_closed(self, set: ObjectSet) -> Bool {
  set.has_all(@globals)
    and (every locals in @frames { set.has_all(locals) })
    and every id, object in @objects {
      if set.ids.has(id) { set.has_all(object.fields) }
    }
}

spec fn ObjectSet.has_all(self, values: [Value]) -> Bool {
  every value in values {
    if value is :object(id) { @ids.has(id) }
  }
}

pub spec fn Model.with_local(self, local: Int, value: Value) -> Model {
  require 0 <= local < @locals().size

  Model { ..self, frames: @frames.with_item_at(@depth(), @locals().with_item_at(local, value)) }
}

pub spec fn Model.with_new_site(self, tag: Int) -> Model { Model { ..self, tags: @tags + [tag] } }

pub spec fn Model.with_new_global(self) -> Model {
  Model { ..self, globals: @globals + [Value.nil] }
}

pub spec fn Model.with_global(self, global: Int, value: Value) -> Model {
  require 0 <= global < @globals.size

  Model { ..self, globals: @globals.with_item_at(global, value) }
}

pub spec fn Model.with_field(self, id: Int, field: Int, value: Value) -> Model {
  require 0 <= field < @object(id).fields.size

  object = Object { ..@object(id), fields: @object(id).fields.with_item_at(field, value) }
  Model { ..self, objects: @objects.with_item_at(id, object) }
}

// object[field] = from
pub spec fn Model.with_store(self, object: Int, field: Int, from: Int) -> Model {
  if @local(object) is :object(id) and 0 <= field < @object(id).fields.size {
    @with_field(id, field, @local(from))
  } else {
    self
  }
}

// A new object differs from every other, since it takes the next position.
pub spec fn Model.with_object(self, site: Int, fields: [Value]) -> Model {
  Model { ..self, objects: @objects + [Object { site, fields }] }
}

// Makes an object, and puts it in a local.
pub spec fn Model.with_new(self, into: Int, site: Int, fields: [Value]) -> Model {
  require 0 <= into < @locals().size

  @with_object(site, fields).with_local(into, :object(@objects.size))
}

// Makes a byte object, and puts it in a local.
pub spec fn Model.with_new_bytes(self, into: Int, site: Int, bytes: [u8]) -> Model {
  require 0 <= into < @locals().size

  Model { ..self, objects: @objects + [Object { site, fields: [], bytes }] }.with_local(
    into,
    :object(@objects.size),
  )
}

// The object in a local has these bytes, and nothing else changes.
pub spec fn Model.with_bytes(self, local: Int, bytes: [u8]) -> Model {
  if @local(local) is :object(id) and 0 <= id < @objects.size {
    object = Object { site: @objects[id].site, fields: [], bytes }
    Model { ..self, objects: @objects.with_item_at(id, object) }
  } else {
    self
  }
}

// A range of the byte object in a local. It's empty unless the object has all of it.
pub spec fn Model.range(self, local: Int, start: Int, count: Int) -> [u8] {
  if @bytes(local) is some(bytes) and 0 <= start <= start + count <= bytes.size {
    bytes[start..start + count]
  } else {
    []
  }
}

pub spec fn Model.with_range(self, local: Int, start: Int, part: [u8]) -> Model {
  if @bytes(local) is some(bytes) {
    @with_bytes(local, overwritten(bytes, start, part))
  } else {
    self
  }
}

// The bytes with `part` in place of those from `start` on.
pub spec fn overwritten(bytes: [u8], start: Int, part: [u8]) -> [u8] {
  opaque

  claim result.size == bytes.size
  claim every at, byte in result { byte == (part.get(at - start) else bytes[at]) }

  range_list(0, bytes.size).map(at => part.get(at - start) else bytes.get(at) else 0)
}

pub spec fn Model.with_frame(self, locals: [Value]) -> Model {
  Model { ..self, frames: @frames + [locals] }
}

pub spec fn Model.without_frame(self) -> Model {
  require @frames.size > 0

  Model { ..self, frames: @frames[..@depth()] }
}

// The running frame is over, and one with these locals takes its place.
pub spec fn Model.with_tail_frame(self, locals: [Value]) -> Model {
  require @frames.size > 0

  Model { ..self, frames: @frames.with_item_at(@depth(), locals) }
}
