// Lemmas about the model alone.

part of model

// The first `count` of the values, and nils in place of the others.
pub spec fn first_values(values: [Value], count: Int) -> [Value] {
  opaque

  claim result.size == values.size
  claim every at, value in result {
    value == if at < count { values[at] } else { Value.nil }
  }

  range_list(0, values.size)
    .map(at => if at < count { values.get(at) else :nil } else { Value.nil })
}

pub proof fn one_more_field(model: Model, site: Int, values: [Value], field: Int) {
  require 0 <= field < values.size
  claim model.with_object(site, first_values(values, field))
      .with_field(model.objects.size, field, values[field])
    == model.with_object(site, first_values(values, field + 1))

  prove first_values(values, field).with_item_at(field, values[field])
    == first_values(values, field + 1)
}

pub proof fn globals_are_reachable(model: Model) {
  claim every value in model.globals {
    if value is :object(id) { model.is_reachable(id) }
  }
}

pub proof fn local_is_reachable(model: Model, depth: Int, local: Int) {
  require 0 <= depth < model.frames.size, 0 <= local < model.frames[depth].size
  claim if model.frames[depth][local] is :object(id) { model.is_reachable(id) }
}

pub proof fn field_is_reachable(model: Model, holder: Int, field: Int) {
  require model.is_reachable(holder), 0 <= field < model.object(holder).fields.size
  claim if model.object(holder).fields[field] is :object(id) { model.is_reachable(id) }
}
