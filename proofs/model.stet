// Lemmas about the model alone.

part of model

// The first `count` of the values, and nils in place of the others.
pub spec fn first_values(values: [Value], count: Int) -> [Value] {
  opaque

  claim result.size == values.size
  claim every at, value in result {
    value == if at < count { values[at] } else { Value.nil }
  }

  range_list(0, values.size)
    .map(at => if at < count { values.get(at) else :nil } else { Value.nil })
}

pub proof fn one_more_field(model: Model, site: Int, values: [Value], field: Int) {
  require 0 <= field < values.size
  claim model.with_object(site, first_values(values, field))
      .with_field(model.objects.size, field, values[field])
    == model.with_object(site, first_values(values, field + 1))
}
