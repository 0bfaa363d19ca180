// Draws the steps of long, random programs.

import random
import ./steps { ByteStep, Local, Step, global_count, local_count, site_count }

pub type Mix =
  // Small objects that are linked in many ways, with frequent collections. Its frames need
  // `local_count` locals.
  | tangled
  // Some large frames and objects, many refused fields, and collections that mostly come by
  // themselves. Its frames need three locals.
  | varied

// How often each mix draws each kind of step. Both mostly allocate, link and call, since numbers
// and nils wipe out the interesting states.
table Kind     | tangled: Size | varied: Size {
  enter        | 25            | 30
  leave        | 5             | 5
  leave_with   | 20            | 30
  set_nil      | 0             | 5
  set_number   | 5             | 5
  assign       | 5             | 5
  allocate     | 30            | 15
  construct    | 20            | 30
  load         | 15            | 29
  store        | 25            | 30
  load_global  | 5             | 10
  store_global | 5             | 5
  collect      | 5             | 1
}

const tangled_kinds = Kind.all.flat_map(kind => List.filled(kind.tangled, kind))
const varied_kinds = Kind.all.flat_map(kind => List.filled(kind.varied, kind))

const numbers = [-(1 << 62), -1, 0, 1, 2, 7, 1 << 32, (1 << 62) - 1]

fn pick<T: Copy>(edit rng: random.Rng, choices: [T]) -> T { choices[rng.below(choices.size)] }

pub fn random_step(edit rng: random.Rng, mix: Mix) -> Step {
  (kind, named, size, field) = match mix {
    :tangled => (
      pick(edit rng, tangled_kinds),
      local_count,
      pick(edit rng, [0, 1, 2, 2, 2, 2, 3]),
      rng.below(2),
    )
    :varied => (
      pick(edit rng, varied_kinds),
      3,
      rng.below(if rng.below(20) == 0 { 150 } else { 5 }),
      rng.below(5) - 1,
    )
  }

  (a, b) = (rng.below(named), rng.below(named))
  (site, global) = (rng.below(site_count), rng.below(global_count))
  locals: List<Local> = List.filled_by(size, _ => rng.below(named))
  match kind {
    :enter => :enter(max(3 + size, named), [a, b] + locals)
    :leave => :leave
    :leave_with => :leave_with(a, b)
    :set_nil => :set_nil(a)
    :set_number =>
      :set_number(a, if rng.below(2) == 0 { pick(edit rng, numbers) } else { rng.below(1000) })
    :assign => :assign(a, b)
    :allocate => :allocate(a, site, size)
    :construct => :construct(a, site, locals)
    :load => :load(a, b, field)
    :store => :store(a, field, b)
    :load_global => :load_global(a, global)
    :store_global => :store_global(global, a)
    :collect => :collect
  }
}

// Most objects are a few words long, and most ranges are inside them.
pub fn random_byte_step(edit rng: random.Rng) -> ByteStep {
  (a, b, c) = (rng.below(local_count), rng.below(local_count), rng.below(local_count))
  (site, offset, start) = (rng.below(site_count), rng.below(17) - 1, rng.below(17) - 1)
  count = rng.below(25) - 1
  match rng.below(16) {
    0 => :allocate(a, site, count)
    1..=4 => :construct(a, site, List.filled_by(rng.below(45), _ => u8(rng.below(256))))
    5..=6 => :slice(a, site, b, start, count)
    7 => :join(a, site, b, c)
    8 => :byte(a, offset)
    9 => :set_byte(a, offset, u8(rng.below(256)))
    10 => :float(a, offset)
    11 => :set_float(a, offset, rng.float() - 0.5)
    12..=14 => :copy_range(a, offset, if c < 2 { a } else { b }, start, count)
    else => :compare(a, b)
  }
}
