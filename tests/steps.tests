// A program as a list of steps, and the machine that runs one on a Memory. The tests that compare a
// Memory with a slow model share this, and the models use none of it.

import nursery { Comparison, Fault, FieldCount, Global, Memory, Number, Options, Site }

// There are few of each, so that steps often meet the same objects. A frame may have more locals
// than a step can name.
pub const local_count = 4
pub const site_count = 3
pub const global_count = 2

pub type Local = Int where 0 <= it < local_count
pub type SiteNumber = Int where 0 <= it < site_count
type GlobalNumber = Int where 0 <= it < global_count
type Field = Int where -1 <= it < 1 << 32

// Each is one call, with the same arguments.
pub type Step =
  | enter(Size, List<Local>)
  | enter_tail(Size, List<Local>)
  | leave
  | leave_with(Local, Local)
  | set_nil(Local)
  | set_number(Local, Number)
  | assign(Local, Local)
  | allocate(Local, SiteNumber, FieldCount)
  | construct(Local, SiteNumber, List<Local>)
  | load(Local, Local, Field)
  | store(Local, Field, Local)
  | load_global(Local, GlobalNumber)
  | store_global(GlobalNumber, Local)
  | collect
  | bytes(ByteStep)

// Larger sizes only make a test slow, and the refused ones are in bytes.tests.
type ByteCount = Int where -1 <= it <= 40_000

pub type ByteStep =
  | allocate(Local, SiteNumber, ByteCount)
  | construct(Local, SiteNumber, List<u8>)
  | slice(Local, SiteNumber, Local, Int, Int)
  | join(Local, SiteNumber, Local, Local)
  | byte(Local, Int)
  | set_byte(Local, Int, u8)
  | float(Local, Int)
  | set_float(Local, Int, F64)
  | copy_range(Local, Int, Local, Int, Int)
  | compare(Local, Local)

pub type Answer = nothing | byte(u8) | float_bits(u64) | comparison(Comparison) | refused(Fault)

// Each site's tag is its number.
pub data Machine { memory: Memory, sites: List<Site>, globals: List<Global> }

pub fn Machine.new(outermost_locals: Size, options: Options) -> Machine {
  var memory = Memory(outermost_locals, options)
  sites = List.filled_by(site_count, tag => memory.new_site(tag))
  globals = List.filled_by(global_count, _ => memory.new_global())
  Machine { memory, sites, globals }
}

// A generated program may try to return from the outermost frame, which misuse.tests covers.
pub fn Machine.can_run(self, step: Step) -> Bool {
  @memory.depth() > 0 or step is not :leave | :leave_with(_, _)
}

pub fn Machine.run(edit self, step: Step) -> Answer {
  @call(step) catch fault { :refused(fault) }
}

fn Machine.call(edit self, step: Step) -> Answer {
  match step {
    :enter(count, arguments) => @memory.enter(count, arguments)
    :enter_tail(count, arguments) => @memory.enter_tail(count, arguments)
    :leave => @memory.leave()
    :leave_with(into, from) => @memory.leave_with(into, from)
    :set_nil(into) => @memory.set_nil(into)
    :set_number(into, number) => @memory.set_number(into, number)
    :assign(into, from) => @memory.assign(into, from)
    :allocate(into, site, field_count) => @memory.allocate(into, @sites[site], field_count)
    :construct(into, site, fields) => @memory.construct(into, @sites[site], fields)
    :load(into, object, field) => @memory.load(into, object, field)
    :store(object, field, from) => @memory.store(object, field, from)
    :load_global(into, global) => @memory.load_global(into, @globals[global])
    :store_global(global, from) => @memory.store_global(@globals[global], from)
    :collect => @memory.collect()
    :bytes(byte_step) => return @call_on_bytes(byte_step)
  }

  :nothing
}

fn Machine.call_on_bytes(edit self, step: ByteStep) -> Answer {
  match step {
    :allocate(into, site, size) => @memory.allocate_bytes(into, @sites[site], size)
    :construct(into, site, bytes) => @memory.construct_bytes(into, @sites[site], bytes)
    :slice(into, site, from, start, count) =>
      @memory.slice_bytes(into, @sites[site], from, start, count)
    :join(into, site, first, second) => @memory.join_bytes(into, @sites[site], first, second)
    :byte(object, offset) => return :byte(@memory.byte(object, offset))
    :set_byte(object, offset, byte) => @memory.set_byte(object, offset, byte)
    :float(object, offset) => return :float_bits(@memory.float(object, offset).bits())
    :set_float(object, offset, float) => @memory.set_float(object, offset, float)
    :copy_range(object, offset, from, start, count) =>
      @memory.copy_bytes(object, offset, from, start, count)
    :compare(a, b) => return :comparison(@memory.compare_bytes(a, b))
  }

  :nothing
}
