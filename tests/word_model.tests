// A slow model of a Memory that lays out every word, with none of the package's shortcuts. Unlike
// object_model.tests, it decides for itself when to pretenure and when to collect, so it gives
// every measurement too. It has no byte objects or tail calls, and no repairs, which no caller can
// see. It shares only the public types with the package.

import nursery { Counts, Fault, Kind, Location, Options }

type Word = nil | number(Int) | in_stack(Int) | in_heap(Int) | header(Header)
data Header { site: Int, field_count: Int }
data Frame { base: Int, local_count: Int }
data Site { tag: Int, counts: Counts = Counts {}, credit: Int = 0, pretenured_until: Int = 0 }

pub type WordModel {
  options: Options,
  stack: List<Word>,
  frames: List<Frame>,
  heap: List<Word> = [],
  globals: List<Word> = [],
  sites: List<Site> = [],
  collect_at: Int,
  pub readonly collection_count: Int = 0,
}

pub fn WordModel.new(local_count: Size, options: Options) -> WordModel {
  WordModel {
    options,
    stack: List.filled(local_count, Word.nil),
    frames: [Frame { base: 0, local_count }],
    collect_at: options.collect_after_words,
  }
}

// Sites and globals are numbered from 0.
pub fn WordModel.new_site(edit self, tag: Int) { @sites.push(Site { tag }) }
pub fn WordModel.new_global(edit self) { @globals.push(:nil) }

fn WordModel.base(self) -> Int { @frames[@depth()].base }
fn WordModel.local(self, local: Int) -> edit Word { @stack[@base() + local] }

fn WordModel.values(self, count: Int, locals: [Int]) -> List<Word> {
  locals.map(local => @local(local)) + List.filled(count - locals.size, Word.nil)
}

pub fn WordModel.enter(edit self, local_count: Int, arguments: [Int]) {
  values = @values(local_count, arguments)
  @frames.push(Frame { base: @stack.size, local_count })
  @stack.extend(values)
}

pub fn WordModel.leave(edit self) {
  @stack.truncate(@base())
  @frames.pop()
}

pub fn WordModel.leave_with(edit self, into: Int, from: Int) {
  var value = @local(from)
  if value is :in_stack(address) and address >= @base() { value = @off_stack(value) }
  @leave()
  @local(into) = value
  @collect_if_due()
}

pub fn WordModel.set_nil(edit self, into: Int) { @local(into) = :nil }
pub fn WordModel.set_number(edit self, into: Int, number: Int) { @local(into) = :number(number) }
pub fn WordModel.assign(edit self, into: Int, from: Int) { @local(into) = @local(from) }

// The object's first fields are copies of the locals in `fields`, and the rest are nil.
pub fn WordModel.construct(edit self, into: Int, site: Int, field_count: Int, fields: [Int]) {
  words = [Word.header(Header { site, field_count })] + @values(field_count, fields)
  if @is_pretenured(site) or @stack.size - @base() + words.size > @options.frame_words {
    address = @heap.size
    @heap.extend(words)
    @evict_from(address)
    @sites[site].counts.in_heap += 1
    @local(into) = :in_heap(address)
    @collect_if_due()
  } else {
    address = @stack.size
    @stack.extend(words)
    @sites[site].counts.in_frame += 1
    @sites[site].credit = min(@sites[site].credit + 1, @stack.size)
    @local(into) = :in_stack(address)
  }
}

pub fn WordModel.load(edit self, into: Int, object: Int, field: Int) fails Fault {
  slot = @field_slot(object, field)
  @local(into) = if @resolve(@local(object)) is :in_heap(_) { @heap[slot] } else { @stack[slot] }
}

pub fn WordModel.store(edit self, object: Int, field: Int, from: Int) fails Fault {
  slot = @field_slot(object, field)
  value = @local(from)
  if @resolve(@local(object)) is :in_heap(_) {
    @heap[slot] = @off_stack(value)
  } else {
    @stack[slot] = value
    if value is :in_stack(address) and @depth_of(address) > @depth_of(slot) {
      @stack[slot] = @off_stack(value)
    }
  }

  @collect_if_due()
}

pub fn WordModel.load_global(edit self, into: Int, global: Int) { @local(into) = @globals[global] }

pub fn WordModel.store_global(edit self, global: Int, from: Int) {
  @globals[global] = @off_stack(@local(from))
  @collect_if_due()
}

// What a caller can ask about a local.
pub type Description = nil | number(Int) | object(Object)
pub data Object { tag: Int, field_count: Int, location: Location }

pub fn WordModel.describe(self, local: Int) -> Description {
  match @resolve(@local(local)) {
    :number(number) => :number(number)
    :in_stack(address) => @describe_object(@stack[address], :frame(@depth_of(address)))
    :in_heap(address) => @describe_object(@heap[address], :heap)
    else => :nil
  }
}

fn WordModel.describe_object(self, word: Word, location: Location) -> Description {
  header = word.as_header()
  :object(Object { tag: @sites[header.site].tag, field_count: header.field_count, location })
}

pub fn WordModel.is_same(self, a: Int, b: Int) -> Bool {
  @resolve(@local(a)) == @resolve(@local(b))
}

pub fn WordModel.is_pretenured(self, site: Int) -> Bool {
  @options.pretenure and @sites[site].counts.in_heap < @sites[site].pretenured_until
}

pub fn WordModel.counts(self, site: Int) -> Counts { @sites[site].counts }
pub fn WordModel.depth(self) -> Int { @frames.size - 1 }
pub fn WordModel.local_count(self) -> Int { @frames[@depth()].local_count }
pub fn WordModel.stack_words(self) -> Int { @stack.size }
pub fn WordModel.heap_words(self) -> Int { @heap.size }

fn Word.as_header(self) -> Header {
  :header(header) = self else panic("an object starts with a header")
  header
}

fn WordModel.depth_of(self, address: Int) -> Int {
  @frames.partition_point(frame => frame.base <= address) - 1
}

fn WordModel.resolve(self, value: Word) -> Word {
  if value is :in_stack(address) and @stack[address] is :in_heap(_) {
    @stack[address]
  } else {
    value
  }
}

fn WordModel.field_slot(self, object: Int, field: Int) -> Int fails Fault {
  (address, header) = match @resolve(@local(object)) {
    :in_stack(address) => (address, @stack[address])
    :in_heap(address) => (address, @heap[address])
    else => fail :not_an_object
  }

  if not 0 <= field < header.as_header().field_count { fail :no_such_field(field) }
  address + 1 + field
}

fn forward(address: Int, edit from: [Word], edit to: List<Word>) -> Word {
  if from[address] is :header(header) {
    moved = Word.in_heap(to.size)
    to.extend(from[address..address + 1 + header.field_count])
    from[address] = moved
  }

  from[address]
}

fn WordModel.off_stack(edit self, value: Word) -> Word {
  start = @heap.size
  moved = @move_out(value)
  @evict_from(start)
  moved
}

// Evicts all that the heap's words from `start` on refer to.
fn WordModel.evict_from(edit self, start: Int) {
  var scan = start
  while scan < @heap.size {
    @heap[scan] = @move_out(@heap[scan])
    scan += 1
  }
}

fn WordModel.move_out(edit self, value: Word) -> Word {
  :in_stack(address) = value else return value
  if @stack[address] is :header(header) {
    edit site = @sites[header.site]
    site.counts.evicted += 1
    site.credit -= 2
    if site.credit <= -32 {
      site.credit = 0
      site.pretenured_until = max(site.pretenured_until, site.counts.in_heap) + 1024
    }
  }

  forward(address, edit @stack, edit @heap)
}

fn WordModel.collect_if_due(edit self) {
  if @heap.size > @collect_at { @collect() }
}

pub fn WordModel.collect(edit self) {
  var to = List<Word>(), is_reached = List.filled(@stack.size, false), pending = copy @frames
  for edit value in @globals {
    if value is :in_heap(address) { value = forward(address, edit @heap, edit to) }
  }

  while pending.pop() is some(span) {
    for slot in span.base..span.base + span.local_count {
      value = @resolve(@stack[slot])
      if value is :in_heap(address) {
        @stack[slot] = forward(address, edit @heap, edit to)
      } else if value is :in_stack(address) and not is_reached[address] {
        is_reached[address] = true
        field_count = @stack[address].as_header().field_count
        pending.push(Frame { base: address + 1, local_count: field_count })
      }
    }
  }

  var scan = 0
  while scan < to.size {
    if to[scan] is :in_heap(address) { to[scan] = forward(address, edit @heap, edit to) }
    scan += 1
  }

  @heap = to
  @collection_count += 1
  work = @heap.size + @stack.size + @depth() + @globals.size
  @collect_at = @heap.size + max(work, @options.collect_after_words)
}
