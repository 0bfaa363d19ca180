// A bit for each word of the heap or the stack, which the collector sets on the words it reaches.

part proofs/marks

pub const block_size = 64

// The first `solid_blocks` are known to be all ones.
pub type Marks { pub readonly blocks: List<u64> = [], pub readonly solid_blocks: Size = 0 }
  claim @solid_blocks <= @blocks.size
  claim every block in 0..@solid_blocks { @blocks[block] == u64.max_value() }

// How many words there's a bit for.
pub spec fn Marks.size(self) -> Int { @blocks.size * block_size }

pub spec fn Marks.is_set(self, address: Int) -> Bool {
  opaque

  claim if result { 0 <= address < @size() }

  0 <= address < @size() and has_bit(@blocks[address / block_size], address % block_size)
}

pub spec fn Marks.count_below(self, end: Int) -> Int {
  claim 0 <= result <= max(end, 0)

  if end <= 0 { 0 } else { @count_below(end - 1) + Int(@is_set(end - 1)) }
}

// Marking ends because this can only fall so far.
pub spec fn Marks.unmarked_count(self) -> Int { @size() - @count_below(@size()) }

pub fn Marks.new() -> Marks { Marks {} }

// Starts over with `size` words, of which only the first `marked` are marked. Blocks that were
// solid last time too aren't written again.
pub fn Marks.reset(edit self, size: Size, marked: Size = 0) {
  require marked <= size
  claim @size() > size and every at in 0..@size() { @is_set(at) == (at < marked) }

  @blocks.truncate(min(@solid_blocks, marked / block_size))
  @solid_blocks = marked / block_size
  @blocks.grow_to(@solid_blocks, u64.max_value())
  @blocks.push(low_bits(marked % block_size))
  @blocks.grow_to(size / block_size + 1, 0)
}

pub inline fn Marks.has(self, address: Size) -> Bool {
  claim result == @is_set(address) and address < @size()

  ((@blocks[address / block_size] >> (address % block_size)) & 1) == 1
}

pub inline fn Marks.add(edit self, address: Size) {
  claim @size() == (old self).size() and address < @size()
  claim every at in 0..@size() { @is_set(at) == ((old self).is_set(at) or at == address) }
  claim @unmarked_count() + Int(not (old self).is_set(address)) <= (old self).unmarked_count() by {
    more_marks_count_more(old self, self, address, @size())
  }

  @blocks[address / block_size] |= u64(1) << (address % block_size)
}

pub fn Marks.remove(edit self, address: Size) {
  require address / block_size >= @solid_blocks
  claim @size() == (old self).size()
  claim every at in 0..@size() { @is_set(at) == ((old self).is_set(at) and at != address) }

  @blocks[address / block_size] &= ~(u64(1) << (address % block_size))
}

// Marks `count` words in a row.
pub inline fn Marks.add_run(edit self, address: Size, count: Size) {
  claim @size() == (old self).size() and address + count < @size()
  claim every at in 0..@size() {
    @is_set(at) == ((old self).is_set(at) or address <= at < address + count)
  }

  claim @unmarked_count() <= (old self).unmarked_count()

  offset = address % block_size
  if offset + count < block_size {
    @blocks[address / block_size] |= low_bits(count) <<% offset
    return
  }

  end = address + count
  @blocks[address / block_size] |= ~low_bits(offset)
  for block in address / block_size + 1..end / block_size { @blocks[block] = u64.max_value() }
  @blocks[end / block_size] |= low_bits(end % block_size)
}

// The first word that isn't marked. There always is one, since the blocks go past the last word.
pub fn Marks.first_gap(self) -> Size {
  claim result < @size() and not @is_set(result) and every at in 0..result { @is_set(at) }

  var block = @solid_blocks
  while @blocks[block] == u64.max_value() { block += 1 }
  block * block_size + (~@blocks[block]).trailing_zeros()
}

// A place in a pass over the marked words. `bits` has the marks of `block` that are still to come,
// which are those from `position` on.
pub type Walk { block: Size, bits: u64, pub readonly position: ProofOnly<Int> }

pub spec fn Walk.is_over(self, marks: Marks) -> Bool {
  opaque

  claim if result { 0 <= @position <= marks.size() }

  start = @block * block_size
  @block < marks.blocks.size
    and start <= @position <= start + block_size
    and every bit in 0..block_size {
      has_bit(@bits, bit) == (has_bit(marks.blocks[@block], bit) and start + bit >= @position)
    }
}

pub inline fn Marks.walk_from(self, start: Size) -> Walk {
  claim result.is_over(self) and result.position == start

  block = start / block_size
  Walk { block, bits: @blocks[block] & ~low_bits(start % block_size), position: proof_only(start) }
}

// Returns the address of the next marked word.
pub inline fn Marks.next(self, edit walk: Walk) -> Size? {
  proved require walk.is_over(self)
  claim if result is some(address) {
    walk.is_over(self)
      and walk.position == address + 1
      and address >= old walk.position
      and @is_set(address)
  }

  claim every at in old walk.position..(result else @size()) { not @is_set(at) }

  while walk.bits == 0 {
    invariant walk.is_over(self) and walk.position >= old walk.position
    invariant every at in old walk.position..walk.position { not @is_set(at) }

    block = walk.block + 1
    if block >= @blocks.size { return none }
    walk = Walk { block, bits: @blocks[block], position: proof_only(block * block_size) }
  }

  address = walk.block * block_size + walk.bits.trailing_zeros()
  walk = Walk {
    block: walk.block,
    bits: walk.bits & (walk.bits - 1),
    position: proof_only(address + 1),
  }

  address
}

pub inline fn low_bits(count: Int) -> u64 {
  require 0 <= count < block_size

  (u64(1) << count) - 1
}

// Where the marked word is that has `rank` others below it, if that's before `end`.
pub spec fn Marks.find_ranked(self, rank: Int, end: Int) -> Int {
  opaque

  claim if 0 <= rank < @count_below(end) {
    result < end and @is_set(result) and @count_below(result) == rank
  }

  if end <= 0 or @count_below(end - 1) <= rank { end - 1 } else { @find_ranked(rank, end - 1) }
}
