// A bit for each word of the heap or the stack, which the collector sets on the words it reaches.

pub const block_size = 64

// The first `solid_blocks` are known to be all ones.
pub type Marks { pub readonly blocks: List<u64> = [], solid_blocks: Size = 0 }

pub fn Marks.new() -> Marks { Marks {} }

// Starts over with `size` words, of which only the first `marked` are marked. Blocks that were
// solid last time too aren't written again.
pub fn Marks.reset(edit self, size: Size, marked: Size = 0) {
  require marked <= size

  @blocks.truncate(min(@solid_blocks, marked / block_size))
  @solid_blocks = marked / block_size
  @blocks.grow_to(@solid_blocks, u64.max_value())
  @blocks.push(low_bits(marked % block_size))
  @blocks.grow_to(size / block_size + 1, 0)
}

pub inline fn Marks.has(self, address: Size) -> Bool {
  ((@blocks[address / block_size] >> (address % block_size)) & 1) == 1
}

pub inline fn Marks.add(edit self, address: Size) {
  @blocks[address / block_size] |= u64(1) << (address % block_size)
}

pub fn Marks.remove(edit self, address: Size) {
  require address / block_size >= @solid_blocks

  @blocks[address / block_size] &= ~(u64(1) << (address % block_size))
}

// Marks `count` words in a row.
pub inline fn Marks.add_run(edit self, address: Size, count: Size) {
  offset = address % block_size
  if offset + count < block_size {
    @blocks[address / block_size] |= low_bits(count) <<% offset
    return
  }

  end = address + count
  @blocks[address / block_size] |= ~low_bits(offset)
  for block in address / block_size + 1..end / block_size { @blocks[block] = u64.max_value() }
  @blocks[end / block_size] |= low_bits(end % block_size)
}

// The first word that isn't marked. There always is one, since the blocks go past the last word.
pub fn Marks.first_gap(self) -> Size {
  var block = @solid_blocks
  while @blocks[block] == u64.max_value() { block += 1 }
  block * block_size + (~@blocks[block]).trailing_zeros()
}

// Calls `visit` with the address of each marked word from `start` on, in order.
pub inline fn Marks.each_from(self, start: Size, visit: fn(Int)) {
  var skipped = low_bits(start % block_size)
  for block in start / block_size..@blocks.size {
    var bits = @blocks[block] & ~skipped
    skipped = 0
    while bits != 0 {
      visit(block * block_size + bits.trailing_zeros())
      bits &= bits - 1
    }
  }
}

pub inline fn low_bits(count: Int) -> u64 {
  require 0 <= count < block_size

  (u64(1) << count) - 1
}
