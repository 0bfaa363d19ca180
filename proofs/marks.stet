// How the count of marks below an address changes.

part of marks

pub proof fn count_of_run(marks: Marks, start: Int, end: Int) {
  require 0 <= start <= end, every at in start..end { marks.is_set(at) }
  claim marks.count_below(end) == marks.count_below(start) + end - start

  if start < end { count_of_run(marks, start, end - 1) }
}

pub proof fn count_of_gap(marks: Marks, start: Int, end: Int) {
  require start <= end, every at in start..end { not marks.is_set(at) }
  decreases end - start
  claim marks.count_below(end) == marks.count_below(start)

  if start < end { count_of_gap(marks, start, end - 1) }
}

pub proof fn count_in_block(marks: Marks, block: Int, count: Int) {
  require 0 <= block < marks.blocks.size, 0 <= count < block_size
  claim marks.count_below(block * block_size + count)
    == marks.count_below(block * block_size) + (marks.blocks[block] & low_bits(count)).count_ones()

  if count > 0 {
    count_in_block(marks, block, count - 1)
    one_more_bit(marks.blocks[block], count)
  }
}

pub proof fn count_of_block(marks: Marks, block: Int) {
  require 0 <= block < marks.blocks.size
  claim marks.count_below((block + 1) * block_size)
    == marks.count_below(block * block_size) + marks.blocks[block].count_ones()

  count_in_block(marks, block, block_size - 1)
  last_bit(marks.blocks[block])
}

proof fn one_more_bit(bits: u64, count: Int) {
  require 0 < count < block_size
  claim (bits & low_bits(count)).count_ones()
    == (bits & low_bits(count - 1)).count_ones() + Int(has_bit(bits, count - 1))
}

proof fn last_bit(bits: u64) {
  claim bits.count_ones() == (bits & low_bits(63)).count_ones() + Int(has_bit(bits, 63))
}

proof fn more_marks_count_more(before: Marks, after: Marks, address: Int, end: Int) {
  require every at in 0..end {
    if before.is_set(at) { after.is_set(at) }
  }

  claim after.count_below(end)
    >= before.count_below(end)
      + Int(address < end and after.is_set(address) and not before.is_set(address))

  if end > 0 { more_marks_count_more(before, after, address, end - 1) }
}
