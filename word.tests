test "the largest and smallest numbers fit in a word" {
  number: Number = each(-(1 << 62), -1, 0, (1 << 62) - 1)
  expect Word.of_number(number).number() == number
}

test "a header holds the last site and the largest object" {
  header = Word.header((1 << 28) - 1, (1 << 32) - 1)
  expect header.site() == (1 << 28) - 1 and header.body_size() == (1 << 32) - 1
}

test "a header holds any number of bytes, and has no fields" {
  size: ByteCount = each(0, 1, 6, 7, 8, (1 << 32) - 1)
  site: SiteIndex = each(0, (1 << 28) - 1)
  header = Word.bytes_header(site, size)
  expect header.site() == site and header.byte_count() == size
  expect header.has_bytes() and not header.has_field(0) and not header.is_object()
}
