test "the largest and smallest numbers fit in a word" {
  number: Number = each(-(1 << 62), -1, 0, (1 << 62) - 1)
  expect Word.of_number(number).number() == number
}

test "a header holds the last site and the largest object" {
  header = Word.header((1 << 28) - 1, (1 << 32) - 1)
  expect header.site() == (1 << 28) - 1 and header.body_size() == (1 << 32) - 1
}
