test "each symbol decodes from its word, and no other word is valid" {
  for symbol in Symbol.all { expect decode(symbol.word) == symbol }
  expect List.filled_by(1024, word => decode(u16(word))).count(symbol => symbol is not none) == 32
}

test "the shift chooses between a letter and a figure" {
  expect Symbol.g.character(:letters) == 'G' and Symbol.g.character(:figures) == '7'
  expect Symbol.space.character(each(Shift.all)) == ' '
  expect Symbol.figures.character(each(Shift.all)) is none
}

test "two words that are read one or two bits out of step make no valid word" {
  for first in Symbol.all {
    for second in Symbol.all {
      both = (Int(first.word) << 10) | Int(second.word)
      for offset in [1, 2, 8, 9] { expect decode(u16((both >> offset) % 1024)) is none }
    }
  }
}
