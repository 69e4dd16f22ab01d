// Takes the words in the order that they arrive, so the copies are at 2 and 9.
fn line_of(words: [Word]) -> DelayLine {
  var line = DelayLine.new()
  for word in words {
    for place in reverse 0..10 { line.push((word >> place) & 1 == 1) }
  }

  line
}

const in_words = Context {}
const in_number = Context { is_in_number: true }

// Merges two copies that arrive among valid words, apart from those at `spoiled`.
fn merged(first: Word, second: Word, spoiled: [Int] = [], context: Context = in_words) -> Reading {
  var words = List.filled(12, Symbol.x.word)
  words[2] = first
  words[9] = second
  for at in spoiled { words[at] = 0 }
  line_of(words).merge(context)
}

const word_a = Symbol.a.word
const word_b = Symbol.b.word

test "the line holds the last twelve words" (words: [Word; 15]) {
  line = line_of(words)
  for age in 0..12 { expect line.word(age) == words[14 - age] }
}

test "copies agree, conflict or are lost, whatever is around them" {
  spoiled = List.filled_by(each(0, 6), at => at + 3)
  expect merged(word_a, word_a, spoiled) == :sure(:a)
  expect merged(word_a, word_b, spoiled) == :conflict
  expect merged(word_a ^ 1, word_a ^ 2, spoiled) == :lost
}

test "a lone copy of a character or a shift is trusted only if the other is one bit off" {
  symbol = each(Symbol.all.filter(symbol => symbol is not :start | :end))
  context = each(in_words, in_number)
  expect merged(symbol.word, symbol.word, context: context) == :sure(symbol)
  for other in 0..1024 {
    if decode(u16(other)) is not none { continue }
    is_one_bit_off = (symbol.word ^ u16(other)).count_ones() == 1
    expected: Reading = if is_one_bit_off { :sure(symbol) } else { :shaky(symbol) }
    expect merged(symbol.word, u16(other), context: context) == expected
    expect merged(u16(other), symbol.word, context: context) == expected
  }
}

test "a lone copy that's one bit off may have one bad neighbor, but not two" {
  context = each(in_words, in_number)
  expect merged(word_a, word_a ^ 1, [each(0, 1, 3, 4), 5, 6, 7, 8, 10, 11], context) == :sure(:a)
  expect merged(word_a ^ 1, word_a, [each(7, 8, 10, 11), 0, 1, 3, 4, 5, 6], context) == :sure(:a)
  expect merged(word_a, word_a ^ 1, [3, 4], context) == :shaky(:a)
  expect merged(word_a ^ 1, word_a, [7, 11], context) == :shaky(:a)
  expect merged(word_a, word_a ^ 3, [3], context) == :shaky(:a)
}

test "a lone start that's further off is sure if its own neighbors are valid" {
  start = Symbol.start.word
  calling = Context { follows_calling: true }
  expect merged(start, 0, [5, 6, 7, 8, 10, 11], calling) == :sure(:start)
  expect merged(0, start, [0, 1, 3, 4, 5, 6], calling) == :sure(:start)
  expect merged(start, 0, [each(0, 1, 3, 4)], calling) == :shaky(:start)
  expect merged(0, start, [each(7, 8, 10, 11)], calling) == :shaky(:start)
}

test "a lone start is sure only after the calling signal" {
  start = Symbol.start.word
  other = each(0, start ^ 1)
  calling = Context { follows_calling: true, is_in_number: each(false, true) }
  expect merged(start, other, context: calling) == :sure(:start)
  expect merged(start, other, context: each(in_words, in_number)) == :shaky(:start)
}

// Valid words, with an end for the first copy.
fn words_with_end() -> List<Word> {
  var words = List.filled(12, Symbol.x.word)
  words[2] = Symbol.end.word
  words[3] = word_a  // A line of nothing but X would also agree with the copies swapped.
  words
}

test "a lone end is sure only if the next symbol has an end too" {
  end = Symbol.end.word
  var words = words_with_end()
  words[9] = each(0, end ^ 1)
  expect line_of(words).merge(in_words) == :shaky(:end)

  words[each(4, 11)] = end
  expect line_of(words).merge(in_words) == :sure(:end)
}

test "in a number, a lone end also needs its other copy to be one bit off" {
  end = Symbol.end.word
  var words = words_with_end()
  words[each(4, 11)] = end
  words[9] = end ^ 1
  expect line_of(words).merge(in_number) == :sure(:end)

  words[9] = each(0, end ^ 3)
  expect line_of(words).merge(in_number) == :shaky(:end)
}

test "valid words are counted among the last five, at any offset" {
  offset = each(0..10)
  var line = line_of([word_a, word_a, 0, word_b, 0, word_a])
  for _ in 0..offset { line.push(true) }
  expect line.valid_words(offset) == 3
}

test "the evidence for an alignment comes from the newest pair" {
  expect line_of([word_a, 0, 0, 0, 0, 0, 0, word_a]).evidence() == :for_it
  expect line_of([word_a, 0, 0, 0, 0, 0, 0, 0]).evidence() == :neutral
  expect line_of([word_a, 0, 0, 0, 0, 0, 0, word_b]).evidence() == :against
  expect DelayLine.new().evidence() == :against
}
