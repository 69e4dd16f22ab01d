// The code: 32 words of ten bits, each with five ones, sent highest bit first.
//
// Only 32 of the 252 words with five ones are valid. They come from the Steiner system S(5, 6, 12),
// which keeps them four bits apart. Its columns were ordered by a search, so that a receiver that's
// one or two bits out of step reads no valid word at all.

must not panic

pub const word_bits = 10

// A slot is the time that one word takes. A symbol's second copy is this many slots after its
// first.
pub const slots_apart = 7

pub type Word = u16 where it < 1 << word_bits
pub type Shift = letters | figures

// What a word stands for. The last four print nothing.
pub table Symbol | word: Word    | letter: u8? | figure: u8? {
  a              | 0b00001_01111 | 'A'         | '1'
  b              | 0b00011_10101 | 'B'         | '2'
  c              | 0b00100_10111 | 'C'         | '3'
  d              | 0b00110_01110 | 'D'         | '4'
  e              | 0b00110_11001 | 'E'         | '5'
  f              | 0b00111_00011 | 'F'         | '6'
  g              | 0b01000_11011 | 'G'         | '7'
  h              | 0b01010_00111 | 'H'         | '8'
  i              | 0b01010_11100 | 'I'         | '9'
  j              | 0b01011_01001 | 'J'         | '0'
  k              | 0b01100_01101 | 'K'         | '.'
  l              | 0b01101_01010 | 'L'         | ','
  m              | 0b01101_10001 | 'M'         | '-'
  n              | 0b01111_00100 | 'N'         | '/'
  o              | 0b10000_11110 | 'O'         | ':'
  p              | 0b10001_11001 | 'P'         | ';'
  q              | 0b10010_01101 | 'Q'         | '('
  r              | 0b10010_10011 | 'R'         | ')'
  s              | 0b10011_00110 | 'S'         | '\''
  t              | 0b10100_01011 | 'T'         | '"'
  u              | 0b10101_00101 | 'U'         | '+'
  v              | 0b10101_10010 | 'V'         | '='
  w              | 0b10110_10100 | 'W'         | '%'
  x              | 0b10111_01000 | 'X'         | '&'
  y              | 0b11000_10101 | 'Y'         | '#'
  z              | 0b11001_00011 | 'Z'         | '@'
  space          | 0b11001_01100 | ' '         | ' '
  new_line       | 0b11010_01010 | '\n'        | '\n'
  letters        | 0b11011_10000 | none        | none
  figures        | 0b11100_00110 | none        | none
  start          | 0b11100_11000 | none        | none
  end            | 0b11110_00001 | none        | none
}

const symbols_by_word: [Symbol?; 1 << word_bits] = index_by_word()

fn index_by_word() -> [Symbol?; 1 << word_bits] {
  var symbols: [Symbol?; 1 << word_bits] = [none; 1 << word_bits]
  for symbol in Symbol.all { symbols[symbol.word] = symbol }
  symbols
}

// Returns none if the word is invalid.
pub fn decode(word: Word) -> Symbol? {
  claim every symbol: Symbol { (result == symbol) == (symbol.word == word) }

  symbols_by_word[word]
}

pub fn Symbol.character(self, shift: Shift) -> u8? {
  match shift {
    :letters => @letter
    :figures => @figure
  }
}

const symbols_by_character: [Symbol?; 256] = index_by_character()

fn index_by_character() -> [Symbol?; 256] {
  var symbols: [Symbol?; 256] = [none; 256]
  for symbol in Symbol.all {
    if symbol.letter is some(letter) { symbols[letter] = symbol }
    if symbol.figure is some(figure) { symbols[figure] = symbol }
  }

  symbols
}

// Returns the symbol that prints a character, in one shift or the other.
pub fn symbol_of(character: u8) -> Symbol? { symbols_by_character[character] }

// Returns what a character's symbol prints in the other shift.
pub fn in_other_shift(character: u8) -> u8? {
  symbol = try symbol_of(character)
  if symbol.letter == character { symbol.figure } else { symbol.letter }
}

pub fn Shift.symbol(self) -> Symbol {
  match self {
    :letters => :letters
    :figures => :figures
  }
}

claim every symbol: Symbol { symbol.word.count_ones() == 5 }

// Flipping up to three bits never turns one symbol into another.
claim every a: Symbol, b: Symbol { a == b or (a.word ^ b.word).count_ones() >= 4 }

// No word ends with the nine or the eight bits that a word begins with. So whatever is sent next to
// it, a word that's read one or two bits early or late is invalid.
claim every a: Symbol, b: Symbol { a.word % 512 != b.word / 2 and a.word % 256 != b.word / 4 }
