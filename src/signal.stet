// A signal as text: a 0 or a 1 for each bit. White space means nothing, so it gives a receiver no
// hint of where the words begin.

import ./code { Word }

const line_bits = 80

pub data NotABit { position: Int }

NotABit is Shown {
  fn text(self) -> Text { "byte {@position} of the signal isn't 0, 1 or white space" }
}

// Passes on each bit of a piece of a signal, which has `offset` bytes before it.
pub inline fn each_bit(piece: [u8], offset: Size, visit: fn(Bool)) {
  for at, byte in piece {
    if byte is '0'..='1' {
      visit(byte == '1')
    } else if not byte.is_space() {
      fail NotABit { position: offset + at + 1 }
    }
  }
}

// Lays bits out in lines.
pub type Writer { column: Size = 0 } where column < line_bits

pub fn Writer.new() -> Writer { Writer {} }

pub fn Writer.add_bit(edit self, bit: Bool, edit out: List<u8>) {
  out.push('0' + u8(Int(bit)))
  @column = (@column + 1) % line_bits
  if @column == 0 { out.push('\n') }
}

pub fn Writer.add_word(edit self, word: Word, edit out: List<u8>) {
  for place in reverse 0..code.word_bits { @add_bit((word >> place) & 1 == 1, edit out) }
}

pub fn Writer.finish(self, edit out: List<u8>) {
  if @column > 0 { out.push('\n') }
}
