// A seal covers any spaces that were sent at the end of a line, and in a log those look just like
// padding. Only the check can tell them apart.

import ./bulletin { Bulletin }
import ./seal { Seal }

// Each wrong guess has one chance in 2^32 of matching, so to try them all would confirm any text.
// This many find 7 spaces among 5 lines, 2 among 43, or 1 among 999.
const max_guesses = 1000

// Returns the bulletin, if the text matches the seal once each line ends with that many spaces.
pub fn confirm(seal: Seal, text: [u8], spaces: [Size]) -> Bulletin? {
  claim if result is some(bulletin) { bulletin.seal == seal }

  var spaced = List<u8>(), line = 0
  for character in text {
    if character == '\n' {
      spaced.grow_by(spaces[line], ' ')
      line += 1
    }

    spaced.push(character)
  }

  Bulletin.confirm(seal, spaced)
}

// Returns the bulletin, if it finds a part of each line's padding that makes the text match the
// seal.
pub fn find(seal: Seal, text: [u8], padding: [Size], seal_padding: Size) -> Bulletin? {
  claim if result is some(bulletin) { bulletin.seal == seal }

  // No space is sent after a seal. So if each line was given as many, the seal's shows how many.
  beyond_seal = padding.map(size => Size(max(size - seal_padding, 0)))
  if confirm(seal, text, beyond_seal) is some(bulletin) { return bulletin }

  // Otherwise, try the fewest spaces first. A guess has the line of each space, in order.
  var guesses: List<List<Size>> = [[]]
  for index in 0..max_guesses {
    guess = try guesses.get(index)
    var spaces = List.filled(padding.size, Size(0))
    for line in guess { spaces[line] += 1 }
    if confirm(seal, text, spaces) is some(bulletin) { return bulletin }

    for line in (guess.last() else 0)..padding.size {
      if guesses.size == max_guesses { break }
      if spaces[line] < padding[line] { guesses.push(guess + [line]) }
    }
  }

  none
}
