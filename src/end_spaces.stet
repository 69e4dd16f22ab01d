// `send` no longer seals the spaces at the end of a line, but older bulletins have them. In a log
// they look just like padding, and only the check can tell them apart.

import ./bulletin { Bulletin }
import ./log { Printout, Sighting }
import ./seal { Seal, seal_size }

// Each wrong guess has one chance in 2^32 of matching, so to try them all would confirm any text.
// This many find 7 spaces among 5 lines, 2 among 43, or 1 among 999.
const max_guesses = 1000

// Returns the bulletin, if the text matches the seal once each line ends with that many spaces.
pub fn confirm(seal: Seal, text: [u8], spaces: [Size]) -> Bulletin? {
  claim if result is some(bulletin) { bulletin.seal == seal }

  Bulletin.confirm(seal, spaced(text, spaces))
}

fn spaced(text: [u8], spaces: [Size]) -> List<u8> {
  var out = List<u8>(), line = 0
  for character in text {
    if character == '\n' {
      out.grow_by(spaces[line], ' ')
      line += 1
    }

    out.push(character)
  }

  out
}

// Returns the bulletin, if it finds a part of each line's padding that makes the text match the
// seal.
pub fn find(seal: Seal, text: [u8], padding: [Size], seal_padding: Size) -> Bulletin? {
  claim if result is some(bulletin) { bulletin.seal == seal }

  // No space is sent after a seal. So if each line was given as many, the seal's shows how many.
  beyond_seal = padding.map(size => Size(max(size - seal_padding, 0)))
  if confirm(seal, text, beyond_seal) is some(bulletin) { return bulletin }

  // Otherwise, try the fewest spaces first. A guess has the line of each space, in order.
  var guesses: List<List<Size>> = [[]]
  for index in 0..max_guesses {
    guess = try guesses.get(index)
    var spaces = List.filled(padding.size, Size(0))
    for line in guess { spaces[line] += 1 }
    if confirm(seal, text, spaces) is some(bulletin) { return bulletin }

    for line in (guess.last() else 0)..padding.size {
      if guesses.size == max_guesses { break }
      if spaces[line] < padding[line] { guesses.push(guess + [line]) }
    }
  }

  none
}

// Returns the copies with the spaces that ended their lines put back, as text. Returns none if
// there were no such spaces, or the log is padded.
pub fn restore(printouts: [Printout]) -> List<Printout>? {
  if printouts.all(one => one.padding.all(size => size == 0)) or is_padded(printouts) {
    return none
  }

  // A padded log may have been joined to one that isn't.
  List.filled_by(printouts.size, at => {
    one = printouts[at]
    if is_padded(printouts[at..at + 1]) { return copy one }
    Printout.new(spaced(one.printed, one.padding), List.filled(one.padding.size, Size(0)))
  })
}

// No space is sent after a seal, so the lines that hold just a seal show whether padding was added.
// A longer line might have needed none.
fn is_padded(printouts: [Printout]) -> Bool {
  after_seals = printouts.flat_map(one => {
    one.sightings.filter(seen => is_whole_line(seen, one.text)).map(seen => one.padding[seen.line])
  })

  after_seals.min() is some(least) and least > 0
}

fn is_whole_line(sighting: Sighting, text: [u8]) -> Bool {
  (sighting.at == 0 or text[sighting.at - 1] == '\n') and text[sighting.at + seal_size] == '\n'
}
