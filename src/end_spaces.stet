// `send` no longer seals the spaces at the end of a line, but older bulletins have them. In a log
// they look just like padding, and only the check can tell them apart.
//
// The rest of `combine` takes every such space for padding. When that confirms nothing, it falls
// back on this module's `whole_copy` and `repair`.

import parallel
import ./bulletin { Bulletin }
import ./log { Printout, Sighting, is_mark }
import ./piece { Piece }
import ./pool { Pool }
import ./repair { piece_together }
import ./seal { Seal, seal_size }
import ./teleprinter { lost_mark }

// Each wrong guess has one chance in 2^32 of matching, so to try them all would confirm any text.
// This many find 7 spaces among 5 lines, 2 among 43, or 1 among 999.
const max_guesses = 1000

// Returns the bulletin between a sighting and the next, if it lacks only some of its end spaces.
pub fn whole_copy(printout: Printout, index: Size) -> Bulletin? {
  require index < printout.sightings.size
  claim if result is some(bulletin) { bulletin.seal == printout.sightings[index].seal }

  text = try printout.sealed_text(index)
  opening = printout.sightings[index]
  closing = printout.sightings[index + 1]
  padding = printout.padding[opening.line + 1..closing.line]
  if padding.all(size => size == 0) { return none }
  if confirm(opening.seal, text, padding) is some(bulletin) { return bulletin }

  // Guessing is only worth its time and its risk for a copy that seems to have crossed a clean
  // link.
  is_marked = printout.flags[opening.at..closing.at].any(flag => flag is not :plain)
    or text.any(byte => is_mark(byte))
  if is_marked { return none }
  find(opening.seal, text, padding, seal_padding: printout.padding[opening.line])
}

// Returns the bulletin, if the text matches the seal once each line ends with that many spaces.
fn confirm(seal: Seal, text: [u8], spaces: [Size]) -> Bulletin? {
  claim if result is some(bulletin) { bulletin.seal == seal }

  Bulletin.confirm(seal, spaced(text, spaces))
}

fn spaced(text: [u8], spaces: [Size]) -> List<u8> {
  var out = List<u8>(), line = 0
  for character in text {
    if character == '\n' {
      out.grow_by(spaces[line], ' ')
      line += 1
    }

    out.push(character)
  }

  out
}

// Returns the bulletin, if it finds a part of each line's padding that makes the text match the
// seal.
fn find(seal: Seal, text: [u8], padding: [Size], seal_padding: Size) -> Bulletin? {
  claim if result is some(bulletin) { bulletin.seal == seal }

  // No space is sent after a seal. So if each line was given as many, the seal's shows how many.
  beyond_seal = padding.map(size => Size(max(size - seal_padding, 0)))
  if confirm(seal, text, beyond_seal) is some(bulletin) { return bulletin }

  // Otherwise, try the fewest spaces first. A guess has the line of each space, in order.
  var guesses: List<List<Size>> = [[]]
  for index in 0..max_guesses {
    guess = try guesses.get(index)
    var spaces = List.filled(padding.size, Size(0))
    for line in guess { spaces[line] += 1 }
    if confirm(seal, text, spaces) is some(bulletin) { return bulletin }

    for line in (guess.last() else 0)..padding.size {
      if guesses.size == max_guesses { break }
      if spaces[line] < padding[line] { guesses.push(guess + [line]) }
    }
  }

  none
}

// Pieces bulletins together again, with end spaces taken for text. It looks only for bulletins that
// have some, so that padding makes no difference to any other.
pub fn repair(wanted: [Seal], printouts: [Printout]) -> List<Bulletin> {
  claim every bulletin in result { wanted.has(bulletin.seal) }

  if wanted.is_empty() { return [] }
  restored = restore(printouts) else return []
  pool = Pool.new(wanted, restored)
  found = parallel.map(wanted, seal => {
    pieces = pool.pieces_for(seal)
    if pieces.any(has_end_space) { piece_together(seal, pieces) } else { none }
  })

  found.filter_map(one => one).filter(bulletin => bulletin.text.contains(" \n"))
}

fn has_end_space(piece: Piece) -> Bool {
  piece.cells.map(cell => cell.character() else lost_mark).contains(" \n")
}

// Returns the copies with the spaces that ended their lines put back, as text. Returns none if
// there were no such spaces, or the log is padded.
fn restore(printouts: [Printout]) -> List<Printout>? {
  if printouts.all(one => one.padding.all(size => size == 0)) or is_padded(printouts) {
    return none
  }

  // A padded log may have been joined to one that isn't.
  List.filled_by(printouts.size, at => {
    one = printouts[at]
    if is_padded(printouts[at..at + 1]) { return copy one }
    Printout.new(spaced(one.printed, one.padding), List.filled(one.padding.size, Size(0)))
  })
}

// No space is sent after a seal, so the lines that hold just a seal show whether padding was added.
// A longer line might have needed none.
fn is_padded(printouts: [Printout]) -> Bool {
  after_seals = printouts.flat_map(one => {
    one.sightings.filter(seen => is_whole_line(seen, one.text)).map(seen => one.padding[seen.line])
  })

  after_seals.min() is some(least) and least > 0
}

fn is_whole_line(sighting: Sighting, text: [u8]) -> Bool {
  (sighting.at == 0 or text[sighting.at - 1] == '\n') and text[sighting.at + seal_size] == '\n'
}
