// A seal covers any spaces that were sent at the end of a line, and in a log those look just like
// padding. Only the check can tell them apart.

import ./bulletin { Bulletin }
import ./seal { Seal }

// Returns the bulletin, if the text matches the seal once each line ends with that many spaces.
pub fn confirm(seal: Seal, text: [u8], spaces: [Size]) -> Bulletin? {
  claim if result is some(bulletin) { bulletin.seal == seal }

  var spaced = List<u8>(), line = 0
  for character in text {
    if character == '\n' {
      spaced.grow_by(spaces[line], ' ')
      line += 1
    }

    spaced.push(character)
  }

  Bulletin.confirm(seal, spaced)
}
