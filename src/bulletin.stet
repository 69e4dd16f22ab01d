// A confirmed bulletin. The only way to make one is to pass the check.

import ./log { is_mark }
import ./page { has_mark }
import ./seal { Seal, has_seal, is_check_of }

pub type Bulletin { pub readonly seal: Seal, pub readonly text: List<u8> }
  claim is_check_of(@seal.printed, @text)
  claim not has_mark(@text)

pub fn Bulletin.confirm(seal: Seal, text: [u8]) -> Bulletin? {
  claim if result is some(bulletin) { bulletin.seal == seal and bulletin.text == text }

  if seal.matches(text) and is_sendable(text) { Bulletin { seal, text } } else { none }
}

// Whether that stretch of a line stands unbroken in the text or the seal.
pub fn Bulletin.shows(self, stretch: [u8]) -> Bool {
  @seal.printed.contains(stretch) or @text.contains(stretch)
}

// Whether it's whole lines that the sender would seal as one bulletin.
fn is_sendable(text: [u8]) -> Bool {
  lines = text.strip_suffix("\n") else return false
  lines.split('\n').all(line => not line.trim().is_empty())
    and not text.any(byte => is_mark(byte))
    and not has_seal(text)
}
