// A seal, such as #041-2726168342: a bulletin's number, and a check on that number and the text.

import crc

pub const seal_size = 15

// The numbers that the sender gives out.
pub type Number = Int where 1 <= it <= 999

// A seal as it's printed, without its line end. One that was heard may have any digits at all.
pub type Seal { pub readonly printed: List<u8> } where is_shaped(printed)

pub fn is_shaped(text: [u8]) -> Bool {
  text.size == seal_size
    and text[0] == '#'
    and text[1..4].all(digit => digit.is_digit())
    and text[4] == '-'
    and text[5..].all(digit => digit.is_digit())
}

// `text` is what `receive` would print, with every line end.
pub fn Seal.of(number: Number, text: [u8]) -> Seal {
  digits = number.zero_pad(3)
  check = Int(crc.crc32(crc.crc32(0, digits), text))
  Seal { printed: concat(["#{digits}-{check.zero_pad(10)}"]) }
}

// Returns the seal that begins at `at`, if one does.
pub fn Seal.at(text: [u8], at: Size) -> Seal? {
  claim if result is some(seal) {
    at + seal_size <= text.size and seal.printed == text[at..at + seal_size]
  }

  printed = try text.slice(at, at + seal_size)
  if is_shaped(printed) { Seal { printed } } else { none }
}

pub fn Seal.number(self) -> Int {
  @printed[1..4].parse_digits(10) else panic("a seal has digits there")
}

pub fn Seal.check(self) -> Int {
  @printed[5..].parse_digits(10) else panic("a seal has digits there")
}

pub fn Seal.matches(self, text: [u8]) -> Bool {
  claim result == is_check_of(@printed, text)

  Int(crc.crc32(crc.crc32(0, @printed[1..4]), text)) == @check()
}

// The check is the CRC-32 of the number's three digits followed by the text.
pub spec fn is_check_of(printed: [u8], text: [u8]) -> Bool {
  printed.size == 15 and value_of_digits(printed[5..], 10) == crc.crc32_of(0, printed[1..4] + text)
}

pub fn has_seal(text: [u8]) -> Bool {
  for at in 0..text.size {
    if Seal.at(text, at) is not none { return true }
  }

  false
}
