// Turns text into the words that go on the air.

import ./code { Shift, Symbol, Word }
import ./seal { Number, Seal, has_seal }

// How many symbols go ahead of a bulletin, for the receiver to align on.
const calling_size = 12

// The receiver needs only two words of these. The last three get no second copy.
const sign_off = [Symbol.end; 6]

pub data Unsendable { line_number: Int, character: Char }

Unsendable is Shown {
  fn text(self) -> Text {
    "line {@line_number}: the code has no character '{@character}'"
  }
}

pub type Unsealable = out_of_numbers | holds_seal(line_number: Int)

Unsealable is Shown {
  fn text(self) -> Text {
    match self {
      :out_of_numbers => "the bulletins' numbers would go past 999"
      :holds_seal(line_number) => "line {line_number}: the text holds something shaped like a seal"
    }
  }
}

// A character, as the symbol that prints it and the shift that it needs. Spaces and line ends are
// the same in both shifts.
data Key { symbol: Symbol, shift: Shift }

fn Key.is_separator(self) -> Bool { @symbol is :space | :new_line }

fn Key.printed(self) -> u8 { @symbol.character(@shift) else panic("every key prints") }

const line_end = Key { symbol: :new_line, shift: :letters }

const keys: Map<Char, Key> = index_by_character()

fn index_by_character() -> Map<Char, Key> {
  var index = Map<Char, Key>()
  for symbol in Symbol.all {
    if symbol.figure is some(figure) { index[Char(figure)] = Key { symbol, shift: :figures } }
    if symbol.letter is some(letter) {
      index[Char(letter)] = Key { symbol, shift: :letters }
      index[Char(letter.lower_ascii())] = Key { symbol, shift: :letters }
    }
  }

  index
}

// Returns the symbols of each bulletin in the text. Blank lines separate bulletins. With a first
// number, it numbers and seals them.
pub fn compose(text: Str, first_number: Number? = none) -> List<List<Symbol>> {
  var bulletins = List<List<Symbol>>(), typed = List<Key>()
  for index, line in text.lines() {
    if line.is_blank() {
      add_bulletin(typed, first_number, edit bulletins)
      typed.clear()
      continue
    }

    if first_number is not none and has_seal(line) { fail Unsealable.holds_seal(index + 1) }

    // A log may pad or trim its lines, so a seal mustn't depend on the spaces that end them.
    kept = if first_number is none { line } else { line.trim_end_chars(" ") }
    for character in kept.chars {
      typed.push(keys.get(character) else fail Unsendable { line_number: index + 1, character })
    }

    typed.push(line_end)
  }

  add_bulletin(typed, first_number, edit bulletins)
  bulletins
}

fn add_bulletin(typed: [Key], first_number: Number?, edit bulletins: List<List<Symbol>>) {
  if typed.is_empty() { return }
  if first_number is some(first) {
    number = Number.of(first + bulletins.size) else fail Unsealable.out_of_numbers
    bulletins.push(frame(sealed(typed, number)))
  } else {
    bulletins.push(frame(typed))
  }
}

// Puts the seal's line before the text and after it.
fn sealed(typed: [Key], number: Number) -> List<Key> {
  printed = Seal.of(number, typed.map(key => key.printed())).printed
  line = printed.map(byte => keys.get(Char(byte)) else panic("the code has a seal's characters"))
  line + [line_end] + typed + line + [line_end]
}

// Adds the calling signal, the shifts and the sign-off. Each word's shift is sent ahead of the
// space before it, even if it hasn't changed, so that one loss flags only the rest of its own word.
fn frame(typed: [Key]) -> List<Symbol> {
  var symbols = List.filled_by(calling_size, calling_symbol), shift: Shift? = none
  symbols.push(:start)
  for at, key in typed {
    is_separator = key.is_separator()
    needed = if is_separator { typed.get(at + 1)?.shift else Shift.letters } else { key.shift }
    if is_separator or shift != needed { symbols.push(needed.symbol()) }

    // A change to figures is sent twice, so that no position hangs on one shift. If there's a
    // space, one goes on each side of it.
    follows_separator = at > 0 and typed[at - 1].is_separator()
    if key.shift is :figures and shift != needed and not follows_separator {
      symbols.push(:figures)
    }

    if not is_separator or needed is :letters { shift = needed }
    symbols.push(key.symbol)
  }

  symbols.extend(sign_off)
  symbols
}

// The calling signal alternates the two shifts. One repeated symbol would agree with itself in both
// slots, and the receiver couldn't tell which copy is which. It ends in letters, so that the
// receiver doesn't take the start for part of a number.
fn calling_symbol(at: Int) -> Symbol {
  if at % 2 == 0 { :figures } else { :letters }
}

// Sends each symbol twice. First copies take the even slots, and second copies the odd ones.
pub fn stagger(symbols: [Symbol]) -> List<Word> {
  claim result.size == 2 * symbols.size
  claim every at in 0..symbols.size { result[2 * at] == symbols[at].word }
  claim every at in 0..symbols.size - 3 { result[2 * at + code.slots_apart] == symbols[at].word }

  List.filled_by(2 * symbols.size, slot => {
    if slot % 2 == 0 { return symbols[slot / 2].word }
    if slot < code.slots_apart { return calling_symbol(slot / 2 + 1).word }
    symbols[(slot - code.slots_apart) / 2].word
  })
}
