import bytes
import random
import ./code { Word }
import ./link { Conditions, Link }
import ./loopback { bits_of, carried, received, signal_of }
import ./page { Page }
import ./sender

const route = "HOLD AT 78-15.2N 015-30.5E\nTHEN STEER 042\n"

// The same route, with its position written in other ways.
pub const routes: [Str] = [
  route,
  "HOLD AT 78-15.2 N 015-30.5 E\nTHEN STEER 042\n",
  "HOLD AT N78-15.2 E015-30.5\nTHEN STEER 042\n",
  "HOLD AT N 78 15.2 E 015 30.5\nTHEN STEER 042\n",
]

// The route's first symbol comes after the calling signal and the start.
pub const first_text_symbol = 13

pub fn symbols_of(text: Str) -> List<Symbol> { sender.compose(text).flat_map(bulletin => bulletin) }

// Sends the route, with other words in place of the two copies of its symbol number `at`.
pub fn received_with(at: Int, first: Word, second: Word) -> Text {
  var words = sender.stagger(symbols_of(route))
  words[2 * (first_text_symbol + at)] = first
  words[2 * (first_text_symbol + at) + 7] = second
  received(bits_of(words))
}

// The test runs once for each letter.
pub fn each_letter() -> Text { "{Char(u8(each(0..26) + 'A'))}" }

fn without_brackets(printed: Str) -> Text { printed.replace("[", "").replace("]", "") }

// Whether a reader who believes all that's outside brackets is right: some text in place of each
// pair of brackets gives what was sent. The page may add line ends beside a pair.
pub fn is_honest(printed: Str, sent: Str) -> Bool {
  believed = printed.split('[').map(part => (part.cut(']').1 else part).trim_chars("\n"))
  var rest = sent.trim_chars("\n")
  if believed.size == 1 { return believed[0] == rest }

  rest = rest.strip_prefix(believed[0]) else return false
  for part in believed[1..believed.size - 1] { rest = rest.cut_text(part).1 else return false }
  rest.ends_with(believed[believed.size - 1])
}

expect is_honest("7[_]-15[]N\n\n", "78-15N\n") and is_honest("[~]15N\n", "78-15N\n")
expect not is_honest(each("78-5N", "7[_]-16N", "8[_]N", "78[_]15", "[_]15[_]78[_]"), "78-15N")

// The estimate is a little high: it gives 32 for the delay line's two u64s.
test "all of the decoding state fits in four dozen bytes" {
  expect bytes.memory_size(Receiver.new()) is some(size) and size <= 48
}

test "silence or a steady carrier gives nothing" {
  var receiver = Receiver.new()
  bit = each(false, true)
  for _ in 0..1000 { expect receiver.hear(bit) is :nothing }
}

test "a clean signal prints what was sent, whichever bit it starts on" {
  var rng = random.new(1)
  static = List.filled_by(each(0..20) + 100, _ => rng.below(2) == 1)
  expect received(static + signal_of(route) + static + signal_of(route)) == "{route}\n{route}\n"
}

test "any text comes through a clean signal" (keys: List<(Symbol, code.Shift)>) {
  var typed = ""
  for (symbol, shift) in keys {
    if symbol.character(shift) is some(character) { typed.push(character) }
  }

  lines = typed.lines().filter(line => not line.is_blank())
  text = lines.map(line => "{line}\n").join("")
  expect received(signal_of(text)) == if lines.is_empty() { "" } else { "{text}\n" }
}

test "text that agrees with itself doesn't disturb the alignment" {
  text = each("0", "78.15 ", "ABCDEFG").repeat(30) + "\n"
  expect received(signal_of(text)) == "{text}\n"
}

test "a receiver that tunes in late says so, and never misleads" {
  bits = signal_of(route)
  for skipped in 0..first_text_symbol * 20 - 60 { expect received(bits[skipped..]) == "{route}\n" }
  for skipped in 300..700 {
    printed = received(bits[skipped..])
    expect printed.starts_with("[~") and printed.ends_with(" STEER 042\n\n")
    expect is_honest(printed, route)
  }
}

test "a signal that stops early ends with a gap mark" {
  bits = signal_of(route)
  for size in 270..bits.size - 120 {
    printed = received(bits[..size])
    expect printed.ends_with("~]\n\n") and is_honest(printed, route)
  }
}

test "wherever a later bulletin stops, once it can be aligned on, there's a gap mark" {
  bits = signal_of(route)
  before = bits + List.filled(each(0, 7, 1000), false)

  // The third pair of copies is complete at bit 120.
  for size in 120..bits.size - 120 {
    printed = received(before + bits[..size])
    expect printed.starts_with("{route}\n") and printed.ends_with("~]\n\n")
  }
}

test "every character is printed, even if each has lost a copy" (seed: Int) {
  var rng = random.new(seed), words = sender.stagger(symbols_of(route))
  for at in first_text_symbol..words.size / 2 - 6 {
    var garbage: Word = Symbol.a.word
    while code.decode(garbage) is not none { garbage = u16(rng.below(1024)) }
    words[2 * at + 7 * rng.below(2)] = garbage
  }

  expect without_brackets(received(bits_of(words))) == "{route}\n"
}

test "two losses don't swap the copies, even where the text repeats seven symbols later" {
  // The E, the shift and the space after ROUTE are seven symbols on from those after IC.
  var words = sender.stagger(symbols_of("ICE ROUTE BULLETIN 41 FOR POLAR TERN"))
  for at in [38, 40, 42, 45, 47, 51, 53] { words[at] = 0 }
  expect received(bits_of(words)) == "ICE [__UTE] BULLETIN 41 FOR POLAR TERN\n\n"
}

// Takes a signal with no slip, and returns what it should print, apart from brackets.
fn surviving_text(symbols: [Symbol], words: [Word]) -> Text {
  var text = "", shift = code.Shift.letters
  for at in first_text_symbol..symbols.size - 6 {
    symbol = symbols[at]
    if symbol.word != words[2 * at] and symbol.word != words[2 * at + 7] {
      text.push('_')
    } else if symbol.character(shift) is some(character) {
      text.push(character)
    } else {
      shift = if symbol is :figures { :figures } else { :letters }
    }
  }

  text
}

test "with no slip, every character that keeps a copy is printed, among any losses" (seed: Int) {
  var rng = random.new(seed)
  symbols = symbols_of(each("ICE ROUTE BULLETIN 41 ", "78.15 ", "ABCDEFG").repeat(4))
  var words = sender.stagger(symbols)
  for at in first_text_symbol..symbols.size - 6 {
    if rng.chance(0.4) { words[2 * at] = 0 }
    if rng.chance(0.4) { words[2 * at + 7] = 0 }
  }

  expect without_brackets(received(bits_of(words))).trim() == surviving_text(symbols, words).trim()
}

test "a link with many wrong bits and no slip doesn't move a receiver that's aligned" {
  conditions = Conditions { fade_every: 0, fade_length: 0, flip_every: 15, slip_every: 0 }
  bits = signal_of("ICE ROUTE BULLETIN 41")
  text_start = 20 * first_text_symbol + 80
  text_end = bits.size - 120
  for seed in 0..1000 {
    var link = Link.new(conditions, seed), heard = copy bits[..text_start]
    for sent in bits[text_start..text_end] { link.carry(sent, bit => heard.push(bit)) }
    expect not received(heard + bits[text_end..]).contains("~")
  }
}

// Some words make another valid word when they follow themselves and are read out of step.
test "two losses don't move the word boundaries, even in a run of one character" {
  symbols = symbols_of(each_letter().repeat(20))
  for place in 0..10 {
    for gap in 1..5 {
      var words = sender.stagger(symbols)
      for at in 24..=24 + gap { words[2 * at] ^= 1 << place }
      for at in [24, 24 + gap] { words[2 * at + 7] ^= 1 << place }
      expect without_brackets(received(bits_of(words))).trim()
        == surviving_text(symbols, words).trim()
    }
  }
}

// What should be printed if the signal of `text` is heard as `bits`, where each symbol keeps a copy
// that has valid words around it.
fn marked_text(text: Str, bits: [Bool]) -> Text {
  clean = signal_of(text)
  symbols = symbols_of(text)
  var page = Page.new(), out = List<u8>(), shift = code.Shift.letters, is_flagged = false
  page.print(:start, edit out)
  for at in first_text_symbol..symbols.size - 6 {
    var wrong_bits = 0
    for slot in [2 * at, 2 * at + 7] {
      for bit in 10 * slot..10 * slot + 10 { wrong_bits += Int(bits[bit] != clean[bit]) }
    }

    if wrong_bits > 1 { is_flagged = true }
    if symbols[at].character(shift) is some(character) {
      page.print(if is_flagged { :flagged(character) } else { :plain(character) }, edit out)
    } else {
      shift = if symbols[at] is :figures { :figures } else { :letters }
      is_flagged = wrong_bits > 1
      if is_flagged { page.print(:unseen, edit out) }
    }
  }

  page.print(:end, edit out)
  out.utf8_lossy()
}

test "a dropout of 41 bits costs no character, and flags only from a spoiled copy to a good shift" {
  text = each(route, "HOLD AT THE ICE EDGE\n")
  clean = signal_of(text)
  for start in 100..clean.size - 41 {
    var bits = copy clean
    bits[start..start + 41].fill(false)
    printed = received(bits)
    expect without_brackets(printed) == "{text}\n"
    expect printed == marked_text(text, bits)
  }
}

test "one wrong bit anywhere in a bulletin leaves no trace" {
  text = each(routes)
  clean = signal_of(text)
  for at in 0..clean.size {
    var bits = copy clean
    bits[at] = not bits[at]
    expect received(bits) == "{text}\n"
  }
}

test "one wrong bit in a run of one character isn't taken for a slip" {
  text = each_letter().repeat(12)
  clean = signal_of(text)
  for at in 0..clean.size {
    var bits = copy clean
    bits[at] = not bits[at]
    expect received(bits) == "{text}\n\n"
  }
}

test "two brief fades, one on each copy, can't change a position unmarked" {
  // Symbol 12 is the 7, and symbol 20 is the N.
  expect received_with(12, Symbol.p.word, 0b01011_01011)
    == "HOLD AT [;8-15.2]N 015-30.5E\nTHEN STEER 042\n\n"
  expect received_with(20, 0, Symbol.s.word) == "HOLD AT 78-15.2[S] 015-30.5E\nTHEN STEER 042\n\n"
}

test "two valid copies that disagree give a doubt mark" {
  // Symbol 12 is the 7, which is on the G key.
  expect received_with(12, Symbol.g.word, Symbol.g.word) == "{route}\n"
  expect received_with(12, Symbol.g.word, Symbol.f.word)
    == "HOLD AT [?8-15.2]N 015-30.5E\nTHEN STEER 042\n\n"
}

test "after a lost shift, text is flagged until the next one" {
  // Symbol 9 is the shift to figures ahead of the space, and symbol 19 is the shift back.
  expect received_with(9, 0, 0) == "HOLD AT[_ ]78-15.2N 015-30.5E\nTHEN STEER 042\n\n"
  expect received_with(19, 0, 0) == "HOLD AT 78-15.2[_/] 015-30.5E\nTHEN STEER 042\n\n"
}

test "a position survives static that passes for a letter in place of its shift" {
  expect received_with(9, Symbol.s.word, 0) == "HOLD AT[S ]78-15.2N 015-30.5E\nTHEN STEER 042\n\n"
}

test "a fade of any length, anywhere, never misleads" {
  text = each(routes)
  clean = signal_of(text)
  length = each(5, 12, 25, 45, 55, 65, 72, 80, 90, 110, 200, 700)
  var rng = random.new(length)
  for start in 0..clean.size - length by 3 {
    var bits = copy clean
    for at in start..start + length { bits[at] = rng.below(2) == 1 }
    expect is_honest(received(bits), text)
  }
}

test "after a long fade it gives up, and then picks the bulletin up again" {
  bits = signal_of(route)
  printed = received(bits[..520] + List.filled(2000, false) + bits[520..])

  // The 8 and the dash go to finding the alignment again.
  expect printed == "HOLD AT[ 7{"_".repeat(32)}~]\n\n[~15.2]N 015-30.5E\nTHEN STEER 042\n\n"
}

test "if a sign-off is missed, the next bulletin is still printed whole, whichever bit it starts on" {
  bits = signal_of(route)
  printed = received(bits[..bits.size - 120] + List.filled(each(100..120), false) + bits)
  expect printed.ends_with("~]\n\n{route}\n")
}

test "a bulletin that breaks off in a number doesn't swallow the next one" {
  var next = signal_of("ALL CLEAR")
  next[240] = not next[240]  // This is in the first copy of the start.
  expect received(signal_of(route)[..600] + next) == "HOLD AT 78[???~]\n\nALL CLEAR\n\n"
}

test "wherever a bulletin broke off, the next one starts on either copy of its start" {
  bits = signal_of(each(routes))
  silence = List.filled(each(0, 1000), false)
  var words = sender.stagger(symbols_of("ALL CLEAR"))
  words[2 * (first_text_symbol - 1) + each(0, 7)] ^= each(1, Symbol.start.word)
  next = bits_of(words)
  for size in 300..bits.size by 7 {
    expect received(bits[..size] + silence + next).ends_with("\n\nALL CLEAR\n\n")
  }
}

test "a link with every kind of damage doesn't mislead, and most of the text is unflagged" {
  conditions = Conditions { fade_every: 1000, fade_length: 30, flip_every: 1000, slip_every: 5000 }
  var unflagged = 0
  for seed in 0..300 {
    var link = Link.new(conditions, seed)
    printed = received(carried(signal_of(route), edit link))
    expect is_honest(printed, route)
    unflagged += printed.split('[').map(part => (part.cut(']').1 else part).size).sum()
  }

  expect unflagged > 300 * route.size * 85 / 100
}
