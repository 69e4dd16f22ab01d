// Tests the receiver against impostors: words of static that happen to be valid.

import ./code { Symbol }
import ./loopback { bits_of, received }
import ./receiver { first_text_symbol, is_honest, received_with, symbols_of }
import ./sender

// Sends `text`, with static that passes for `impostor` in place of one copy of its symbol number
// `at`. The other copy has its first bit flipped.
fn received_with_impostor(text: Str, at: Int, impostor: Symbol, is_first: Bool = true) -> Text {
  var words = sender.stagger(symbols_of(text))
  first = 2 * (first_text_symbol + at)
  words[if is_first { first } else { first + 7 }] = impostor.word
  words[if is_first { first + 7 } else { first }] ^= 1 << 9
  received(bits_of(words))
}

// The test runs once for each impostor, in place of each copy.
fn received_with_each_impostor(text: Str, at: Int) -> Text {
  received_with_impostor(text, at, each(Symbol.all), is_first: each(true, false))
}

// The number of symbols between the start and the sign-off.
fn text_symbols(text: Str) -> Int { symbols_of(text).size - first_text_symbol - 6 }

test "a compass letter that stands apart from its number can't change unmarked" {
  expect received_with_impostor("HOLD AT 78-15.2 N 015-30.5 E", 21, :s)
    == "HOLD AT 78-15.2 [S] 015-30.5 E\n\n"
  expect received_with_impostor("HOLD AT N78-15.2", 11, :s) == "HOLD AT [S]78-15.2\n\n"
  expect received_with_impostor("15 MIN N OF IT", 11, :s) == "15 MIN [S] OF IT\n\n"
}

test "one word of static can't change a position unmarked, however it's written" {
  position =
    each("8.2N 5E", "8.2 N 5 E", "8  N", "8.2 NORTH", "N8.2 E5", "N 8 E 5", "8N5E", "8, NE")
  text = "HEAD {position} ON\n"

  // From the shift after HEAD to the space before ON.
  expect is_honest(received_with_each_impostor(text, each(5..text_symbols(text) - 4)), text)
}

test "one word of static can't change a position that begins a bulletin" {
  text = each("8.2N\n", "N8.2\n", "N 8.2\n")
  expect is_honest(received_with_each_impostor(text, each(0..text_symbols(text))), text)
}

test "one word of static can't change a compass letter that's far from any figure" {
  text = each("15 MIN N OF ICE\n", "15 MIN\nN\nOF ICE\n")
  expect is_honest(received_with_each_impostor(text, 11), text)
}

test "one word of static can't change a compass letter that begins a bulletin" {
  expect received_with_impostor("N OF 78N IS CLOSED", 1, :s) == "[S] OF 78N IS CLOSED\n\n"
}

test "one word of static can't change a word of one letter, whatever is around it" {
  before = each("", " ", "GO ", "GO\n", "GO-", "15 MIN ")
  text = before + "N" + each("\n", " OF\n", "\nOF\n", ", OF\n")
  at = (symbols_of(text).find_last_where(symbol => symbol is :n) else panic("it has an N"))
  expect is_honest(received_with_each_impostor(text, at - first_text_symbol), text)
}

test "one word of static can't change any text unmarked" {
  text = each("DRIFT 0.4 KT SW\n", "78 DEG 15 MIN N\n", "DO NOT GO NORTH\n  UNLESS TOLD, OR LED\n")
  expect is_honest(received_with_each_impostor(text, each(0..text_symbols(text))), text)
}

test "static that passes for a start or an end doesn't split a bulletin" {
  impostor = each(Symbol.start, Symbol.end)
  text = "HOLD AT 78-15.2N 015-30.5E UNTIL 0600 UTC\n"
  expect received_with_impostor(text, 36, impostor)
    == "HOLD AT 78-15.2N 015-30.5E [NTIL] 0600 UTC\n\n"

  is_first = each(true, false)
  for at in 0..text_symbols(text) {
    printed = received_with_impostor(text, at, impostor, is_first)
    expect is_honest(printed, text) and printed.count("\n\n") == 1
  }
}

test "static that passes for a line end doesn't split a bulletin" {
  // Symbol 15 is the shift ahead of the line end.
  expect received_with_impostor("PROCEED NORTH\nUNLESS ICE CLOSES", 15, :new_line)
    == "PROCEED NORTH[]\n[]\n[UNLESS] ICE CLOSES\n\n"

  // Symbol 34 is that shift in the route. Here the static is close enough to be believed.
  expect received_with(34, Symbol.new_line.word, Symbol.new_line.word ^ 1)
    == "HOLD AT 78-15.2N 015-30.5E\n[]\nTHEN STEER 042\n\n"
}

test "no word of static, anywhere, makes two bulletins of one" {
  text = "GO NORTH\nUNLESS\n  ICE IS 9/10\n10 NM OFF\n"
  printed = received_with_each_impostor(text, each(0..text_symbols(text)))
  expect printed.lines().count(line => line.is_blank()) == 1
}
