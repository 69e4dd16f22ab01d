// Tests that the receiver recovers from slips, and doesn't take other damage for one.

import random
import ./code { Symbol }
import ./loopback { bits_of, received, signal_of }
import ./receiver { each_letter, first_text_symbol, is_honest, routes, symbols_of }
import ./sender

// Drops `size` bits at bit `at`, or repeats them if it's negative.
fn received_with_slip(bits: [Bool], at: Int, size: Int) -> Text {
  received(bits[..at] + bits[at + size..])
}

test "after a slip of any size it leaves a mark, and recovers" {
  text = each(routes)
  bits = signal_of(text)
  size = each(1..=20) * each(1, -1)
  for at in 300..700 by 7 {
    printed = received_with_slip(bits, at, size)
    expect printed.ends_with("\nTHEN STEER 042\n\n") and is_honest(printed, text)
  }
}

test "words that are read out of step don't pass for text" {
  expect is_honest(received_with_slip(signal_of("DRIFT SPEED SW"), 480, 6), "DRIFT SPEED SW")
}

test "words that are read out of step don't pass for a sign-off" {
  bits = signal_of("KEEP CLEAR SPEED\nPRESSURE RIDGE")
  expect received_with_slip(bits, 674, 17).count("\n\n") == 1
}

test "words that are read with the copies swapped don't pass for text" {
  text = "ICE ZONE SW SOUTH BY POOR"
  expect is_honest(received_with_slip(signal_of(text), 522, 10), text)
}

const vocabulary = """
  AVOID BERG CONVOY DRIFT EAST FLOE FOLLOW GROWLERS HOLD ICE JUNCTION KEEP LEAD MAX NORTH OPEN
  PRESSURE QUICKLY RIDGE SOUTH SPEED THICKNESS UNTIL VISIBILITY WEST ZONE N NE SW 78-15.2N 0.4
  """

// A slip of whole characters is left out, since some leave the clean signal of another text.
test "whatever the words, a slip neither misleads nor splits the bulletin" {
  size = each(-19..20)
  words = vocabulary.words().list()
  var rng = random.new(size)
  for _ in 0..150 {
    text = List.filled_by(3, _ => words[rng.below(words.size)]).join(" ")
    bits = signal_of(text)
    for at in 300..bits.size - 200 by 9 {
      printed = received_with_slip(bits, at, size)
      expect is_honest(printed, text) and printed.count("\n\n") == 1
    }
  }
}

const latitudes = """
  ICE EDGE LATITUDES
  78110 78140 78120 78160 78130
  78170 78150 78190 78120 78180
  78140 78110 78160 78130 78170
  78150 78180 78120 78190 78140
  """

test "five-figure groups are read again after a dropped bit, or a late start" {
  printed =
    each(received_with_slip(signal_of(latitudes), 800, 1), received(signal_of(latitudes)[805..]))
  expect printed.contains("~") and is_honest(printed, latitudes)
  expect printed.ends_with("\n{latitudes.lines()[2..].join("\n")}\n\n")
}

test "one conflict in five-figure groups moves nothing" {
  var words = sender.stagger(symbols_of(latitudes))
  words[174] = Symbol.c.word
  expect received(bits_of(words)) == latitudes.replace("78150 78190", "78150 [7?190]") + "\n\n"
}

test "groups that are mostly nines are read again after four repeated bits" {
  text = "99699 99499 99799 99599 99199\n99699 99499 99699 99799 99399\n"
  expect received_with_slip(signal_of(text), 408, -4).ends_with("\n{text.lines()[1]}\n\n")
}

type Digit = Int where 0 <= it <= 9
type Place = Int where 0 <= it < 5
type Step = Int where 1 <= it <= 9
type Width = Int where 1 <= it <= 12

// Twelve groups of five, each of which differs from the one before it in one figure.
data Table { first: [Digit; 5], point: Place?, changing: Place, steps: [Step; 12], width: Width }

// With its two shifts and the space or line end after it, each group takes seven symbols.
fn Table.text(self) -> Text {
  var digits = copy @first, text = ""
  for index, step in @steps {
    for place, digit in digits {
      text.add(if place == @point and place != @changing { "." } else { "{digit}" })
    }

    text.push(if (index + 1) % @width == 0 or index + 1 == @steps.size { '\n' } else { ' ' })
    digits[@changing] = (digits[@changing] + step) % 10
  }

  text
}

// Whether the text is printed as sent, from the fifth group that begins at that bit or later.
fn is_recovered(printed: Str, text: Str, bit: Int) -> Bool {
  first_whole = (bit - 20 * (first_text_symbol + 2)).ceil_div(140)
  printed.ends_with("{text[6 * (first_whole + 4)..]}\n")
}

fn expect_recovery_from_slips(table: Table) {
  text = table.text()
  bits = signal_of(text)
  for size in -19..20 {
    if size == 0 { continue }
    for at in 400 + size..540 + size by 8 {
      printed = received_with_slip(bits, at, size)
      expect printed.contains("[") and is_recovered(printed, text, at + max(size, 0))
    }
  }
}

fn expect_recovery_from_late_starts(table: Table) {
  text = table.text()
  bits = signal_of(text)
  for skipped in 300..760 by 5 {
    printed = received(bits[skipped..])
    expect printed.starts_with("[~") and is_recovered(printed, text, skipped)
  }
}

test "after a slip in any table, it leaves a mark and recovers by the fifth group" (table: Table) {
  expect_recovery_from_slips(table)
}

test "after a late start in any table, it recovers by the fifth group" (table: Table) {
  expect_recovery_from_late_starts(table)
}

test "it recovers as quickly in every table that's mostly one figure" {
  table = Table {
    first: [each(0..10); 5],
    point: none,
    changing: each(0..5),
    steps: [8, 3, 8, 6, 5, 8, 2, 1, 6, 2, 1, 2],
    width: each(1, 5),
  }

  expect_recovery_from_slips(table)
  expect_recovery_from_late_starts(table)
}

test "after a slip among long runs of any character, it recovers by the fourth run" {
  run = each_letter().repeat(each(6, 11)) + "\n"
  bits = signal_of(run.repeat(7))
  for size in -19..20 {
    for at in 320..420 by 11 {
      expect received_with_slip(bits, at, size).ends_with("\n{run.repeat(4)}\n")
    }
  }
}

test "one brief fade in a run of one character doesn't move the word boundaries" {
  clean = signal_of(each_letter().repeat(24))
  for at in 560..580 {
    // It leaves a valid word at other boundaries, where the run may be valid too.
    for impostor in Symbol.all {
      expect not received(clean[..at] + bits_of([impostor.word]) + clean[at + 10..]).contains("~")
    }
  }
}

test "where text repeats exactly, conflicts with no slip don't make it guess at a swap" {
  text = each("78110 ", "042.6\n", "000000").repeat(8)
  clean = sender.stagger(symbols_of(text))
  for one in 40..54 {
    // A sure symbol comes between the two conflicts.
    for other in one + 13..110 {
      var words = copy clean
      for slot in [one, other] { words[slot] = Symbol.z.word }
      expect not received(bits_of(words)).contains("~")
    }
  }
}
