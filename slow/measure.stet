// Repeats the measurements in README.md, and fails if its tables are out of date. Each
// bulletin with an unmarked error in a position goes to standard error.

import io
import random
import /src/combiner
import /src/link { Conditions, Link }
import /src/log
import /src/loopback { carried, received, signal_of }

const readme: Str = embed "../README.md"

const characters_to_send = 9_500_000

const series_to_send = 10

const usual = Conditions { fade_every: 1000, fade_length: 30, flip_every: 1000, slip_every: 5000 }

const links: List<(Text, Conditions)> = [
  ("the default", usual),
  ("`--fade-length 150`", Conditions { ..usual, fade_length: 150 }),
  ("`--fade-every 300 --fade-length 8`", Conditions { ..usual, fade_every: 300, fade_length: 8 }),
  ("`--flip-every 30 --slip-every 0`", Conditions { ..usual, flip_every: 30, slip_every: 0 }),
]

// Returns a position in one of four styles.
fn position(edit rng: random.Rng) -> Text {
  latitude = "{rng.between(60, 89)}-{rng.below(60).zero_pad(2)}.{rng.below(10)}"
  longitude = "{rng.below(180).zero_pad(3)}-{rng.below(60).zero_pad(2)}.{rng.below(10)}"
  match rng.below(4) {
    0 => "{latitude}N {longitude}E"
    1 => "{latitude} N {longitude} W"
    2 => "N{latitude} W{longitude}"
    else => "N {latitude} E {longitude}"
  }
}

// Only the positions have capitals, which is how an error is traced to one.
fn bulletin(edit rng: random.Rng) -> Text {
  lines: List<Text> = [
    "ice route bulletin {rng.below(1000)} for polar tern",
    "proceed to {position(edit rng)}, then steer {rng.below(360).zero_pad(3)}",
    "lead open from {position(edit rng)} to {position(edit rng)}",
    "avoid pressure ridge near {position(edit rng)}",
  ]

  lines.join("\n")
}

// The pieces of text that are outside brackets.
fn believed(printed: Str) -> List<Str> {
  printed.split('[').map(part => (part.cut(']').1 else part).trim_chars("\n"))
}

// Returns where in `sent` a reader is first misled, taking each pair of brackets for any text.
fn first_error(printed: Str, sent: Str) -> Int? {
  if printed.is_empty() { return none }  // The bulletin was missed altogether.

  // With its ends marked, the first and last pieces can only match there.
  whole = "^{sent}$"
  page = "^{printed.trim_chars("\n")}$"
  var at = 0
  for piece in believed(page) {
    rest = whole[at..]
    var size = piece.size
    while not rest.contains(piece[..size]) { size -= 1 }
    at += (rest.find_bytes(piece[..size]) else panic("it was just found")) + size
    if size < piece.size { return at - 1 }
  }

  none
}

test first_error {
  "7[_]-15[]N\n\n", "78-15N" => none
  "[~]15N\n\n", "78-15N"     => none
  "7[_]-15S\n\n", "78-15N"   => 5
  "8-15N\n\n", "78-15N"      => 0
  "78-15\n\n", "78-15N"      => 5
}

// Any number counts, and so does the space on each side of it.
fn is_in_position(text: Str, at: Int) -> Bool {
  near = text[max(at - 1, 0)..min(at + 2, text.size)].bytes
  near.any(character => character is '0'..='9' | 'A'..='Z')
}

data Tally {
  sent: Int = 0,
  unflagged: Int = 0,
  misleading: Int = 0,
  in_positions: Int = 0,
  bits: Int = 0,
  decoding: Duration = 0s,
}

fn measure(conditions: Conditions) -> Tally {
  var rng = random.new(1), link = Link.new(conditions, 2), tally = Tally {}
  while tally.sent < characters_to_send {
    text = bulletin(edit rng)
    heard = carried(signal_of(text), edit link)
    began = Clock.monotonic()
    printed = received(heard)
    tally.decoding += Clock.monotonic() - began
    tally.bits += heard.size
    tally.sent += text.size
    tally.unflagged += believed(printed).sum(piece => piece.size)
    at = first_error(printed, text.upper_ascii()) else continue
    tally.misleading += 1
    if is_in_position(text, at) {
      tally.in_positions += 1
      io.print_error("{text.upper_ascii()}\nwas printed as\n{printed}")
    }
  }

  tally
}

// Sends series of 999 sealed bulletins, of five lines each, and returns the share that's confirmed.
fn percent_confirmed(conditions: Conditions, repeats: Size) -> Text {
  var rng = random.new(1), link = Link.new(conditions, 2), confirmed = 0
  for _ in 0..series_to_send {
    var texts = List<Text>(), entries = Set<Text>()
    for number in 1..=999 {
      text =
        "{bulletin(edit rng)}\nhold at {position(edit rng)} until {rng.below(24).zero_pad(2)}00 utc"
      entries.add("confirmed {number.zero_pad(3)}\n{text.upper_ascii()}")
      texts.push(text)
    }

    heard = carried(signal_of(texts.join("\n\n"), 1).repeat(repeats), edit link)
    printouts = log.read(received(heard))
    printed = combiner.combine(printouts).printed().utf8_lossy()
    for entry in printed.split_text("\n\n") {
      if not entry.starts_with("confirmed") { continue }
      if not entries.has(entry) { panic("a bulletin was confirmed that was never sent") }
      confirmed += 1
    }
  }

  "{(100.0 * F64(confirmed) / F64(999 * series_to_send)).to_fixed(1)}%"
}

fn main() -> u8 {
  var is_up_to_date = true, bits = 0, decoding = 0s
  for (name, conditions) in links {
    tally = measure(conditions)
    percent = 100 * tally.unflagged / tally.sent
    row = "| {name} | {percent}% | {tally.misleading} | {tally.in_positions} |"
    Console.print(row)
    if not readme.lines().has(row) { is_up_to_date = false }
    bits += tally.bits
    decoding += tally.decoding
  }

  for (name, conditions) in links {
    shares = [1, 2, 3, 9].map(repeats => percent_confirmed(conditions, repeats))
    row = "| {name} | {shares.join(" | ")} |"
    Console.print(row)
    if not readme.lines().has(row) { is_up_to_date = false }
  }

  Console.print("Decoded {bits / decoding.micros()} million bits a second.")
  if is_up_to_date { return 0 }
  Log.line("README.md's tables don't have those rows")
  1
}
