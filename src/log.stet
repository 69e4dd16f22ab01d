// Reads what `receive` printed, perhaps as a terminal saved it. A printout is one copy of a
// bulletin, or whatever else stands between two empty lines.

import ./code { symbol_of }
import ./seal { Seal, seal_size }
import ./teleprinter { conflict_mark, gap_mark, lost_mark }

pub data NeverPrinted { position: Int }

NeverPrinted is Shown {
  fn text(self) -> Text { "byte {@position} of the log isn't one that receive prints" }
}

// Where a character stands among the brackets. One that follows a bracket is outside them, but a
// doubtful symbol may have come just before it.
pub type Flag = plain | follows_bracket | flagged

// A seal, and where it begins in a printout's text.
pub data Sighting { seal: Seal, at: Size, is_unflagged: Bool }

pub type Printout {
  pub readonly printed: List<u8>,  // exactly as it came, with its last line end
  pub readonly text: List<u8>,     // that, without the brackets
  pub readonly flags: List<Flag>,  // one for each character of the text
  pub readonly sightings: List<Sighting>,
}
  claim @text == @printed.filter(byte => byte is not '[' | ']')
  claim every sighting in @sightings {
    sighting.at + seal_size <= @text.size
      and @text[sighting.at..sighting.at + seal_size] == sighting.seal.printed
  }

pub fn is_mark(byte: u8) -> Bool {
  byte == '[' or byte == ']' or byte == conflict_mark or byte == lost_mark or byte == gap_mark
}

pub fn read(log: [u8]) -> List<Printout> { printouts_of(with_plain_line_ends(log)) }

// Drops the carriage return of each line end, and refuses any other byte that `receive` never
// prints.
fn with_plain_line_ends(log: [u8]) -> List<u8> {
  var plain = List<u8>()
  for at, byte in log {
    if byte == '\r' and log.get(at + 1) == '\n' { continue }
    if symbol_of(byte) is none and not is_mark(byte) { fail NeverPrinted { position: at + 1 } }
    plain.push(byte)
  }

  plain
}

fn printouts_of(log: [u8]) -> List<Printout> {
  var printouts = List<Printout>(), printed = List<u8>()
  for line in log.split('\n') {
    if not line.is_empty() {
      printed.extend(line)
      printed.push('\n')
    } else if not printed.is_empty() {
      printouts.push(Printout.new(replace(edit printed, [])))
    }
  }

  if not printed.is_empty() { printouts.push(Printout.new(printed)) }
  printouts
}

fn Printout.new(take printed: List<u8>) -> Printout {
  text = printed.filter(byte => byte is not '[' | ']')
  flags = flags_of(printed)
  var sightings = List<Sighting>()
  for at in 0..text.size {
    seal = Seal.at(text, at) else continue
    sightings.push(Sighting { seal, at, is_unflagged: not flags[at..at + seal_size].has(:flagged) })
  }

  Printout { printed, text, flags, sightings }
}

fn flags_of(printed: [u8]) -> List<Flag> {
  var flags = List<Flag>(), flag = Flag.plain
  for byte in printed {
    match byte {
      '[' => flag = :flagged
      ']' => flag = :follows_bracket
      else => {
        flags.push(flag)
        if flag is :follows_bracket or byte == '\n' { flag = :plain }
      }
    }
  }

  flags
}

pub fn Printout.has_only_marks(self) -> Bool {
  @printed.all(byte => is_mark(byte) or byte is ' ' | '\n')
}
