// Reads what `receive` printed, perhaps as a terminal saved it. A printout is one copy of a
// bulletin, or whatever else stands between two empty lines.

import ./code { symbol_of }
import ./seal { Seal, seal_size }
import ./teleprinter { conflict_mark, gap_mark, lost_mark }

pub data NeverPrinted { position: Int }

NeverPrinted is Shown {
  fn text(self) -> Text { "byte {@position} of the log isn't one that receive prints" }
}

// Where a character stands among the brackets. One that follows a bracket is outside them, but a
// doubtful symbol may have come just before it.
pub type Flag = plain | follows_bracket | flagged

// A seal, where it begins in a printout's text, and the index of its line.
pub data Sighting { seal: Seal, at: Size, line: Size, is_unflagged: Bool }

pub type Printout {
  pub readonly printed: List<u8>,    // as it came, but with no padding, and with plain line ends
  pub readonly text: List<u8>,       // that, without the brackets
  pub readonly flags: List<Flag>,    // one for each character of the text
  pub readonly padding: List<Size>,  // how many spaces each line ended with
  pub readonly sightings: List<Sighting>,
}
  claim @text == @printed.filter(byte => byte is not '[' | ']')
  claim every sighting in @sightings {
    sighting.at + seal_size <= @text.size
      and @text[sighting.at..sighting.at + seal_size] == sighting.seal.printed
  }

pub fn is_mark(byte: u8) -> Bool {
  byte == '[' or byte == ']' or byte == conflict_mark or byte == lost_mark or byte == gap_mark
}

pub fn read(log: [u8]) -> List<Printout> { printouts_of(with_plain_line_ends(log)) }

// `saved` is `plain` with a carriage return before some of its line feeds, or all of them.
pub proof fn line_ends_make_no_difference(saved: [u8], plain: [u8]) {
  require plain == saved.filter(byte => byte != '\r')
  require every at in 0..saved.size {
    if saved[at] == '\r' { saved.get(at + 1) == '\n' }
  }

  // Either both are refused, or both give the same printouts.
  claim (some(with_plain_line_ends(saved)) catch _ { none })
    == (some(with_plain_line_ends(plain)) catch _ { none })
  claim if read(saved) returns printouts {
    if read(plain) returns others { printouts == others }
  }

  prove plain.filter(byte => byte != '\r') == plain
}

spec fn is_refused(log: [u8], at: Int) -> Bool {
  byte = log.get(at) else return false
  match byte {
    '\t' => true
    '\r' => log.get(at + 1) != '\n'
    else => symbol_of(byte) is none and not is_mark(byte)
  }
}

// Drops the carriage return of each line end, and refuses any other byte that `receive` never
// prints.
fn with_plain_line_ends(log: [u8]) -> List<u8> {
  claim if succeeds { result == log.filter(byte => byte != '\r') }
  claim succeeds == every at in 0..log.size { not is_refused(log, at) }
  claim if fails NeverPrinted { position } { is_refused(log, position - 1) }

  var plain = List<u8>()
  for at, byte in log {
    if byte == '\r' and log.get(at + 1) == '\n' { continue }
    if symbol_of(byte) is none and not is_mark(byte) { fail NeverPrinted { position: at + 1 } }
    plain.push(byte)
  }

  plain
}

fn printouts_of(log: [u8]) -> List<Printout> {
  var printouts = List<Printout>(), printed = List<u8>(), padding = List<Size>()
  for padded in log.split('\n') {
    line = without_padding(padded)
    if not line.is_empty() {
      printed.extend(line)
      printed.push('\n')
      padding.push(padded.size - line.size)
    } else if not printed.is_empty() {
      printouts.push(Printout.new(replace(edit printed, []), replace(edit padding, [])))
    }
  }

  if not printed.is_empty() { printouts.push(Printout.new(printed, padding)) }
  printouts
}

fn without_padding(line: [u8]) -> [u8] {
  // Only spaces are taken, with nothing else after them, and none is left at the end.
  claim line.starts_with(result)
  claim every at in result.size..line.size { line[at] == ' ' }
  claim result.last() != ' '

  line.trim_end_chars(" ")
}

pub fn Printout.new(take printed: List<u8>, take padding: List<Size>) -> Printout {
  text = printed.filter(byte => byte is not '[' | ']')
  flags = flags_of(printed)
  var sightings = List<Sighting>(), line: Size = 0
  for at, character in text {
    if character == '\n' { line += 1 }
    seal = Seal.at(text, at) else continue
    is_unflagged = not flags[at..at + seal_size].has(:flagged)
    sightings.push(Sighting { seal, at, line, is_unflagged })
  }

  Printout { printed, text, flags, padding, sightings }
}

// A `]` that closes nothing is read as `[]`. Like any bracket, it's no part of the text, so the
// copy can still confirm a bulletin.
fn flags_of(printed: [u8]) -> List<Flag> {
  var flags = List<Flag>(), flag = Flag.plain
  for byte in printed {
    match byte {
      '[' => flag = :flagged
      ']' => flag = :follows_bracket
      else => {
        flags.push(flag)
        if flag is :follows_bracket or byte == '\n' { flag = :plain }
      }
    }
  }

  flags
}

// Returns the text from the line after a sighting up to the next one, if that's of the same seal.
pub fn Printout.sealed_text(self, index: Size) -> [u8]? {
  require index < @sightings.size

  opening = @sightings[index]
  closing = try @sightings.get(index + 1)
  if closing.seal != opening.seal { return none }
  @text[opening.at + seal_size..closing.at].strip_prefix("\n")
}

// The stretches are what's left when it's cut at each bracketed part and each line end, less the
// spaces at the cuts. Unlike `flags_of`, this keeps a `]` that closes nothing. No bulletin has such
// a stretch, so the crew is shown the copy.
pub fn Printout.unflagged_stretches(self) -> List<[u8]> {
  var stretches = List<[u8]>()
  for line in @printed.split('\n') {
    for index, part in line.split('[').list() {
      outside = if index == 0 { part } else { part.cut(']').1 else continue }
      stretch = outside.trim()
      if not stretch.is_empty() { stretches.push(stretch) }
    }
  }

  stretches
}

pub fn Printout.has_only_marks(self) -> Bool {
  @printed.all(byte => is_mark(byte) or byte is ' ' | '\n')
}
