// Tracks the shift, and whether it can be trusted.

must not panic

import ./code { Shift, Symbol }
import ./delay_line { Context, Reading }

// The code has none of these characters, so a mark can't be mistaken for text.
pub const conflict_mark: u8 = '?'
pub const lost_mark: u8 = '_'
pub const gap_mark: u8 = '~'

claim every symbol: Symbol, shift: Shift {
  if symbol.character(shift) is some(character) { character is not '?' | '_' | '~' | '[' | ']' }
}

// What to put on the page.
pub type Stroke =
  | nothing
  | plain(u8)
  | flagged(u8)
  | unseen  // a doubtful symbol that prints nothing, but may have taken a character's place
  | start   // a bulletin begins
  | end     // it ends
  | cut     // the signal is gone

pub type Teleprinter {
  pub readonly shift: Shift = :letters,
  pub readonly is_flagged: Bool = true,
  follows_figure: Bool = false,
  // The last two symbols, with none for a loss or a conflict.
  pub readonly latest: Symbol? = none,
  pub readonly before_latest: Symbol? = none,
}

pub fn Teleprinter.new() -> Teleprinter { Teleprinter {} }

// A number takes in the character after its last figure, which in a position is the N, S, E or W.
pub fn Teleprinter.is_in_number(self) -> Bool { @shift is :figures or @follows_figure }

pub fn Teleprinter.context(self) -> Context {
  if @is_in_number() { return :number }

  // Text never has these two shifts side by side.
  if @before_latest is :figures and @latest is :letters { :calling } else { :words }
}

// Call this when symbols may have gone by unread, since any of them could have been a shift.
pub fn Teleprinter.lose_track(edit self) { @is_flagged = true }

pub fn Teleprinter.strike(edit self, reading: Reading) -> Stroke {
  if reading is not :sure(_) { @lose_track() }
  if reading is :sure(:letters | :figures) { @is_flagged = false }

  @before_latest = @latest
  @latest = none
  symbol = match reading {
    :sure(heard) | :shaky(heard) => heard
    :conflict => return :flagged(conflict_mark)
    :lost => return :flagged(lost_mark)
  }

  @latest = symbol
  if symbol is :letters { @shift = :letters }
  if symbol is :figures { @shift = :figures }
  if symbol.character(@shift) is some(character) {
    @follows_figure = @shift is :figures
    return if @is_flagged { :flagged(character) } else { :plain(character) }
  }

  match reading {
    :sure(:start) => :start
    :sure(:end) => :end
    :sure(_) => :nothing
    else => :unseen
  }
}
