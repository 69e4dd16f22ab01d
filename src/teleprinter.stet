// Tracks the shift, and whether it can be trusted.

must not panic

import ./code { Shift, Symbol }
import ./delay_line { Context, Reading }

// The code has none of these characters, so a mark can't be mistaken for text.
pub const conflict_mark: u8 = '?'
pub const lost_mark: u8 = '_'
pub const gap_mark: u8 = '~'

claim every symbol: Symbol, shift: Shift {
  if symbol.character(shift) is some(character) { character is not '?' | '_' | '~' | '[' | ']' }
}

// Only the page prints brackets, and a mark is always flagged.
pub type Flagged = u8 where it != '[' and it != ']'
pub type Plain = Flagged where it != conflict_mark and it != lost_mark and it != gap_mark

// What to put on the page.
pub type Stroke =
  | nothing
  | plain(Plain)
  | flagged(Flagged)
  | unseen  // a doubtful symbol that prints nothing, but may have taken a character's place
  | start   // a bulletin begins
  | end     // it ends
  | cut     // the signal is gone, with no sign-off

// A number takes in the word after its last figure, which in a position is the N, S, E or W, and
// the space that ends that word.
pub type Place = outside_number | after_figure | in_suffix

pub type Teleprinter {
  pub readonly shift: Shift = :letters,
  pub readonly is_flagged: Bool = true,
  pub readonly place: Place = :outside_number,
  // The last two symbols, with none for a loss or a conflict.
  pub readonly latest: Symbol? = none,
  pub readonly before_latest: Symbol? = none,
}

pub fn Teleprinter.new() -> Teleprinter { Teleprinter {} }

pub fn Teleprinter.context(self) -> Context {
  Context {
    is_in_number: @shift is :figures or @place is not :outside_number,
    // Text never has these two shifts side by side.
    follows_calling: @before_latest is :figures and @latest is :letters,
  }
}

table place_after(printed: Symbol, shift: Shift, place: Place) -> Place {
  _         | :figures | _               => :after_figure
  :new_line | _        | _               => :outside_number
  :space    | _        | :after_figure   => :after_figure
  :space    | _        | _               => :outside_number
  _         | _        | :outside_number => :outside_number
  _         | _        | _               => :in_suffix
}

// Call this when symbols may have gone by unread, since any of them could have been a shift.
pub fn Teleprinter.lose_track(edit self) { @is_flagged = true }

pub fn Teleprinter.strike(edit self, reading: Reading) -> Stroke {
  if reading is not :sure(_) { @lose_track() }
  if reading is :sure(:letters | :figures) { @is_flagged = false }

  @before_latest = @latest
  @latest = none
  symbol = match reading {
    :sure(heard) | :shaky(heard) => heard
    :conflict => return :flagged(conflict_mark)
    :lost => return :flagged(lost_mark)
  }

  @latest = symbol
  if symbol is :letters { @shift = :letters }
  if symbol is :figures { @shift = :figures }
  if symbol.character(@shift) is some(character) {
    @place = place_after(symbol, @shift, @place)
    return if @is_flagged { :flagged(character) } else { :plain(character) }
  }

  match reading {
    :sure(:start) => :start
    :sure(:end) => :end
    :sure(_) => :nothing
    else => :unseen
  }
}
