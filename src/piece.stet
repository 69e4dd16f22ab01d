// Cuts printouts at their seals, since a fade can join two bulletins, and turns the marks into
// what they say about each character.

import ./log { Flag, Printout, Sighting }
import ./seal { Seal, seal_size }
import ./teleprinter { conflict_mark, gap_mark, lost_mark }

// What a copy has at one place. A lost symbol was a character or a shift.
pub type Sound = heard(u8) | lost | nothing

// How sure a copy is that nothing is missing between two places. At a gap, any amount may be.
pub type Join = firm | doubtful | gap

pub data Cell { sound: Sound, is_flagged: Bool = false, after: Join = :firm }

pub fn Cell.character(self) -> u8? {
  if @sound is :heard(character) { character } else { none }
}

pub fn Cell.is_sure(self) -> Bool { @sound is :heard(_) and not @is_flagged }

// Whether the copy says that there's no such place.
pub fn Cell.passes_over(self) -> Bool { @sound is :nothing and @after is not :gap }

// What a copy has at a place that falls between this cell and its next.
pub fn Cell.filler(self) -> Cell { Cell { sound: :nothing, after: @after } }

// A part of a printout, which takes in the seal at each end if it has one.
pub data Piece { cells: List<Cell>, seals: List<Seal> }

pub fn cut(printout: Printout) -> List<Piece> {
  // After a cut, the page ends the line, though no line end was heard.
  size = printout.text.size - Int(printout.text.ends_with([gap_mark, '\n']))
  var pieces = List<Piece>()
  for index in 0..=printout.sightings.size {
    opening: read Sighting? = printout.sightings.get(index - 1)
    closing: read Sighting? = printout.sightings.get(index)
    from = opening?.at else 0
    to = closing.map(sighting => sighting.at + seal_size) else size
    seals = [opening, closing].filter_map(sighting => sighting?.seal)
    cells = cells_of(printout.text[from..to], printout.flags[from..to])

    // Most have nothing but a seal's own line.
    in_seals = seals.size * seal_size + Int(opening is not none)
    if cells.count(cell => cell.sound is :heard(_)) > in_seals {
      pieces.push(Piece { cells, seals })
    }
  }

  pieces
}

fn cells_of(text: [u8], flags: [Flag]) -> List<Cell> {
  var cells = List<Cell>()
  for at, character in text {
    if character == gap_mark {
      // The losses that lead up to a gap say nothing more about its size.
      while cells.last()?.sound is some(:lost) { _ = cells.pop() }
      if not cells.is_empty() { cells[cells.size - 1].after = :gap }
      continue
    }

    is_lost = character == lost_mark or character == conflict_mark
    after: Join = if at + 1 == text.size {
      :gap
    } else if is_lost or flags[at + 1] is not :plain {
      :doubtful
    } else {
      :firm
    }

    // A flagged line end is printed after the closing bracket.
    is_flagged = flags[at] is :flagged or (flags[at] is :follows_bracket and character == '\n')
    cells.push(Cell { sound: if is_lost { :lost } else { :heard(character) }, is_flagged, after })
  }

  cells
}
