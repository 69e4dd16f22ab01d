// Copies of one bulletin, set one above another so that each column is one place in the text.

import ./corridor { Guide, corridor }
import ./matching { Caution, Move, Target, symbol_bit }
import ./piece { Cell }
import ./seal { Seal }

// How many pairs of a cell and a column may be compared, beyond a narrow corridor. It's enough for
// two texts of 5,000 characters with nothing in common, and takes about 100 MB.
const max_detour = 1 << 25

// A cell for each row.
pub type Column = List<Cell>

// The first row is a frame: the two seals, with a gap between them for the text. Damaged seals line
// up with it too, which shows where the text begins and ends.
pub type Lineup { columns: List<Column> }

pub fn Lineup.new(seal: Seal) -> Lineup {
  line = seal.printed.map(character => Cell { sound: :heard(character) })
  frame = line + [Cell { sound: :heard('\n'), after: :gap }] + line
  Lineup { columns: frame.map(cell => [cell]) }
}

// Returns none if the copy and the columns are both very long, and have too little in common.
pub fn Lineup.fit(self, cells: [Cell], guide: Guide, caution: Caution) -> List<Move>? {
  ours = cells.map(cell => symbol_bit(cell))
  theirs = @columns.map(column => usual_symbol(column))

  // If the corridor is too wide, more phrases may narrow it.
  for next in Guide.all[Int(guide)..] {
    spans = corridor(ours, theirs, next)
    if spans.sum(span => span.to - span.from) <= max_detour + 64 * cells.size {
      return matching.cheapest(cells, @columns.map(column => target_of(column)), spans, caution)
    }
  }

  none
}

// Returns 0 for a column that's in a seal, or that's most likely no part of the text.
fn usual_symbol(column: Column) -> u32 {
  is_usual = is_text(column)
    and column.count(cell => cell.sound is :heard(_)) >= column.count(cell => cell.passes_over())
  if not is_usual { return 0 }
  heard = column.max_by(cell => (cell.is_sure(), cell.sound is :heard(_)))
  symbol_bit(heard else panic("there's always the frame"))
}

fn target_of(column: Column) -> Target {
  var symbols: u32 = 0
  for cell in column { symbols |= symbol_bit(cell) }
  Target {
    symbols,
    is_sure: column.any(cell => cell.is_sure()),
    ends_in_gap: column.all(cell => cell.after is :gap),
  }
}

// Whether a copy that's lined up so looks like the same text. Another bulletin has the same stock
// phrases, but far more unflagged differences than a link leaves.
pub fn Lineup.is_alike(self, cells: [Cell], moves: [Move]) -> Bool {
  var done = 0, column = 0, agreed = 0, disputed = 0
  for move in moves {
    if move is :pair and cells[done].sound is :heard(_) {
      target = target_of(@columns[column])
      if target.symbols & symbol_bit(cells[done]) != 0 {
        agreed += 1
      } else if target.is_sure and cells[done].is_sure() and is_text(@columns[column]) {
        disputed += 1
      }
    }

    if move is not :skip { done += 1 }
    if move is not :insert { column += 1 }
  }

  agreed >= 6 + 12 * disputed
}

// Adds a row, by the moves that `fit` found for it. What's outside the frame is left out.
pub fn Lineup.add(edit self, cells: [Cell], moves: [Move]) {
  var earlier = replace(edit @columns, []).reversed(), done = 0
  var latest = Cell { sound: :nothing, after: :gap }
  for move in moves {
    if move is :skip {
      latest = latest.filler()
    } else {
      latest = cells[done]
      done += 1
    }

    var column = if move is :insert {
      if earlier.is_empty() { break }
      before = @columns.last() else continue
      before[..before.size - 1].map(cell => cell.filler())
    } else {
      earlier.pop() else panic("there's a move for each column")
    }

    column.push(latest)
    @columns.push(column)
  }
}

// The columns between the seals, without the frame.
pub fn Lineup.text_columns(self) -> List<Column> {
  @columns.filter(column => is_text(column)).map(column => copy column[1..])
}

fn is_text(column: Column) -> Bool { column[0].sound is :nothing and column[0].after is :gap }
