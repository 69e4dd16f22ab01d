// What each place in the text could be, and how much the copies object to each choice.

import ./code { Symbol, in_other_shift }
import ./lineup { Column }
import ./piece { Cell }

// A character, or none if the column is no part of the text.
pub type Choice = u8?

pub fn choices(column: Column) -> List<Choice> {
  // No character is offered unless some copy heard its symbol in this column.
  claim every choice in result {
    if choice is some(character) {
      any cell in column { is_heard_as(cell, character) }
    }
  }

  // Two unflagged copies settle the shift, unless another disagrees.
  is_settled = column.count(cell => cell.is_sure()) >= 2
  var found: List<Choice> = [none]
  for cell in column {
    character = cell.character() else continue
    found.push_unique(character)
    if not is_settled { found.push_unique(in_other_shift(character)) }
  }

  found
}

spec fn is_heard_as(cell: Cell, character: u8) -> Bool {
  cell.sound is :heard(heard)
    and (heard == character or any symbol: Symbol {
      (symbol.letter == heard and symbol.figure == character)
        or (symbol.figure == heard and symbol.letter == character)
    })
}

// How a choice accounts for what one copy has.
type Stance = agrees | in_wrong_shift | differs

fn stance(cell: Cell, choice: Choice) -> Stance {
  character = cell.character()
    else return if cell.passes_over() and choice is not none { :differs } else { :agrees }
  if choice == character { return :agrees }
  if choice == in_other_shift(character) { :in_wrong_shift } else { :differs }
}

// The cost of a choice, given the one before it. Damage comes in runs, so a copy's objection counts
// only where it begins.
pub fn cost(before: Column, previous: Choice, column: Column, choice: Choice) -> Int {
  var total = 0
  for row, cell in column {
    total += objection(before[row], stance(before[row], previous), cell, stance(cell, choice))
  }

  // To leave out what no copy says is extra costs something for each character.
  heard = column.count(cell => cell.sound is :heard(_))
  is_dropped = choice is none and heard > 0 and not column.any(cell => cell.passes_over())
  if is_dropped { total + 2 + 8 * (heard - 1) } else { total }
}

// Roughly, how surprising that damage would be.
fn objection(before: Cell, was: Stance, cell: Cell, now: Stance) -> Int {
  is_beside_damage = before.sound is :lost or before.after is :gap or cell.after is :gap
  match now {
    :in_wrong_shift if not cell.is_flagged => 10
    _ if now == was => 0
    :agrees => if was is :in_wrong_shift and is_same_run(before, cell) { 4 } else { 0 }
    :in_wrong_shift => if is_beside_damage { 1 } else if is_same_run(before, cell) { 6 } else { 3 }
    :differs if is_beside_damage => 3
    :differs if cell.sound is :nothing => if cell.after is :firm { 10 } else { 5 }
    :differs => if cell.is_flagged { 5 } else { 10 }
  }
}

// Whether both are flagged, and both letters or both figures. A shift seldom goes wrong, or comes
// right again, between two such characters.
fn is_same_run(before: Cell, cell: Cell) -> Bool {
  (some(first), some(second)) = (before.character(), cell.character()) else return false
  before.is_flagged
    and cell.is_flagged
    and not first.is_space()
    and not second.is_space()
    and first.is_letter() == second.is_letter()
}
