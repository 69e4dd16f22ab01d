// Finds the cheapest way to line one more copy up with the columns of the others. It compares
// symbols, so the shift doesn't matter.

import ./code { symbol_of }
import ./corridor { Span }
import ./piece { Cell, Join }

// What the copies so far have in one column.
pub data Target {
  symbols: u32,       // a bit for each symbol that was heard there
  is_sure: Bool,      // whether any of them was unflagged
  ends_in_gap: Bool,  // whether every copy has a gap after it
}

pub type Move =
  | pair    // the next cell goes in the next column
  | skip    // the copy has nothing for the next column
  | insert  // the next cell needs a new column

// A match earns a reward only in a run, which costs something to begin. So a few characters that
// agree by chance, as they may where two gaps meet, aren't taken for the same ones.
const match_reward = 4
const lost_reward = 1

// Being wary keeps more characters apart. The search can still drop one of a pair that was really
// the same, whereas it can't part two that share a column.
pub table Caution | run_cost: Int | mismatch_cost: Int {
  usual           | 10            | 3
  wary            | 24            | 5
}

const unreachable = 1 << 60

pub fn symbol_bit(cell: Cell) -> u32 {
  character = cell.character() else return 0
  u32(1) << Int(symbol_of(character) else panic("a log has only the code's characters"))
}

// How the cheapest matchings of some cells and some columns end.
data Step { move: Move, is_in_run: Bool, continues_run: Bool }

data Costs { best: Int = unreachable, in_run: Int = unreachable }

// It looks only within the spans, of which there's one for each count of cells.
pub fn cheapest(cells: [Cell], targets: [Target], spans: [Span], caution: Caution) -> List<Move> {
  (run_cost, mismatch_cost) = (caution.run_cost, caution.mismatch_cost)
  var steps = List<List<Step>>()
  var above = List.filled(targets.size + 1, Costs {}), row = copy above
  for done, span in spans {
    var row_steps = List<Step>()
    row_steps.reserve(span.to - span.from + 1)
    if span.from > 0 { row[span.from - 1] = Costs {} }  // It's left over from an earlier row.
    cell = cells.get(done - 1) else Cell { sound: :nothing, after: :gap }
    bit = symbol_bit(cell)
    follows_gap = (cells.get(done - 2)?.after else Join.gap) is :gap
    skip_cost = if cell.after is :gap { 0 } else { 2 }
    for column in span.from..=span.to {
      var costs = Costs {}, step = Step { move: :insert, is_in_run: false, continues_run: false }
      if done == 0 and column == 0 { costs.best = 0 }
      if done > 0 {
        costs.best = above[column].best + insert_cost(targets, column)
      }

      if column > 0 and row[column - 1].best + skip_cost < costs.best {
        costs.best = row[column - 1].best + skip_cost
        step.move = :skip
      }

      if done > 0 and column > 0 {
        (target, before) = (targets[column - 1], above[column - 1])
        is_lost = bit == 0 or target.symbols == 0
        agrees = is_lost or target.symbols & bit != 0
        paired = before.best
          + if agrees or cell.is_flagged or not target.is_sure { 1 } else { mismatch_cost }
        if paired < costs.best {
          costs.best = paired
          step.move = :pair
        }

        if agrees {
          // A gap on just one side ends a run, since something is most likely missing there. In
          // a tie the new run begins late, so that the seal's line end stays with the seal.
          step.continues_run = before.in_run < before.best + run_cost
            and column > 1
            and follows_gap == targets[column - 2].ends_in_gap
          start = if step.continues_run { before.in_run } else { before.best + run_cost }
          costs.in_run = start - if is_lost { lost_reward } else { match_reward }
          if costs.in_run <= costs.best {
            costs.best = costs.in_run
            step.is_in_run = true
          }
        }
      }

      row[column] = costs
      row_steps.push(step)
    }

    steps.push(row_steps)
    swap(edit above, edit row)
  }

  trace_back(steps, spans, targets.size)
}

// What comes before the first column or after the last belongs to no bulletin, or to another.
fn insert_cost(targets: [Target], column: Size) -> Int {
  if column == 0 or column == targets.size { return 1 }
  if targets[column - 1].ends_in_gap { 0 } else { 2 }
}

fn trace_back(steps: [List<Step>], spans: [Span], columns: Size) -> List<Move> {
  var moves = List<Move>(), done = steps.size - 1, column: Int = columns, is_in_run = false
  while done > 0 or column > 0 {
    step = steps[done][column - spans[done].from]
    is_in_run = is_in_run or step.is_in_run
    move = if is_in_run { Move.pair } else { step.move }
    is_in_run = is_in_run and step.continues_run
    moves.push(move)
    if move is not :skip { done -= 1 }
    if move is not :insert { column -= 1 }
  }

  moves.reversed()
}
