// Tries the texts that some columns could spell, likeliest first, until one matches the seal.

import ./ballot { Choice }
import ./bulletin { Bulletin }
import ./lineup { Column }
import ./piece { Cell }
import ./seal { Seal }

// How much costlier the texts of each round may be than those of the round before.
const round_width = 4

// A way on from one choice to a choice in the next column. `extra` is what it adds to the cost of
// the best text that could still be reached.
data Turn { choice: Size, extra: Int }

// The turns are in order, so the first one's extra is 0.
data Node { choice: Choice, turns: List<Turn> }

// Returns the nodes of each column, after a first layer that has a single node to start from.
fn layers_of(columns: [Column]) -> List<List<Node>> {
  rows = columns.first()?.size else 0
  all = [List.filled(rows, Cell { sound: :nothing })] + columns
  var layers = List<List<Node>>(), to_end = List<Int>()
  for at, column in reverse all {
    choices: List<Choice> = if at == 0 { [none] } else { ballot.choices(column) }
    var layer = List<Node>(), from_here = List<Int>()
    for choice in choices {
      totals = List.filled_by(to_end.size, next => {
        to_end[next]
          + ballot.cost(column, choice, all[at + 1], layers[layers.size - 1][next].choice)
      })

      least = totals.min() else 0
      turns =
        List.filled_by(totals.size, next => Turn { choice: next, extra: totals[next] - least })
      layer.push(Node { choice, turns: turns.sorted_by(turn => turn.extra) })
      from_here.push(least)
    }

    layers.push(layer)
    to_end = from_here
  }

  layers.reversed()
}

// A turn that's still to be tried, after the first `size` characters of the text.
data Fork { layer: Size, choice: Size, size: Size, extra: Int }

pub fn find(seal: Seal, columns: [Column], max_tries: Size) -> Bulletin? {
  claim if result is some(bulletin) { bulletin.seal == seal }

  layers = layers_of(columns)
  var text = List<u8>(), forks = List<Fork>(), allowance = -1, next_allowance: Int? = 0
  for _ in 0..max_tries {
    if forks.is_empty() {  // Begin again, and let costlier texts in.
      allowance = max(try next_allowance.take(), allowance + round_width)
      forks.push(Fork { layer: 0, choice: 0, size: 0, extra: 0 })
    }

    fork = forks.pop() else panic("one was just pushed")
    text.truncate(fork.size)
    var choice = fork.choice
    for layer in fork.layer..layers.size {
      node = layers[layer][choice]
      if node.choice is some(character) { text.push(character) }
      best = node.turns.first() else break
      choice = best.choice
      for turn in node.turns[1..] {
        extra = fork.extra + turn.extra
        if extra > allowance {
          next_allowance = min(next_allowance else extra, extra)
          break
        }

        forks.push(Fork { layer: layer + 1, choice: turn.choice, size: text.size, extra })
      }
    }

    if Bulletin.confirm(seal, text) is some(bulletin) { return bulletin }
  }

  none
}
