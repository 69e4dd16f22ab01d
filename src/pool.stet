// Sorts a log's pieces by the bulletins that they may be copies of.

import ./log { Printout }
import ./piece { Piece }
import ./seal { Seal }
import ./strays { Clues }

// On a very bad link, most of the pieces that look like a bulletin's copies do so by chance.
const max_strays = 8

pub type Pool {
  pieces: List<Piece>,
  own: Map<Seal, List<Size>>,     // the indexes of the pieces that bear each seal
  strays: Map<Seal, List<Size>>,  // and of those that only look like its copies
}

pub fn Pool.new(wanted: [Seal], printouts: [Printout]) -> Pool {
  pieces = Set.of(printouts.flat_map(printout => piece.cut(printout))).keys()
  var own = Map.of(wanted, seal => (seal, List<Size>()))
  for index, one in pieces {
    for seal in Set.of(one.seals) { own.get_or_insert(seal, []).push(index) }
  }

  strays = find_strays(pieces, Clues.new(pieces, own))
  Pool { pieces, own, strays }
}

pub fn Pool.pieces_for(self, seal: Seal) -> List<Piece> {
  indexes = (@own.get(seal) else []) + (@strays.get(seal) else [])
  best_first(indexes.map(index => @pieces[index]), seal)
}

// Returns the indexes of the pieces that look most like each seal's copies, though they lack it.
fn find_strays(pieces: [Piece], clues: Clues) -> Map<Seal, List<Size>> {
  var offers = List<(Int, Seal, Size)>(), strays = Map<Seal, List<Size>>()
  for index, one in pieces {
    for (seal, score) in clues.likely_seals(one) { offers.push((score, seal, index)) }
  }

  for (_, seal, index) in offers.sorted_by(offer => -offer.0) {
    edit taken = strays.get_or_insert(seal, [])
    if taken.size < max_strays { taken.push(index) }
  }

  strays
}

// The first row sets the columns out, so it should have both seals and as much text as possible.
fn best_first(pieces: [Piece], seal: Seal) -> List<Piece> {
  pieces.sorted_by(one => {
    (-one.seals.count(borne => borne == seal), -one.cells.count(cell => cell.is_sure()))
  })
}
