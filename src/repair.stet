// Pieces together the bulletins that have no whole copy.

import ./bulletin { Bulletin }
import ./lineup { Lineup }
import ./log { Printout }
import ./piece { Piece }
import ./seal { Seal }
import ./search

// Returns the bulletins that it finds for those seals.
pub fn repair(wanted: [Seal], printouts: [Printout]) -> List<Bulletin> {
  if wanted.is_empty() { return [] }
  pieces = printouts.flat_map(printout => piece.cut(printout))
  var by_seal = Map.of(wanted, seal => (seal, List<Piece>()))
  for one in pieces {
    for seal in one.seals {
      if edit by_seal.get(seal) is some(own) { own.push_unique(one) }
    }
  }

  by_seal.filter_map((seal, own) => piece_together(seal, best_first(own, seal)))
}

// The first row sets the columns out, so it should have both seals and as much text as possible.
fn best_first(pieces: [Piece], seal: Seal) -> List<Piece> {
  pieces.sorted_by(one => {
    (-one.seals.count(borne => borne == seal), -one.cells.count(cell => cell.is_sure()))
  })
}

fn piece_together(seal: Seal, pieces: [Piece]) -> Bulletin? {
  var lineup = Lineup.new(seal)
  for one in pieces {
    if lineup.fit(one.cells) is some(matching) { lineup.add(one.cells, matching.moves) }
  }

  search.find(seal, lineup.text_columns())
}
