// Pieces together the bulletins that have no whole copy.

import parallel
import ./bulletin { Bulletin }
import ./corridor { Guide }
import ./lineup { Lineup }
import ./log { Printout }
import ./matching { Caution }
import ./piece { Piece }
import ./pool { Pool }
import ./seal { Seal }
import ./search

// Each row makes the next one slower to add. This is enough for nine copies in three pieces each.
const max_rows = 32

const few_pieces = 6

// Any piece can be lined up wrongly and spoil a lineup, so the more rows, the likelier it fails.
// This many are nearly always enough.
const batch_size = 8
const max_batches = 8

// Each wrong text has one chance in 2^32 of matching. With the first, a search's risk is below one
// in a million, and all the batches together risk as much as two such searches.
const max_tries = 4096
const tries_per_batch = 2 * max_tries / max_batches

// With no corridor, the time to line a piece up grows with the square of its size.
const max_unguided = 1000

// Returns the bulletins that it finds for those seals.
pub fn repair(wanted: [Seal], printouts: [Printout]) -> List<Bulletin> {
  claim every bulletin in result { wanted.has(bulletin.seal) }

  if wanted.is_empty() { return [] }
  pool = Pool.new(wanted, printouts)
  parallel.map(wanted, seal => piece_together(seal, pool.pieces_for(seal))).filter_map(one => one)
}

// The pieces come best first.
pub fn piece_together(seal: Seal, pieces: [Piece]) -> Bulletin? {
  claim if result is some(bulletin) { bulletin.seal == seal }

  if pieces.size > batch_size {
    for batch in pieces.first_items(max_batches * batch_size).chunks(batch_size) {
      found = attempt(seal, batch, :unique_stretches, :usual, tries_per_batch)
      if found is not none { return found }
    }
  }

  // It may be that no batch has all of the text.
  found = attempt(seal, pieces.first_items(max_rows), :unique_stretches, :usual)
  if found is not none or not (2 <= pieces.size <= few_pieces) { return found }

  // With only a few pieces, there's time to line them up in other ways.
  is_short = pieces.all(one => one.cells.size <= max_unguided)
  guide: Guide = if is_short { :no_stretch } else { :unique_stretches }
  attempt(seal, pieces, guide, :wary) else attempt(seal, pieces.reversed(), guide, :usual)
}

fn attempt(
  seal: Seal,
  pieces: [Piece],
  guide: Guide,
  caution: Caution,
  tries: Size = max_tries,
) -> Bulletin? {
  claim if result is some(bulletin) { bulletin.seal == seal }

  var lineup = Lineup.new(seal)
  for one in pieces {
    moves = lineup.fit(one.cells, guide, caution) else continue

    // What's beside just one seal may be the text of the bulletin before it or after it.
    is_vouched_for = one.seals.count(borne => borne == seal) > Int(caution is :wary)
    if is_vouched_for or lineup.is_alike(one.cells, moves) { lineup.add(one.cells, moves) }
  }

  search.find(seal, lineup.text_columns(), tries)
}
