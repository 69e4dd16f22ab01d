// Pieces together the bulletins that have no whole copy.

import parallel
import ./bulletin { Bulletin }
import ./corridor { Guide }
import ./lineup { Lineup }
import ./log { Printout }
import ./matching { Caution }
import ./piece { Piece }
import ./pool { Pool }
import ./seal { Seal }
import ./search

// Each row makes the next one slower to add. This is enough for nine copies in three pieces each.
const max_rows = 32

// Any piece can be lined up wrongly and spoil a lineup, so the more rows, the likelier it fails.
// This many are nearly always enough.
const batch_size = 8
const max_batches = 8

// Up to this many pieces, which is three copies in two pieces each, are also lined up in two other
// ways. The limit is for speed. On a bad link, 8 would confirm up to four more bulletins in a
// hundred, and take about a quarter longer.
const few_pieces = 6

// Each wrong text has one chance in 2^32 of matching, so an attempt that tries this many is fooled
// less than once in a million. All the batches share the tries of two such attempts.
const max_tries = 4096
const tries_per_batch = 2 * max_tries / max_batches

// With no corridor, the time to line a piece up grows with the square of its size.
const max_unguided = 1000

// One way to line up the pieces in `from..to`, and how many of the texts that they spell to try.
data Attempt {
  from: Size = 0,
  to: Size,
  is_reversed: Bool = false,
  guide: Guide = :unique_phrases,
  caution: Caution = :usual,
  tries: Size = max_tries,
}

// Returns the bulletins that it finds for those seals.
pub fn repair(wanted: [Seal], printouts: [Printout]) -> List<Bulletin> {
  claim every bulletin in result { wanted.has(bulletin.seal) }

  if wanted.is_empty() { return [] }
  pool = Pool.new(wanted, printouts)
  parallel.map(wanted, seal => piece_together(seal, pool.pieces_for(seal))).filter_map(one => one)
}

// The pieces come best first.
pub fn piece_together(seal: Seal, pieces: [Piece]) -> Bulletin? {
  claim if result is some(bulletin) { bulletin.seal == seal }

  is_short = pieces.all(one => one.cells.size <= max_unguided)
  for attempt in plan(pieces.size, is_short) {
    if attempt.run(seal, pieces) is some(bulletin) { return bulletin }
  }

  none
}

// Returns the attempts to make on that many pieces, in order.
fn plan(count: Size, is_short: Bool) -> List<Attempt> {
  // The risk of a wrong confirmation that README.md gives rests on this budget. It has room for the
  // batches or for the two other lineups, but not for both.
  claim result.sum(attempt => attempt.tries) <= 12_288

  together = Attempt { to: min(count, max_rows) }

  // It may be that no batch has all of the text.
  if count > batch_size { return batches(count) + [together] }
  if not (2 <= count <= few_pieces) { return [together] }

  other = if is_short { Attempt { ..together, guide: :no_phrase } } else { together }
  [together, Attempt { ..other, caution: :wary }, Attempt { ..other, is_reversed: true }]
}

fn batches(count: Size) -> List<Attempt> {
  List.filled_by(min(count.ceil_div(batch_size), max_batches), index => {
    from = index * batch_size
    Attempt { from, to: min(from + batch_size, count), tries: tries_per_batch }
  })
}

fn Attempt.run(self, seal: Seal, pieces: [Piece]) -> Bulletin? {
  claim if result is some(bulletin) { bulletin.seal == seal }

  var lineup = Lineup.new(seal)
  for row in 0..@to - @from {
    one = pieces[if @is_reversed { @to - 1 - row } else { @from + row }]
    moves = lineup.fit(one.cells, @guide, @caution) else continue

    // What's beside just one seal may be the text of the bulletin before it or after it.
    is_vouched_for = one.seals.count(borne => borne == seal) > Int(@caution is :wary)
    if is_vouched_for or lineup.is_alike(one.cells, moves) { lineup.add(one.cells, moves) }
  }

  search.find(seal, lineup.text_columns(), @tries)
}
