// Works out whose copy a piece may be when its seals are damaged or missing.

import ./corridor { phrases }
import ./matching { symbol_bit }
import ./piece { Cell, Piece }
import ./seal { Seal }

// Bulletins are told apart by phrases of this many symbols.
const clue_size = 6

// A phrase that's in more bulletins than this is a stock phrase, and is no clue.
const max_owners = 8

// For each phrase, the seals of the pieces that have it, by their place in `seals`.
pub type Clues { seals: List<Seal>, owners: Map<u64, List<Size>> }

pub fn Clues.new(pieces: [Piece], by_seal: Map<Seal, List<Size>>) -> Clues {
  var clues = Clues { seals: by_seal.keys(), owners: Map() }
  for owner, own in by_seal.values() {
    // A seal may have been heard with no text beside it.
    clues.note(
      clues.seals[owner].printed.map(byte => symbol_bit(Cell { sound: :heard(byte) })),
      owner,
    )
    for index in own { clues.note(symbols_of(pieces[index]), owner) }
  }

  clues
}

fn Clues.note(edit self, symbols: [u32], owner: Size) {
  for (phrase, _) in phrases(symbols, clue_size) {
    edit owners = @owners.get_or_insert(phrase, [])
    if owners.size <= max_owners and owners.last() != owner { owners.push(owner) }
  }
}

fn symbols_of(piece: Piece) -> List<u32> { piece.cells.map(cell => symbol_bit(cell)) }

// Returns the seals that a piece doesn't bear, but whose copies it's most like, each with a score.
// A piece that bears a seal isn't lent to another bulletin, unless its seal could be that one's,
// misheard.
pub fn Clues.likely_seals(self, piece: Piece) -> List<(Seal, Int)> {
  var scores = Map<Size, Int>()
  for (phrase, _) in phrases(symbols_of(piece), clue_size) {
    owners = @owners.get(phrase) else continue
    if owners.size > max_owners { continue }
    for owner in owners { scores.get_or_insert(owner, 0) += 1000 / owners.size }
  }

  scores.retain((owner, _) => {
    not piece.seals.has(@seals[owner]) and piece.seals.all(seal => is_near(seal, @seals[owner]))
  })

  best = scores.values().max() else return []
  scores.filter_map((owner, score) => if 4 * score >= 3 * best {
    (@seals[owner], score)
  } else {
    none
  })
}

// Two bulletins' seals hardly ever differ in so few places.
fn is_near(a: Seal, b: Seal) -> Bool {
  var differences = 0
  for at, character in a.printed { differences += Int(character != b.printed[at]) }
  differences <= 4
}
