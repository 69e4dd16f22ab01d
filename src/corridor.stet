// Narrows down which columns each cell of a copy could go in, from the long phrases that the two
// have in common. That keeps lining up a copy close to linear in its size.

import diff

// This many symbols in a row seldom agree by chance.
const phrase_size = 12

// How far a matching may stray from those phrases.
const margin = 6

// The first and last count of columns that may have gone by, for some count of cells.
pub data Span { from: Size, to: Size }

// A phrase is `size` symbols in a row. Returns each one as a number, along with where it ends. A
// symbol is a single bit, and zeros are passed over.
pub fn phrases(symbols: [u32], size: Int) -> List<(u64, Size)> {
  require 1 <= size <= 12

  var found = List<(u64, Size)>(), latest: u64 = 0, count = 0
  for at, symbol in symbols {
    if symbol == 0 { continue }
    latest = ((latest <<% 5) | u64(symbol.trailing_zeros())) & ((u64(1) << (5 * size)) - 1)
    count += 1
    if count >= size { found.push((latest, at + 1)) }
  }

  found
}

// Which phrases to go by. One that occurs twice can lead to the wrong place.
pub type Guide = no_phrase | unique_phrases | all_phrases

fn landmarks(symbols: [u32], guide: Guide) -> List<(u64, Size)> {
  if guide is :no_phrase { return [] }
  all = phrases(symbols, phrase_size)
  if guide is :all_phrases { return all }
  var counts = Map<u64, Int>()
  for (phrase, _) in all { counts.increment(phrase) }
  all.filter(((phrase, _)) => counts.get(phrase) == 1)
}

// Returns a span for each count of cells, from none to all.
pub fn corridor(cells: [u32], columns: [u32], guide: Guide) -> List<Span> {
  (ours, theirs) = (landmarks(cells, guide), landmarks(columns, guide))
  var spans = List<Span>(), from = 0
  for change in diff.items(ours.map(phrase => phrase.0), theirs.map(phrase => phrase.0)) {
    :same(our, their) = change else continue

    // The earlier cells stay short of this phrase's end, and the later ones go on from there.
    (done, column) = (ours[our].1, theirs[their].1)
    spans.grow_to(done, Span { from, to: min(column + margin, columns.size) })
    from = max(column - margin, 0)
  }

  spans.grow_to(cells.size + 1, Span { from, to: columns.size })
  spans
}
