import random

fn noise(size: Size, seed: Int) -> List<u32> {
  var rng = random.new(seed)
  List.filled_by(size, _ => u32(1) << rng.below(28))
}

test "with nothing in common, any cell can go anywhere" {
  expect corridor(noise(40, 1), noise(30, 2), each(Guide.all))
    == List.filled(41, Span { from: 0, to: 30 })
}

test "the corridor follows what's in common, and widens over what's missing" {
  columns = noise(300, 1)
  spans = corridor(columns[..100] + columns[200..], columns, :unique_phrases)
  expect spans[50] == Span { from: 44, to: 57 }
  expect spans[105].from <= 100 and spans[105].to >= 205
  expect spans[150] == Span { from: 244, to: 257 }
}

test "it always leads from the first column to the last" (seed: Int, from: u8, size: u8) {
  columns = noise(300, seed)
  cells = columns[from..] + noise(size, 0) + columns[..size]
  spans = corridor(cells, columns, each(Guide.all))
  expect spans.size == cells.size + 1 and spans[0].from == 0 and spans[cells.size].to == 300
  for at in 1..spans.size {
    expect spans[at - 1].from <= spans[at].from <= spans[at - 1].to <= spans[at].to
  }
}
