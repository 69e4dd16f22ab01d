// Each + is a swapped pair that agrees, . one with a lone copy, and - one that fails. Each ? is a
// conflict at the receiver's own alignment. Returns where it first says to swap.
fn swaps_at(heard: Str) -> Int? {
  var watch = SwapWatch.new()
  for at, event in heard.bytes {
    if event == '?' {
      watch.note_conflict()
      continue
    }

    swapped: Evidence = match event {
      '+' => :for_it
      '.' => :neutral
      else => :against
    }

    if watch.weigh(swapped) { return at }
  }

  none
}

test swaps_at {
  "+++++?+++++++?+++"     => 16
  "+++++?+?+++"           => 10
  "+....?..+++++?..+"     => 16
  "+++++?+++++++++++"     => none
  "+++++?++++-++++++?+++" => none
  ".++++?+++++++?+++"     => none
  "+++++?++.++++?+++"     => none
  "+++++?+++++++?++-"     => none
}
