// Runs for one symbol's time, in which only the alignment `at` gets anything but `:against`.
// The line stays as it is. Returns each event, and its bit.
fn Aligner.round(
  edit self,
  at: Int,
  evidence: Evidence,
  line: DelayLine = DelayLine.new(),
) -> List<(Int, Event)> {
  var events = List<(Int, Event)>()
  for bit in 0..period {
    event = @step(if bit == at { evidence } else { :against }, line)
    if event is not :nothing { events.push((bit, event)) }
  }

  events
}

fn aligned_at(at: Int) -> Aligner {
  var aligner = Aligner.new()
  for _ in 0..2 { expect aligner.round(at, :for_it).is_empty() }
  expect aligner.round(at, :for_it) == [(at, :found)]
  aligner
}

test "three agreements find any alignment, which then comes round every 20 bits" {
  at = each(0..20)
  var aligner = aligned_at(at)
  for _ in 0..3 { expect aligner.round(at, :neutral) == [(at, :pair_ready)] }
}

test "a lone copy keeps a streak, and a miss ends it" {
  var aligner = Aligner.new()
  so_far: [Evidence] = [:for_it, :for_it, :against, :for_it, :neutral, :for_it, :neutral]
  for evidence in so_far { expect aligner.round(4, evidence).is_empty() }
  expect aligner.round(4, :for_it) == [(4, :found)]
}

test "with no valid word in the line, it moves the word boundaries only after two misses" {
  var aligner = aligned_at(4)
  aligner.note(:lost)
  aligner.note(:shaky(:a))
  for _ in 0..5 { expect aligner.round(13, :for_it) == [(4, :pair_ready)] }

  aligner.note(:conflict)
  expect aligner.round(13, :for_it) == [(4, :pair_ready), (13, :slipped)]
  expect aligner.round(13, :for_it) == [(13, :pair_ready)]
}

test "one miss moves the word boundaries, if others have five valid words and seven agreements" {
  var line = DelayLine.new()
  for _ in 0..6 {
    for place in reverse 0..10 { line.push((code.Symbol.a.word >> place) & 1 == 1) }
  }

  var aligner = aligned_at(4)
  aligner.note(:lost)
  for _ in 0..6 { expect aligner.round(5, :for_it, line) == [(4, :pair_ready)] }
  expect aligner.round(5, :for_it, line) == [(4, :pair_ready), (5, :slipped)]
}

test "it swaps the copies only after two conflicts" {
  var aligner = aligned_at(4)
  so_far: [Reading] = [:conflict, :sure(:a), :lost, :conflict, :lost, :shaky(:a)]
  for reading in so_far { aligner.note(reading) }
  for _ in 0..5 { expect aligner.round(14, :for_it) == [(4, :pair_ready)] }

  aligner.note(:conflict)
  expect aligner.round(14, :for_it) == [(4, :pair_ready), (14, :slipped)]
  expect aligner.round(14, :for_it) == [(14, :pair_ready)]
}

test "it gives up after 32 misses with no sure reading" {
  var aligner = aligned_at(4)
  for _ in 0..31 { aligner.note(:lost) }
  aligner.note(:sure(:a))
  for _ in 0..31 { aligner.note(:lost) }
  expect aligner.round(4, :against) == [(4, :pair_ready)]

  aligner.note(:lost)
  expect aligner.round(4, :against) == [(0, :gave_up)]
}

test "it lets go after a sign-off" {
  var aligner = aligned_at(4)
  aligner.note(:sure(:end))
  expect aligner.round(4, :neutral).is_empty()
}
