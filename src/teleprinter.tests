fn strokes(readings: [Reading]) -> List<Stroke> {
  var teleprinter = Teleprinter.new()
  readings.map(reading => teleprinter.strike(reading)).filter(stroke => stroke is not :nothing)
}

test "shifts switch between letters and figures" {
  expect strokes([:sure(:figures), :sure(:g), :sure(:space), :sure(:letters), :sure(:g)])
    == [:plain('7'), :plain(' '), :plain('G')]
}

test "text is flagged before the first shift" {
  expect strokes([:sure(:start), :sure(:g), :sure(:end)]) == [:start, :flagged('G'), :end]
}

test "after any doubt, text is flagged until the next shift, even the same one" {
  doubts: [(Reading, Stroke)] = [
    (:lost, :flagged('_')),
    (:conflict, :flagged('?')),
    (:shaky(:a), :flagged('1')),
    (:shaky(:end), :unseen),
  ]

  for (doubt, mark) in doubts {
    expect strokes([
      :sure(:figures),
      doubt,
      :sure(:new_line),
      :sure(:g),
      :sure(:figures),
      :sure(:g),
    ]) == [mark, :flagged('\n'), :flagged('7'), :plain('7')]
  }
}

test "a shaky shift takes effect, but what follows is flagged" {
  expect strokes([:sure(:letters), :shaky(:figures), :sure(:g)]) == [:unseen, :flagged('7')]
}
