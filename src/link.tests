const perfect = Conditions { fade_every: 0, fade_length: 0, flip_every: 0, slip_every: 0 }

fn carried(bits: [Bool], conditions: Conditions, seed: Int = 1) -> List<Bool> {
  var link = Link.new(conditions, seed), heard = List<Bool>()
  for bit in bits { link.carry(bit, each_bit => heard.push(each_bit)) }
  heard
}

fn ones_among_zeros(conditions: Conditions) -> Int {
  carried(List.filled(100_000, false), conditions).count(bit => bit)
}

test "a perfect link changes nothing" (bits: List<Bool>, seed: Int) {
  expect carried(bits, perfect, seed) == bits
  expect carried(bits, Conditions { ..perfect, fade_every: 1 }, seed) == bits
}

test "flips and fades come about as often as they're asked for" {
  expect 900 < ones_among_zeros(Conditions { ..perfect, flip_every: 100 }) < 1100

  // A fifth of the bits are in a fade, and half of those come out wrong.
  expect 9000 < ones_among_zeros(Conditions { ..perfect, fade_every: 80, fade_length: 20 }) < 11_000
}

test "a slip drops a bit or repeats it" {
  always_slips = Conditions { ..perfect, slip_every: 1 }
  outcomes = Set.of(List.filled_by(20, seed => carried([true], always_slips, seed)))
  expect outcomes.size == 2 and outcomes.has([]) and outcomes.has([true, true])
}
