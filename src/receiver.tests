import bytes

// The estimate is a little high: it gives 32 for the delay line's two u64s.
test "all of the decoding state fits in four dozen bytes" {
  expect bytes.memory_size(Receiver.new()) is some(size) and size <= 48
}

test "silence or a steady carrier gives nothing" {
  var receiver = Receiver.new()
  bit = each(false, true)
  for _ in 0..1000 { expect receiver.hear(bit) is :nothing }
}
