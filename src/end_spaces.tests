// Whether a text whose lines end with that many spaces is found, once they're all padded to a
// width.
fn is_found(spaces: [Size]) -> Bool {
  sent = spaces.map(size => "A{" ".repeat(size)}\n").join("")
  padding = List.filled(spaces.size, Size(79))
  bulletin =
    find(Seal.of(1, sent), "A\n".repeat(spaces.size), padding, seal_padding: 65) else return false
  bulletin.text == sent.bytes
}

test "a few sealed spaces are found, wherever they are" {
  expect is_found([each(0..3), each(0..3), each(0..3)])
}

test "the search goes as far as README.md says, and then gives up" {
  (lines, most) = each((5, 7), (43, 2), (999, 1))
  before = List.filled(lines - 1, Size(0))  // Spaces on the last line are tried last.
  expect is_found(before + [Size(most)])
  expect not is_found(before + [Size(most + 1)])
}
