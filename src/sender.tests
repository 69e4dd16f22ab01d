// The symbols between the calling signal and the sign-off, by name.
fn spelled(symbols: [Symbol]) -> Text {
  symbols[calling_size..symbols.size - sign_off.size].map(symbol => symbol.name).join(" ")
}

table Kind | text: Str {
  letter   | "N"
  figure   | "7"
  space    | " "
  new_line | "\n"
}

test "a shift goes at each change and ahead of each space, and twice ahead of a number" {
  [bulletin] = compose("to 78N go") else panic("expected one bulletin")
  expect spelled(bulletin)
    == "start letters t o figures space figures g h letters n letters space g o letters new_line"
}

test "every change to figures is sent twice, and only the calling signal goes straight back" (
  kinds: List<Kind>,
) {
  for bulletin in compose(kinds.map(kind => kind.text).join("")) {
    symbols = bulletin[calling_size..]
    var figure_shifts = 0
    for at, symbol in symbols {
      if symbol is :figures { figure_shifts += 1 }
      if symbol is :letters {
        expect symbols[at - 1] is not :figures
        figure_shifts = 0
      }

      if symbol is :g { expect figure_shifts >= 2 }
      if symbol is :n { expect figure_shifts == 0 }
    }
  }
}

test "blank lines separate bulletins" {
  expect compose("\nA\r\nB\n \n\n1").map(bulletin => spelled(bulletin)) == [
    "start letters a letters new_line b letters new_line",
    "start figures figures a letters new_line",
  ]
  expect compose(each("", "\n \n")).is_empty()
}

test "a character that the code lacks is refused, and so are the receiver's marks" {
  character = each('°', '\t', '?', '_', '~', '[', ']')
  expect compose("A\n\nB{character}") fails Unsendable { line_number: 3, .. }
}

test "the second copies follow three symbols behind" {
  expected: [Symbol] = [:a, :letters, :b, :figures, :c, :letters, :d, :a, :e, :b]
  expect stagger([:a, :b, :c, :d, :e]) == expected.map(symbol => symbol.word)
}
