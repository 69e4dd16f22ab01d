import ./log

// Each piece's numbers, and then its cells, with ~ for a gap.
fn pieces_of(printed: Str) -> List<Text> {
  cut(log.read(printed)[0]).map(piece => {
    cells = piece.cells.map(cell => {
      "{Char(cell.character() else '_')}{if cell.after is :gap { "~" } else { "" }}"
    })

    "{piece.seals.map(seal => seal.number())} {cells.join("")}"
  })
}

test "a printout is cut at each seal" {
  expect pieces_of("#001-0000000000\nA[?~]B\n#002-0000000000\nC\n#002-0000000000\n") == [
    "[1, 2] #001-0000000000\nA~B\n#002-0000000000~",
    "[2, 2] #002-0000000000\nC\n#002-0000000000~",
  ]
  expect pieces_of("[~_]A\n#001-0000000000\n") == ["[1] _A\n#001-0000000000~"]
  expect pieces_of("[~_~]\n").is_empty()
}

test "the line end that the page adds to a cut bulletin wasn't heard" {
  expect pieces_of("AB[~]\n") == ["[] AB~"]
}

test "brackets flag what's in them, and cast doubt on the place before it" {
  expect cut(log.read("AB[C]\nD[]E\n")[0])[0].cells == [
    Cell { sound: :heard('A') },
    Cell { sound: :heard('B'), after: :doubtful },
    Cell { sound: :heard('C'), is_flagged: true, after: :doubtful },
    Cell { sound: :heard('\n'), is_flagged: true },
    Cell { sound: :heard('D'), after: :doubtful },
    Cell { sound: :heard('E') },
    Cell { sound: :heard('\n'), after: :gap },
  ]
}
