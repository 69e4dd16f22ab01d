test "empty lines separate the printouts, which keep every other byte but padding" {
  expect read("\nA [B]\n \nC\n\n\n\n[~]\n\nD").map(printout => printout.printed.utf8_lossy())
    == ["A [B]\n", "C\n", "[~]\n", "D\n"]
  expect read(each("", "\n\n")).is_empty()
}

test "only the spaces that end a line are padding" {
  (padding, end) = (" ".repeat(each(0, 1, 500)), each("", "\n", "\r\n"))
  line = each("  A  B", "[A ]", "[ ]", "A []", "A ~", " _", "[A")
  expect read("{line}{padding}{end}").map(printout => printout.printed.utf8_lossy()) == ["{line}\n"]
  expect read("{padding}{end}").is_empty()
}

test "only what receive prints is read" {
  byte = u8(each(0..256))
  alphabet = "ABCDEFGHIJKLMNOPQRSTUVWXYZ1234567890.,-/:;()'\"+=%&#@ \n[]_?~"
  if alphabet.bytes.has(byte) {
    expect read(['A', byte]).size == 1
  } else {
    expect read(['A', byte]) fails NeverPrinted { position: 2 }
  }
}

test "each line may have either kind of line end" {
  (first, second, third) = (each("\n", "\r\n"), each("\n", "\r\n"), each("\n", "\r\n"))
  expect read("A [B]{first}C{second}{third}D{first}") == read("A [B]\nC\n\nD\n")
}

test "a tab is refused, and so is a carriage return that isn't just before a line feed" {
  rest = each("\r", "\rB\n", "\r\r\n", "\r \n", "\t\r\n")
  expect read("A\r\n\r\n{rest}") fails NeverPrinted { position: 6 }
}

// Each seal that the text bears, in brackets unless it's unflagged.
fn seals_in(text: Str) -> Text {
  read(text)[0].sightings
    .map(sighting => {
      printed = sighting.seal.printed.utf8_lossy()
      if sighting.is_unflagged { printed } else { "[{printed}]" }
    })
    .join(" ")
}

test seals_in {
  "[~]#041-2726168342[_]"            => "#041-2726168342"
  "#041-272616834[2]"                => "[#041-2726168342]"
  "[UTC_#]041-2726168342"            => "[#041-2726168342]"
  "#041-27[]26168342"                => "#041-2726168342"
  "[OPEN\n#041-2726168342"           => "#041-2726168342"
  "A#041-27261683429#042-3414020381" => "#041-2726168342 #042-3414020381"
  "#041-27[_]26168342"               => ""
}

fn stretches_in(text: Str) -> Text {
  read(text)[0].unflagged_stretches().map(stretch => stretch.utf8_lossy()).join("|")
}

test stretches_in {
  " HOLD  AT \n78N"     => "HOLD  AT|78N"
  "ST[]ER 0[DB_] [~] N" => "ST|ER 0|N"
  "A[B[C]D"             => "A|D"
  "A[OPEN\nB"           => "A|B"
  "A]B_C"               => "A]B_C"
  "[~_] []"             => ""
}
