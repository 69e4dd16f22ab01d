import ./combiner { combined, sealed }
import ./repair { is_repaired }

test "spaces that were sealed at the end of a line are kept, with either kind of line end" {
  text = "STEER 042 \nHOLD\nEND{" ".repeat(2000)}\n"
  heard = sealed(1, "A\n") + sealed(2, text)
  expect combined([heard.replace("\n", each("\n", "\r\n"))])
    == "confirmed 001\nA\n\nconfirmed 002\n{text}\n"
}

test "a sealed space that the log lacks isn't made up" {
  trimmed = sealed(1, "A  \nB\n").replace(" ", "")
  expect combined([trimmed.replace("A", each("A", "A ")).replace("B", each("B", "B   "))])
    == "not confirmed: 001\n\nunconfirmed copy\n{trimmed}\n"
}

test "any number of sealed spaces are found if each line is given the same padding" {
  text = "STEER 042     \nHOLD\n".repeat(20)
  expect combined([sealed(1, text).replace("\n", each(" \n", "   \r\n"))])
    == "confirmed 001\n{text}\n"
}

test "sealed spaces are searched for in a padded copy only if it has no marks" {
  unpadded = sealed(1, "A \nB\n").replace("B", "B   ")
  heard = unpadded.replace("\n", " \n")
  expect combined([each(heard, unpadded, unpadded.replace("B", "[B]"))])
    == "confirmed 001\nA \nB\n\n"

  flagged = heard.replace("B", "[B]")
  expect combined([flagged])
    == "not confirmed: 001\n\nunconfirmed copy\n{flagged.replace(" ", "")}\n"
}

// Whether a text whose lines end with that many spaces is found, once they're all padded to a
// width.
fn is_found(spaces: [Size]) -> Bool {
  sent = spaces.map(size => "A{" ".repeat(size)}\n").join("")
  padding = List.filled(spaces.size, Size(79))
  bulletin =
    find(Seal.of(1, sent), "A\n".repeat(spaces.size), padding, seal_padding: 65) else return false
  bulletin.text == sent.bytes
}

test "a few sealed spaces are found, wherever they are" {
  expect is_found([each(0..3), each(0..3), each(0..3)])
}

test "the search goes as far as README.md says, and then gives up" {
  (lines, most) = each((5, 7), (43, 2), (999, 1))
  before = List.filled(lines - 1, Size(0))  // Spaces on the last line are tried last.
  expect is_found(before + [Size(most)])
  expect not is_found(before + [Size(most + 1)])
}

test "sealed spaces are pieced together only from copies that aren't padded" {
  text = "STEER 042 |HOLD|"
  copies = "$|ST[_ER] 042 |HOLD|$||$|STEER 042 |HO[_D]|$|"
  padded = copies.replace("$|", "$  |")
  expect is_repaired(text, [copies]) and is_repaired(text, [padded, copies])
  expect not is_repaired(text, [padded])
  expect not is_repaired(text, [padded.replace("||", "|A LINE TOO LONG TO PAD[_]$||")])
}

test "a sealed space can come from a copy that has lost its seals" {
  expect is_repaired("THEN STEER 042 |HOLD AT 78N|", [
    "$|THEN STEER 04[__]|HOLD AT 78N|$",
    "[~EN] STEER 042 |HOLD AT[~]",
  ])
}
