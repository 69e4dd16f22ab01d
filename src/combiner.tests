import ./log
import ./seal { Number, Seal }

pub fn sealed(number: Number, text: Str) -> Text {
  line = Seal.of(number, text).printed.utf8_lossy()
  "{line}\n{text}{line}\n"
}

pub fn combined(copies: [Text]) -> Text {
  combine(log.read(copies.join("\n"))).printed().utf8_lossy()
}

test "one copy is enough, whatever its brackets and whatever is around its seals" {
  expect combined(["[~K]#04[1-2726168342]\n[STEER] 042[]\n#041-2726168342[_~]\n"])
    == "confirmed 041\nSTEER 042\n\n"
}

test "a copy can hold several bulletins" {
  expect combined([sealed(2, "B\n") + "[~]" + sealed(1, "A\n") + sealed(2, "B\n")])
    == "confirmed 001\nA\n\nconfirmed 002\nB\n\n"
}

test "bulletins with one number come in the order that their seals first appear" {
  expect combined([sealed(5, "B\n").first_bytes(16), sealed(5, "A\n"), sealed(5, "B\n")])
    == "confirmed 005\nB\n\nconfirmed 005\nA\n\n"
}

test "two texts with the same check are both confirmed" {
  (first, second) = ("STEER 165 UNTIL 1600 VKS\n", "STEER 293 UNTIL 0508 RFS\n")
  expect Seal.of(1, first) == Seal.of(1, second)
  expect combined([sealed(1, first), sealed(1, second), sealed(1, first)])
    == "confirmed 001\n{first}\nconfirmed 001\n{second}\n"
}

test "only confirmed and unflagged seals widen the range of numbers" {
  others = "#001-0000000000\n#00[9]-0000000000\n"
  expect combined(["#00[3]" + sealed(3, "A\n")[4..].replace("#003", "#00[3]"), others])
    == "confirmed 003\nA\n\nnot confirmed: 001 002\n\nunconfirmed copy\n{others}\n"
}

test "a copy with a damaged seal is printed, though its bulletin is confirmed" {
  damaged = "#041-2726168342\nSTEER 042\n#041-272616834[3]\n"
  expect combined([damaged, sealed(41, "STEER 042\n")])
    == "confirmed 041\nSTEER 042\n\nunconfirmed copy\n{damaged}\n"
}

// Stretches that a copy may have, and which of the two bulletins below have each one.
table Said     | text: Str       | is_in_41: Bool | is_in_42: Bool {
  whole_line   | "STEER 042"     | true           | false
  part_of_line | "  AT 79-1 "    | false          | true
  part_of_seal | "2726168"       | true           | false
  shared       | "042"           | true           | true
  new_order    | "CANCEL"        | false          | false
  across_lines | "0N UNTIL"      | false          | false
  less_a_word  | "HOLD 79-10.0N" | false          | false
  more_spaces  | "STEER  042"    | false          | false
}

table Cut  | text: Str {
  unseen   | "[]"
  flagged  | "[GO_~]"
  line_end | "\n"
  unclosed | "[GO\n"
}

test "a copy is left out just if the bulletins whose seals it bears have all its unflagged text" (
  parts: List<(Said, Cut)>,
) {
  (first, second) = ("STEER 042\n", "HOLD AT 79-10.0N\nUNTIL 0600 UTC\n")
  (bears_41, bears_42) = each((true, false), (false, true), (true, true))
  var heard = parts.map(((said, cut)) => "{said.text}{cut.text}").join("")
  if bears_41 { heard.add(sealed(41, first).first_bytes(16)) }
  if bears_42 { heard.add(sealed(42, second).first_bytes(16)) }

  var expected = "confirmed 041\n{first}\nconfirmed 042\n{second}\n"
  if not parts.all(((said, _)) => (bears_41 and said.is_in_41) or (bears_42 and said.is_in_42)) {
    expected.add("unconfirmed copy\n{heard.replace(" \n", "\n")}\n")
  }

  expect combined([sealed(41, first), heard, sealed(42, second)]) == expected
}
