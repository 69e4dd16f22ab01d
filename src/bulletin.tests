test "a bulletin has to match its seal's number and check" {
  seal = Seal.at("#041-2726168342", 0) else panic("it's a seal")
  renumbered = Seal.at("#042-2726168342", 0) else panic("it's a seal")
  overflowing = Seal.at("#041-7021135638", 0) else panic("it's a seal")  // That's 2^32 more.
  expect Bulletin.confirm(seal, "STEER 042\n") is not none
  expect Bulletin.confirm(seal, each("STEER 043\n", "STEER 042", "STEER 042 \n")) is none
  expect Bulletin.confirm(each(renumbered, overflowing), "STEER 042\n") is none
}

test "text that the sender wouldn't seal isn't confirmed, even if it matches" {
  text = each("", "\n", "A", "A\n\nB\n", "A\n \n", "7_N\n", "A~\n", "?\n", "#041-2726168342\n")
  expect Bulletin.confirm(Seal.of(1, text), text) is none
}
