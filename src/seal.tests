// These checks agree with zlib's CRC-32.
test "a seal has the number and the CRC-32, padded with zeros" {
  expect Seal.of(41, "STEER 042\n").printed == "#041-2726168342".bytes
  expect Seal.of(44, "ICE CLOSING\n").printed == "#044-0272433896".bytes
}

test has_seal {
  "#041-2726168342"        => true
  "SEE ##000-99999999999." => true
  "#041-272616834"         => false
  "#041-272616834\n2"      => false
  "#41-27261683420"        => false
  "#041 2726168342"        => false
  "041-2726168342"         => false
  ""                       => false
}
