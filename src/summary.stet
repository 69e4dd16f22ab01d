// What `combine` found in a log, and how that's laid out as entries.

import ./bulletin { Bulletin }

pub data Summary {
  confirmed: List<Bulletin>,
  missing: List<Int>,        // the numbers that have no confirmed bulletin
  leftover: List<List<u8>>,  // the copies that are still worth reading
}

pub fn Summary.is_complete(self) -> Bool {
  not @confirmed.is_empty() and @missing.is_empty() and @leftover.is_empty()
}

pub fn Summary.printed(self) -> List<u8> {
  var out = List<u8>()
  for bulletin in @confirmed {
    out.append(concat(["confirmed {bulletin.seal.number().zero_pad(3)}\n", bulletin.text, "\n"]))
  }

  if not @missing.is_empty() {
    out.extend("not confirmed: {@missing.map(number => number.zero_pad(3)).join(" ")}\n\n")
  }

  for printed in @leftover { out.append(concat(["unconfirmed copy\n", printed, "\n"])) }
  out
}
