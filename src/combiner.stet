// Works out which bulletins a log confirms, and what's left over.

import ./bulletin { Bulletin }
import ./end_spaces
import ./log { Printout }
import ./repair { repair }
import ./seal { Seal }

pub type Summary {
  confirmed: List<Bulletin>,
  missing: List<Int>,        // the numbers that have no confirmed bulletin
  leftover: List<List<u8>>,  // the copies that are still worth reading
}

pub fn combine(printouts: [Printout]) -> Summary {
  // A Bulletin always matches its seal, and that seal was heard.
  claim every bulletin in result.confirmed { is_borne(bulletin.seal, printouts) }

  // The crew can read all the unflagged text that was heard.
  claim every printout in printouts {
    if not result.leftover.has(printout.printed) and not printout.has_only_marks() {
      every stretch in printout.unflagged_stretches() {
        any bulletin in result.confirmed {
          bulletin.text.contains(stretch) or bulletin.seal.printed.contains(stretch)
        }
      }
    }
  }

  // No copy is hidden from the crew while it bears a seal that isn't confirmed.
  claim every printout in printouts {
    result.leftover.has(printout.printed) or every sighting in printout.sightings {
      any bulletin in result.confirmed { bulletin.seal == sighting.seal }
    }
  }

  // Nor is one that has no seal, if there's any text in it.
  claim every printout in printouts {
    if printout.sightings.is_empty() and not result.leftover.has(printout.printed) {
      every byte in printout.printed { byte is '[' | ']' | '_' | '?' | '~' | ' ' | '\n' }
    }
  }

  confirmed = confirm(printouts).sorted_by(bulletin => bulletin.seal.number())
  by_seal = grouped(confirmed)
  Summary {
    confirmed,
    missing: missing_numbers(confirmed, printouts),
    leftover: printouts
      .filter(printout => not is_settled(printout, by_seal))
      .map(printout => printout.printed),
  }
}

spec fn is_borne(seal: Seal, printouts: [Printout]) -> Bool {
  any printout in printouts {
    any sighting in printout.sightings { sighting.seal == seal }
  }
}

spec fn is_all_borne(by_seal: Map<Seal, List<Bulletin>>, printouts: [Printout]) -> Bool {
  every seal, bulletins in by_seal {
    is_borne(seal, printouts) and every bulletin in bulletins { bulletin.seal == seal }
  }
}

// Returns the bulletins in the order that their seals first appear.
fn confirm(printouts: [Printout]) -> List<Bulletin> {
  claim every bulletin in result { is_borne(bulletin.seal, printouts) }

  // A check can be the same for two texts, so a seal may have more than one bulletin.
  var by_seal = Map<Seal, List<Bulletin>>()
  for printout in printouts {
    for index, sighting in printout.sightings {
      edit bulletins = by_seal.get_or_insert(sighting.seal, [])
      found = whole_copy(printout, index) else end_spaces.whole_copy(printout, index)
      if found is some(bulletin) { bulletins.push_unique(bulletin) }
    }
  }

  for bulletin in repair(unconfirmed(by_seal), printouts) {
    invariant is_all_borne(by_seal, printouts)

    by_seal[bulletin.seal] = [bulletin]
  }

  for bulletin in end_spaces.repair(unconfirmed(by_seal), printouts) {
    invariant is_all_borne(by_seal, printouts)

    by_seal[bulletin.seal] = [bulletin]
  }

  by_seal.values().flatten()
}

fn unconfirmed(by_seal: Map<Seal, List<Bulletin>>) -> List<Seal> {
  claim every seal in result { by_seal.has(seal) }

  by_seal.filter_map((seal, bulletins) => if bulletins.is_empty() { seal } else { none })
}

// Returns the bulletin between a sighting and the next, if it's right as it stands.
fn whole_copy(printout: Printout, index: Size) -> Bulletin? {
  require index < printout.sightings.size
  claim if result is some(bulletin) { bulletin.seal == printout.sightings[index].seal }

  Bulletin.confirm(printout.sightings[index].seal, try printout.sealed_text(index))
}

fn missing_numbers(confirmed: [Bulletin], printouts: [Printout]) -> List<Int> {
  numbers = confirmed.map(bulletin => bulletin.seal.number())
  believed = numbers + printouts.flat_map(printout => {
    printout.sightings.filter(seen => seen.is_unflagged).map(seen => seen.seal.number())
  })

  lowest = believed.min() else return []
  highest = believed.max() else return []
  List
    .filled_by(highest - lowest + 1, offset => lowest + offset)
    .filter(number => not numbers.has(number))
}

// Whether a copy has nothing to add to the confirmed bulletins whose seals it bears.
fn is_settled(printout: Printout, confirmed: Map<Seal, List<Bulletin>>) -> Bool {
  claim if result {
    every sighting in printout.sightings { confirmed.has(sighting.seal) }
  }

  claim if result and printout.sightings.is_empty() { printout.has_only_marks() }
  claim if result and not printout.has_only_marks() {
    every stretch in printout.unflagged_stretches() {
      any bulletin: Bulletin { is_among(bulletin, confirmed) and bulletin.shows(stretch) }
    }
  }

  if printout.sightings.is_empty() { return printout.has_only_marks() }
  if not printout.sightings.all(sighting => confirmed.has(sighting.seal)) { return false }
  are_all_shown(printout.unflagged_stretches(), bulletins_of(printout, confirmed))
}

spec fn is_among(bulletin: Bulletin, by_seal: Map<Seal, List<Bulletin>>) -> Bool {
  any _, bulletins in by_seal { bulletins.has(bulletin) }
}

fn grouped(bulletins: [Bulletin]) -> Map<Seal, List<Bulletin>> {
  claim every seal, _ in result {
    any bulletin in bulletins { bulletin.seal == seal }
  }

  claim every bulletin: Bulletin {
    if is_among(bulletin, result) { bulletins.has(bulletin) }
  }

  var by_seal = Map<Seal, List<Bulletin>>()
  for bulletin in bulletins { by_seal.get_or_insert(bulletin.seal, []).push(bulletin) }
  by_seal
}

fn bulletins_of(printout: Printout, confirmed: Map<Seal, List<Bulletin>>) -> List<Bulletin> {
  claim every bulletin in result { is_among(bulletin, confirmed) }

  seals = Set.of(printout.sightings.map(sighting => sighting.seal))
  seals.keys().flat_map(seal => confirmed.get(seal) else [])
}

// A copy's stretches are mostly in order, so each is looked for first where the last one ended.
// Otherwise the time would grow with the square of a long copy's size.
fn are_all_shown(stretches: [[u8]], bulletins: [Bulletin]) -> Bool {
  require not bulletins.is_empty()
  claim result == every stretch in stretches {
    any bulletin in bulletins { bulletin.shows(stretch) }
  }

  var latest: Size = 0, from: Size = 0
  for stretch in stretches {
    if bulletins[latest].text[from..].find_bytes(stretch) is some(at) {
      from += at + stretch.size
      continue
    }

    latest = bulletins[latest..].find_where(one => one.shows(stretch)).map(ahead => latest + ahead)
      else bulletins.find_where(one => one.shows(stretch))
      else return false
    from = 0
  }

  true
}

pub fn Summary.is_complete(self) -> Bool {
  not @confirmed.is_empty() and @missing.is_empty() and @leftover.is_empty()
}

pub fn Summary.printed(self) -> List<u8> {
  var out = List<u8>()
  for bulletin in @confirmed {
    out.append(concat(["confirmed {bulletin.seal.number().zero_pad(3)}\n", bulletin.text, "\n"]))
  }

  if not @missing.is_empty() {
    out.extend("not confirmed: {@missing.map(number => number.zero_pad(3)).join(" ")}\n\n")
  }

  for printed in @leftover { out.append(concat(["unconfirmed copy\n", printed, "\n"])) }
  out
}
