// Decides which copies `combine` can leave out.

import ./bulletin { Bulletin }
import ./confirmed { Confirmed }
import ./log { Printout }

// Whether a copy has nothing to add to the confirmed bulletins whose seals it bears.
pub fn is_settled(printout: Printout, confirmed: Confirmed) -> Bool {
  claim if result {
    every sighting in printout.sightings { confirmed.has_bulletin_for(sighting.seal) }
  }

  claim if result and printout.sightings.is_empty() { printout.has_only_marks() }
  claim if result and not printout.has_only_marks() {
    every stretch in printout.unflagged_stretches() {
      any bulletin: Bulletin { confirmed.has(bulletin) and bulletin.shows(stretch) }
    }
  }

  if printout.sightings.is_empty() { return printout.has_only_marks() }
  printout.sightings.all(sighting => confirmed.has_bulletin_for(sighting.seal))
    and are_all_shown(printout.unflagged_stretches(), confirmed.bulletins_of(printout))
}

// A copy's stretches are mostly in order, so each is looked for first where the last one ended.
// Otherwise the time would grow with the square of a long copy's size.
fn are_all_shown(stretches: [[u8]], bulletins: [Bulletin]) -> Bool {
  require not bulletins.is_empty()
  claim result == every stretch in stretches {
    any bulletin in bulletins { bulletin.shows(stretch) }
  }

  var latest: Size = 0, from: Size = 0
  for stretch in stretches {
    if bulletins[latest].text[from..].find_bytes(stretch) is some(at) {
      from += at + stretch.size
      continue
    }

    latest = bulletins[latest..].find_where(one => one.shows(stretch)).map(ahead => latest + ahead)
      else bulletins.find_where(one => one.shows(stretch))
      else return false
    from = 0
  }

  true
}
