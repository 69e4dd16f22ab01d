// Works out which bulletins a log confirms, and what's left over.

import ./confirmed { Confirmed, is_borne }
import ./leftover { is_settled }
import ./log { Printout }
import ./missing { missing_numbers }
import ./summary { Summary }

pub fn combine(printouts: [Printout]) -> Summary {
  // A Bulletin always matches its seal, and that seal was heard.
  claim every bulletin in result.confirmed { is_borne(bulletin.seal, printouts) }

  // The crew can read all the unflagged text that was heard.
  claim every printout in printouts {
    if not result.leftover.has(printout.printed) and not printout.has_only_marks() {
      every stretch in printout.unflagged_stretches() {
        any bulletin in result.confirmed {
          bulletin.text.contains(stretch) or bulletin.seal.printed.contains(stretch)
        }
      }
    }
  }

  // No copy is hidden from the crew while it bears a seal that isn't confirmed.
  claim every printout in printouts {
    result.leftover.has(printout.printed) or every sighting in printout.sightings {
      any bulletin in result.confirmed { bulletin.seal == sighting.seal }
    }
  }

  // Nor is one that has no seal, if there's any text in it.
  claim every printout in printouts {
    if printout.sightings.is_empty() and not result.leftover.has(printout.printed) {
      every byte in printout.printed { byte is '[' | ']' | '_' | '?' | '~' | ' ' | '\n' }
    }
  }

  confirmed = Confirmed.find(printouts)
  bulletins = confirmed.by_number()
  Summary {
    confirmed: bulletins,
    missing: missing_numbers(bulletins, printouts),
    leftover: printouts
      .filter(printout => not is_settled(printout, confirmed))
      .map(printout => printout.printed),
  }
}
