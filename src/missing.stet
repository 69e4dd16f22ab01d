// Finds the numbers that have no confirmed bulletin.

import ./bulletin { Bulletin }
import ./log { Printout }

// It looks from the lowest to the highest whose seal was confirmed, or heard unflagged.
pub fn missing_numbers(confirmed: [Bulletin], printouts: [Printout]) -> List<Int> {
  numbers = confirmed.map(bulletin => bulletin.seal.number())
  believed = numbers + printouts.flat_map(printout => {
    printout.sightings.filter(seen => seen.is_unflagged).map(seen => seen.seal.number())
  })

  lowest = believed.min() else return []
  highest = believed.max() else return []
  List
    .filled_by(highest - lowest + 1, offset => lowest + offset)
    .filter(number => not numbers.has(number))
}
