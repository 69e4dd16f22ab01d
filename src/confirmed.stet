// Finds the bulletins that a log confirms: from a whole copy if there is one, or else from pieces.

import ./bulletin { Bulletin }
import ./end_spaces
import ./log { Printout }
import ./repair { repair }
import ./seal { Seal }

// It has every seal that was heard, in the order that they first appear. A check can be the same
// for two texts, so a seal may have more than one bulletin.
pub type Confirmed { by_seal: Map<Seal, List<Bulletin>> }
  claim every seal, bulletins in @by_seal {
    every bulletin in bulletins { bulletin.seal == seal }
  }

pub fn Confirmed.find(printouts: [Printout]) -> Confirmed {
  claim every bulletin: Bulletin {
    if result.has(bulletin) { is_borne(bulletin.seal, printouts) }
  }

  var confirmed = from_whole_copies(printouts)
  confirmed.add(repair(confirmed.wanted(), printouts))
  confirmed.add(end_spaces.repair(confirmed.wanted(), printouts))
  confirmed
}

pub spec fn is_borne(seal: Seal, printouts: [Printout]) -> Bool {
  any printout in printouts {
    any sighting in printout.sightings { sighting.seal == seal }
  }
}

fn from_whole_copies(printouts: [Printout]) -> Confirmed {
  claim every seal, _ in result.by_seal { is_borne(seal, printouts) }

  var by_seal = Map<Seal, List<Bulletin>>()
  for printout in printouts {
    for index, sighting in printout.sightings {
      edit bulletins = by_seal.get_or_insert(sighting.seal, [])
      found = whole_copy(printout, index) else end_spaces.whole_copy(printout, index)
      if found is some(bulletin) { bulletins.push_unique(bulletin) }
    }
  }

  Confirmed { by_seal }
}

// Returns the bulletin between a sighting and the next, if it's right as it stands.
fn whole_copy(printout: Printout, index: Size) -> Bulletin? {
  require index < printout.sightings.size
  claim if result is some(bulletin) { bulletin.seal == printout.sightings[index].seal }

  Bulletin.confirm(printout.sightings[index].seal, try printout.sealed_text(index))
}

// The seals that have no bulletin yet.
fn Confirmed.wanted(self) -> List<Seal> {
  claim every seal in result { @by_seal.has(seal) }

  @by_seal.filter_map((seal, bulletins) => if bulletins.is_empty() { seal } else { none })
}

fn Confirmed.add(edit self, repaired: [Bulletin]) {
  claim every seal, _ in @by_seal {
    (old @by_seal).has(seal) or any bulletin in repaired { bulletin.seal == seal }
  }

  for bulletin in repaired { @by_seal[bulletin.seal] = [bulletin] }
}

pub spec fn Confirmed.has(self, bulletin: Bulletin) -> Bool {
  any _, bulletins in @by_seal { bulletins.has(bulletin) }
}

pub fn Confirmed.has_bulletin_for(self, seal: Seal) -> Bool {
  claim if result {
    any bulletin: Bulletin { @has(bulletin) and bulletin.seal == seal }
  }

  @by_seal.get(seal) is some(bulletins) and not bulletins.is_empty()
}

// The bulletins whose seals a copy bears.
pub fn Confirmed.bulletins_of(self, printout: Printout) -> List<Bulletin> {
  claim every bulletin in result { @has(bulletin) }

  seals = Set.of(printout.sightings.map(sighting => sighting.seal))
  seals.keys().flat_map(seal => @by_seal.get(seal) else [])
}

pub fn Confirmed.by_number(self) -> List<Bulletin> {
  claim every bulletin: Bulletin { result.has(bulletin) == @has(bulletin) }

  @by_seal.values().flatten().sorted_by(bulletin => bulletin.seal.number())
}
