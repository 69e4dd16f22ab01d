// Notices that the copies are swapped, in text that nearly repeats every seven symbols, as a table
// of five-figure groups does. There most pairs agree either way, so conflicts come one at a time.
//
// Each word can be paired with the one seven slots before it, or the one seven slots after:
//
//   slot   0         7            14         21
//          A  agree  A  conflict  B   agree  B
//
// A conflict like that one is a sign of a swap, since both its words agree with their other
// partners. A word of static would disagree on both sides.

must not panic

import ./delay_line { Evidence }

// Static could fake one sign, by turning a word into its other partner.
const signs_to_swap = 2

// Slots 0 and 7 make the oldest of the last eight swapped pairs, and slots 14 and 21 the newest.
const both_partners: u8 = 0b1000_0001

// After a conflict is read, the pair that settles it is the third to come.
const last_wait: u8 = 0b100

type Waiting = u8 where it < 2 * last_wait
type Signs = u8 where it <= signs_to_swap

pub type SwapWatch {
  // Two shift registers, which move on at each swapped pair.
  agreed: u8 = 0,        // the swapped pairs that agreed
  waiting: Waiting = 0,  // the conflicts that aren't settled yet
  signs: Signs = 0,
}

pub fn SwapWatch.new() -> SwapWatch { SwapWatch {} }

// The conflicts that are signs of a swap, or may turn out to be.
pub spec fn SwapWatch.conflicts(self) -> Int {
  @signs + @waiting % 2 + @waiting / 2 % 2 + @waiting / 4
}

pub fn SwapWatch.note_conflict(edit self) { @waiting |= 1 }

// Call this with each pair that the receiver would read if it swapped the copies. Returns whether
// it should.
pub fn SwapWatch.weigh(edit self, swapped: Evidence) -> Bool {
  claim @conflicts() <= (old self).conflicts()
  claim if result { (old self).conflicts() >= 2 }
  claim if swapped is :against { @conflicts() == 0 and not result }

  if swapped is :against {
    self = SwapWatch.new()
    return false
  }

  @agreed = (@agreed <<% 1) | u8(Int(swapped is :for_it))
  if @waiting >= last_wait and @agreed & both_partners == both_partners {
    @signs = min(@signs + 1, signs_to_swap)
  }

  @waiting = @waiting % last_wait * 2
  @signs == signs_to_swap
}
