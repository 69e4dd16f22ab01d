// Holds the last twelve words' worth of bits, and merges the two copies of a symbol.
//
//   age in words   11 10   9     8 7 6 5 4 3   2      1 0
//                          first copy          second copy
//
// The two words on each side of a copy show how good the signal was as it arrived.

must not panic

import ./code { Symbol, Word, decode, slots_apart, word_bits }

const half_words = 6
const half_bits = half_words * word_bits

const second_age = 2
const first_age = second_age + slots_apart

// A lone copy can have five witnesses: its four neighbors, and the other copy.
const witnesses_needed = 4

// Other word boundaries show a slip if this many of the last five words on them are valid, and they
// lead by this many. One wrong bit could give them a lead of one, in a run of one character.
const valid_words_to_doubt = 4
const lead_to_doubt = 2

type Half = u64 where it < 1 << half_bits
type Offset = Int where 0 <= it < word_bits
type Age = Int where 0 <= it < 2 * half_words

// What the two copies of one symbol add up to.
pub type Reading =
  | sure(Symbol)   // both copies agree, or the only valid one is borne out
  | shaky(Symbol)  // the only valid copy isn't, or there are signs of a slip
  | conflict       // both are valid, and they differ
  | lost           // neither is valid

// What has led up to a symbol, which decides how far a lone start or end is trusted.
// Both hold if a bulletin broke off in a number, and the next one is about to start.
pub data Context { is_in_number: Bool = false, follows_calling: Bool = false }

// What a pair of words says about the alignment at which they were read.
pub type Evidence = for_it | neutral | against

// It starts full of zeros, which make no valid word.
pub type DelayLine { newer: Half = 0, older: Half = 0 }

pub fn DelayLine.new() -> DelayLine { DelayLine {} }

pub fn DelayLine.push(edit self, bit: Bool) {
  claim @bit(0) == bit
  claim every age in 1..120 { @bit(age) == (old self).bit(age - 1) } by bits

  mask = (u64(1) << half_bits) - 1
  @older = ((@older << 1) | (@newer >> (half_bits - 1))) & mask
  @newer = ((@newer << 1) | u64(Int(bit))) & mask
}

// The bit that was pushed this many bits ago.
pub spec fn DelayLine.bit(self, age: Int) -> Bool {
  if age < 0 or age >= 120 { return false }
  (if age < 60 { @newer >> age } else { @older >> (age - 60) }) & 1 == 1
}

// The word that ended `age` words and `offset` bits ago. It can't span the two halves.
fn DelayLine.word(self, age: Age, offset: Offset = 0) -> Word {
  require offset == 0 or age < half_words - 1
  claim every place in 0..10 {
    ((result >> place) & 1 == 1) == @bit(10 * age + offset + place)
  } by bits

  half = if age < half_words { @newer } else { @older }
  u16((half >> (age % half_words * word_bits + offset)) % (1 << word_bits))
}

// The copies of the symbol that's due to be merged, or of one that many symbols after it.
pub fn DelayLine.first_copy(self, ahead: Int = 0) -> Symbol? {
  require 0 <= ahead <= 1
  claim result == decode(@word(9 - 2 * ahead))

  decode(@word(first_age - 2 * ahead))
}

pub fn DelayLine.second_copy(self, ahead: Int = 0) -> Symbol? {
  require 0 <= ahead <= 1
  claim result == decode(@word(2 - 2 * ahead))

  decode(@word(second_age - 2 * ahead))
}

pub fn DelayLine.differing_bits(self) -> Int {
  claim result == (@word(9) ^ @word(2)).count_ones()

  (@word(first_age) ^ @word(second_age)).count_ones()
}

// A lone copy of a character or a shift is trusted only if the other copy is one bit away from it.
pub fn DelayLine.merge(self, context: Context) -> Reading {
  claim match (@first_copy(), @second_copy()) {
    (some(one), some(other)) => if one == other {
      result == (if @shows_slip() { :shaky(one) } else { :sure(one) })
    } else {
      result is :conflict
    }
    (some(only), none) | (none, some(only)) => result == :sure(only) or result == :shaky(only)
    (none, none) => result is :lost
  }

  claim if @shows_slip() { result is not :sure(_) }
  claim if result is :sure(symbol) and symbol is not :start | :end { @differing_bits() <= 1 }
  claim if result is :sure(:end) and context.is_in_number { @differing_bits() <= 1 }

  // A lone character or shift that's one bit from its other copy is trusted, unless a slip shows or
  // two of the four words around it are spoiled.
  claim if @differing_bits() == 1 and not @shows_slip() {
    match (@first_copy(), @second_copy()) {
      (some(:start | :end), _) | (_, some(:start | :end)) => true
      (some(only), none) => (result == :sure(only)) == (@spoiled_around(9) < 2)
      (none, some(only)) => (result == :sure(only)) == (@spoiled_around(2) < 2)
      else => true
    }
  }

  // Static that passes for a lone copy isn't trusted, if the fade also spoiled the words between.
  claim if @first_copy() != @second_copy() and every age in 3..9 { decode(@word(age)) is none } {
    result is not :sure(_)
  }

  match (@first_copy(), @second_copy()) {
    (some(first), some(second)) if first != second => :conflict
    (some(both), some(_)) => if @shows_slip() { :shaky(both) } else { :sure(both) }
    (some(first), none) => @judge_lone(first, first_age, context)
    (none, some(second)) => @judge_lone(second, second_age, context)
    (none, none) => :lost
  }
}

spec fn DelayLine.spoiled_around(self, age: Int) -> Int {
  require 2 <= age <= 9

  [-2, -1, 1, 2].count(step => decode(@word(age + step)) is none)
}

// Whether the latest words make better sense at another alignment. Copies that agree don't rule
// that out, since two that are read out of step still share most of their bits.
pub fn DelayLine.shows_slip(self) -> Bool {
  claim if @valid_words(0) <= 3 and not result {
    every offset in 1..10 { @valid_words(offset) < 5 }
  }

  // It takes two invalid words, or a conflict in the next symbol.
  claim if result and @valid_words(0) >= 4 {
    @first_copy(1) is some(first) and @second_copy(1) is some(second) and first != second
  }

  if @seems_swapped() { return true }
  needed = max(@valid_words(0) + lead_to_doubt, valid_words_to_doubt)
  needed <= 5 and [1, 2, 3, 4, 5, 6, 7, 8, 9].any(offset => @valid_words(offset) >= needed)
}

// A slip of a whole word leaves the words valid. But the next pair conflicts, and the pair that's
// one slot before it agrees.
fn DelayLine.seems_swapped(self) -> Bool {
  (some(first), some(second)) = (@first_copy(1), @second_copy(1)) else return false
  swapped = @word(second_age - 1)
  first != second and decode(swapped) is not none and swapped == @word(first_age - 1)
}

// One word of static in 32 is valid, so a lone copy isn't enough by itself. But a fade that reaches
// both copies spoils the words between them too, and so leaves too few witnesses. The neighbors
// can't reveal two brief fades, one on each copy, so text also needs the other copy to be close.
fn DelayLine.judge_lone(self, symbol: Symbol, age: Age, context: Context) -> Reading {
  require age == first_age or age == second_age

  if @shows_slip() { return :shaky(symbol) }

  // A false start or end would pass half a bulletin off as whole. A real start follows the calling
  // signal, and a real sign-off repeats its symbol.
  is_near_miss = @differing_bits() == 1
  is_plausible = match symbol {
    :start => context.follows_calling
    :end => @is_end_next() and (is_near_miss or not context.is_in_number)
    else => is_near_miss
  }

  if not is_plausible { return :shaky(symbol) }

  neighbors = [age - 2, age - 1, age + 1, age + 2]
  valid = neighbors.count(neighbor => decode(@word(neighbor)) is not none)
  if valid + Int(is_near_miss) >= witnesses_needed { :sure(symbol) } else { :shaky(symbol) }
}

fn DelayLine.is_end_next(self) -> Bool { @first_copy(1) is :end or @second_copy(1) is :end }

// Counts the valid words among five in a row, the last of which ended `offset` bits ago.
pub fn DelayLine.valid_words(self, offset: Offset) -> Int {
  claim result == range_list(0, 5).count(age => decode(@word(age, offset)) is not none)

  [0, 1, 2, 3, 4].count(age => decode(@word(age, offset)) is not none)
}

// Compares the pair of words that `merge` will get to in two slots' time.
pub fn DelayLine.evidence(self) -> Evidence {
  match (decode(@word(slots_apart)), decode(@word(0))) {
    (some(first), some(second)) => if first == second { :for_it } else { :against }
    (some(_), none) | (none, some(_)) => :neutral
    (none, none) => :against
  }
}
