// A simulated radio link. The same seed and conditions always do the same damage.

import random

// The bits of static before the signal and after it, at most.
const max_static = 200

// Each is a mean, in bits, and 0 turns that kind of damage off.
pub data Conditions { fade_every: Size, fade_length: Size, flip_every: Size, slip_every: Size }

pub type Link { conditions: Conditions, rng: random.Rng, is_fading: Bool = false }

pub fn Link.new(conditions: Conditions, seed: Int) -> Link {
  Link { conditions, rng: random.new(seed) }
}

// What a receiver hears while nobody is sending. Its length varies, so the signal may start on any
// bit.
pub fn Link.static(edit self, deliver: fn(Bool)) {
  for _ in 0..@rng.between(0, max_static) { deliver(@one_in(2)) }
}

// Delivers one bit, or none or two if the receiver's clock slips.
pub inline fn Link.carry(edit self, bit: Bool, deliver: fn(Bool)) {
  @is_fading = if @is_fading {
    not @one_in(@conditions.fade_length)
  } else {
    @conditions.fade_length > 0 and @one_in(@conditions.fade_every)
  }

  heard = if @is_fading { @one_in(2) } else { bit != @one_in(@conditions.flip_every) }
  if not @one_in(@conditions.slip_every) {
    deliver(heard)
  } else if @one_in(2) {
    deliver(heard)
    deliver(heard)
  }
}

fn Link.one_in(edit self, odds: Size) -> Bool { odds > 0 and @rng.below(odds) == 0 }
