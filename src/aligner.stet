// Finds where the words begin, and which copy is which.
//
// A symbol comes every 20 bits, so there are 20 alignments, and each bit tests one of them. The
// receiver keeps to its alignment through a fade, so that it can read the first copy that gets
// through. It moves only when its own alignment is failing and another one is working.
//
// One of the others is a whole word away. It has the same word boundaries, but takes first copies
// for second ones, and `should_swap` decides on it. `should_move_boundaries` decides on the rest.

must not panic

import ./code
import ./delay_line { DelayLine, Evidence, Reading }
import ./swap_watch { SwapWatch }

pub const period = 2 * code.word_bits

// This many agreeing pairs, with nothing against them in between, make an alignment convincing.
const streak_needed = 3

// With four more in a row, it's compelling. A lone copy takes those four away again.
const compelling_streak = 7
const streak_bits = 3

// One conflict could be static.
const conflicts_to_swap = 2

// After this many misses, the word boundaries give way to a convincing alignment, unless this many
// of the last five words are valid. One valid word wouldn't do, since a receiver that's out of step
// finds a word in four valid in the calling signal.
const misses_to_move = 2
const valid_words_to_stay = 2

// They give way to a compelling alignment after a single miss, unless this many are valid.
const valid_words_to_resist = 4

const misses_to_give_up = 32

type Streaks = u64 where it < 1 << (streak_bits * period)
type Countdown = u8 where 1 <= it <= period
type Misses = u8 where it <= misses_to_give_up

pub type Event =
  | nothing
  | pair_ready  // the delay line holds both copies of the next symbol
  | found       // it had no alignment, and now has one
  | slipped     // it moved to another alignment
  | gave_up     // the signal has gone

pub type Aligner {
  // A shift register with each alignment's streak. The one that the next bit tests is at the top.
  streaks: Streaks = 0,
  // The bits until the next pair is ready, or none if there's no alignment.
  pub readonly countdown: Countdown? = none,
  // The losses and conflicts since the last sure reading.
  pub readonly misses: Misses = 0,
  // The conflicts among those.
  pub readonly conflicts: Misses = 0,
  // This keeps track of conflicts that have sure readings between them.
  pub readonly swap_watch: SwapWatch = SwapWatch.new(),
}
  claim @conflicts <= @misses

pub fn Aligner.new() -> Aligner { Aligner {} }

// Call this for each bit, once it's in the line.
pub fn Aligner.step(edit self, evidence: Evidence, line: DelayLine) -> Event {
  claim (result is :pair_ready) == (old @countdown == 1)
  claim if result is :pair_ready | :found | :slipped { @countdown == period }

  // It leaves an alignment that has missed less than twice only for one that's plainly better.
  claim if old @countdown is some(left) and left > 1 and old @misses < 2 {
    (result is :nothing and @countdown == left - 1 and @misses == old @misses)
      or (result is :slipped and tests_swap(left) and (old @swap_watch).conflicts() >= 2)
      or (result is :slipped and old @misses == 1 and is_outdone(line, bits_past_boundary(left)))
  }

  streak = @extend_streak(evidence)
  is_convincing = streak >= streak_needed and evidence is :for_it
  left = @countdown else return if is_convincing { @align(:found) } else { :nothing }
  if left == 1 {
    @countdown = period
    return :pair_ready
  }

  bits_ago = u8(period + 1 - left)
  should_move = if bits_ago == code.word_bits {
    @should_swap(evidence, is_convincing)
  } else {
    is_convincing and @should_move_boundaries(bits_ago, streak, line)
  }

  if should_move { return @align(:slipped) }
  if @misses == misses_to_give_up {
    @countdown = none
    return :gave_up
  }

  @countdown = left - 1
  :nothing
}

// Weighs the latest swapped pair, and returns whether to swap the copies.
fn Aligner.should_swap(edit self, swapped: Evidence, is_convincing: Bool) -> Bool {
  // Text that repeats seven symbols later also agrees with the copies swapped. A loss says nothing
  // for that, since it would leave the same words invalid. A real swap brings conflicts.
  if is_convincing and @conflicts >= conflicts_to_swap { return true }

  // In a table they come one at a time, and the sure readings between them clear that count.
  @swap_watch.weigh(swapped)
}

// Whether to leave this alignment, whose last pair was ready that many bits ago, for a convincing
// one with other word boundaries, which has that streak.
fn Aligner.should_move_boundaries(self, bits_ago: Countdown, streak: u64, line: DelayLine) -> Bool {
  if @misses == 0 { return false }

  // A run of one character can also agree with itself when it's read out of step.
  valid_words = line.valid_words(bits_ago % code.word_bits)
  if @misses >= misses_to_move and valid_words < valid_words_to_stay { return true }

  // So among such runs, wrong boundaries may fail only briefly, where one run gives way to the
  // next.
  streak == compelling_streak and valid_words < valid_words_to_resist and line.valid_words(0) == 5
}

// Whether a bit that arrives with that countdown tests the swapped copies. A pair is ready at a
// countdown of 1, and this is one word before it.
pub spec fn tests_swap(countdown: Int) -> Bool { countdown == 11 }

// How many bits ago the receiver's last word ended, once a bit has arrived with that countdown.
pub spec fn bits_past_boundary(countdown: Int) -> Int { (21 - countdown) % 10 }

// Whether the last five words are all valid, but two aren't at boundaries that many bits earlier.
pub spec fn is_outdone(line: DelayLine, offset: Int) -> Bool {
  0 <= offset < 10 and line.valid_words(offset) <= 3 and line.valid_words(0) == 5
}

// Returns the new streak of the alignment that this bit tests.
fn Aligner.extend_streak(edit self, evidence: Evidence) -> u64 {
  top = streak_bits * (period - 1)
  streak: u64 = match evidence {
    :for_it => min((@streaks >> top) + 1, compelling_streak)
    :neutral => min(@streaks >> top, streak_needed)
    :against => 0
  }

  @streaks = ((@streaks % (1 << top)) << streak_bits) + streak
  streak
}

// The evidence runs one symbol ahead of the merge, so the pair that settled it is still to be read.
fn Aligner.align(edit self, event: Event) -> Event {
  @countdown = period
  @forget_misses()
  @swap_watch = SwapWatch.new()
  event
}

// Call this with the reading of each pair that was ready.
pub fn Aligner.note(edit self, reading: Reading) {
  // A symbol with one valid copy never counts against the alignment.
  claim if reading is :sure(_) | :shaky(_) { @misses <= old @misses }
  claim reading is :sure(:end) or @countdown == old @countdown

  match reading {
    :sure(:end) => @countdown = none  // Only static follows a sign-off.
    :sure(_) => @forget_misses()
    :shaky(_) => {}
    :conflict | :lost => @misses = min(@misses + 1, misses_to_give_up)
  }

  if reading is :conflict {
    @conflicts = min(@conflicts + 1, misses_to_give_up)
    @swap_watch.note_conflict()
  }
}

fn Aligner.forget_misses(edit self) {
  @misses = 0
  @conflicts = 0
}
