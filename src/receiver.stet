// The whole decoder. It takes a bit at a time, and answers each with at most one stroke.

must not panic

import ./aligner { Aligner, bits_past_boundary, is_outdone, tests_swap }
import ./code { Symbol }
import ./delay_line { DelayLine, Reading }
import ./teleprinter { Stroke, Teleprinter, gap_mark }

// After this much silence, every first copy that was heard has reached the merge.
const draining_bits = (code.slots_apart + 2) * code.word_bits

pub type Receiver {
  line: DelayLine,
  aligner: Aligner,
  teleprinter: Teleprinter,
  // Every character so far, flagged or not, without the marks. Only the proofs keep this.
  text: ProofOnly<List<u8>> = proof_only([]),
}
  claim if ends_in_number(@text) { @teleprinter.place is not :outside_number }
  claim if ends_in_number(@text) and @teleprinter.place is :in_suffix { ends_in_letter(@text) }

pub fn Receiver.new() -> Receiver {
  Receiver { line: DelayLine.new(), aligner: Aligner.new(), teleprinter: Teleprinter.new() }
}

pub fn Receiver.hear(edit self, bit: Bool) -> Stroke {
  claim never allocates

  // The line holds the last 120 bits, and text comes only from a pair of copies that's due.
  claim @line.bit(0) == bit
  claim every age in 1..120 { @line.bit(age) == (old @line).bit(age - 1) }
  claim (old self).is_due() or result is :nothing | :flagged('~') | :cut

  // Until it misses twice, or hears a sign-off, an aligned receiver reads a pair every 20 bits,
  // unless two conflicts point to a swap, or it has missed once and other boundaries are better.
  claim if old @aligner.countdown is some(left) and old @aligner.misses < 2 {
    @is_in_step_with(old self)
      or result is :end
      or (tests_swap(left) and (old self).suspect_conflicts() >= 2)
      or (old @aligner.misses == 1 and is_outdone(@line, bits_past_boundary(left)))
  }

  // It always takes signs of a slip to move it: two conflicts to swap the copies, or invalid words
  // to move the word boundaries. It gives up only at 32 misses.
  claim if old @aligner.countdown is some(left) and not @is_in_step_with(old self) {
    match result {
      :flagged('~') => if tests_swap(left) {
        old @aligner.conflicts >= 2 or (old self).suspect_conflicts() >= 2
      } else {
        (old @aligner.misses >= 2 and @line.valid_words(bits_past_boundary(left)) <= 1)
          or (old @aligner.misses >= 1 and is_outdone(@line, bits_past_boundary(left)))
      }
      :cut => old @aligner.misses == 32
      :end => true
      else => false
    }
  }

  claim if (old self).is_due() and @copies_disagree() {
    @aligner.conflicts <= old @aligner.conflicts + 1
      and @suspect_conflicts() <= (old self).suspect_conflicts() + 1
  } else {
    @aligner.conflicts <= old @aligner.conflicts
      and @suspect_conflicts() <= (old self).suspect_conflicts()
  }

  // Only a loss or a conflict is a miss, and a sure character starts the count again.
  claim if (old self).is_due() and @reading(old self) is :lost | :conflict {
    @aligner.misses <= old @aligner.misses + 1
  } else {
    @aligner.misses <= old @aligner.misses
  }

  claim if (old self).is_due() and @reading(old self) is :sure(_) {
    (@aligner.misses == 0 and @aligner.conflicts == 0) or result is :end
  }

  // A character with one valid copy is printed.
  claim if (old self).is_due() and @lone_copy()?.character(old @teleprinter.shift) is some(heard) {
    result == :plain(heard) or result == :flagged(heard)
  }

  // So is one whose copies agree.
  claim if (old self).is_due() and @agreed()?.character(old @teleprinter.shift) is some(heard) {
    result == :plain(heard) or result == :flagged(heard)
  }

  // Two valid copies that disagree give a doubt mark, and so do two invalid ones.
  claim if (old self).is_due() and @copies_disagree() { result == :flagged('?') }
  claim if (old self).is_due() and @is_lost() { result == :flagged('_') }

  // A doubt shows on the page, even if it's about a symbol that prints nothing.
  claim if (old self).is_due() and @reading(old self) is not :sure(_) {
    result is :flagged(_) | :unseen
  }

  // Whatever might have hidden a shift starts the flagging, and only a sure shift ends it.
  claim if (old self).is_due() and @reading(old self) is not :sure(_) { @teleprinter.is_flagged }
  claim if result is :flagged(_) | :unseen { @teleprinter.is_flagged }
  claim if @aligner.countdown is not none and not @is_in_step_with(old self) {
    @teleprinter.is_flagged
  }

  claim if (old self).is_due() and @reading(old self) is :sure(:letters | :figures) {
    not @teleprinter.is_flagged and @reading(old self) == :sure(@teleprinter.shift.symbol())
  } else {
    if old @teleprinter.is_flagged { @teleprinter.is_flagged and result is not :plain(_) }
  }

  // When there's no doubt, the character isn't flagged.
  claim if (old self).is_due()
      and not old @teleprinter.is_flagged
      and @reading(old self) is :sure(sure) {
    if sure.character(old @teleprinter.shift) is some(heard) { result == :plain(heard) }
  }

  // Nobody reads unflagged text that wasn't heard for sure, or that a doubtful shift has changed.
  claim if result is :plain(printed) {
    @reading(old self) is :sure(symbol) and symbol.character(old @teleprinter.shift) == printed
  }

  // Nor is anything believed while the latest words are plainly at other boundaries.
  claim if result is :plain(_) | :start | :end and @line.valid_words(0) <= 3 {
    every offset in 1..10 { @line.valid_words(offset) < 5 }
  }

  claim if @teleprinter.shift != old @teleprinter.shift and not @teleprinter.is_flagged {
    @reading(old self) == :sure(@teleprinter.shift.symbol())
  }

  // An unflagged character was heard twice, with at most one bit of difference. So was a shift that
  // ends the flagging, and any that leaves no mark, since it may be in place of a character.
  claim if result is :plain(_) { @line.differing_bits() <= 1 }
  claim if old @teleprinter.is_flagged and not @teleprinter.is_flagged {
    (old self).is_due() and @line.differing_bits() <= 1
  }

  claim if (old self).is_due() and result is :nothing { @line.differing_bits() <= 1 }

  // So was a sign-off that would cut a number short: in the figures shift, or after a figure, up to
  // the end of the next word of letters.
  claim @text == old @text + characters(result)
  claim if result is :end and (ends_in_number(old @text) or old @teleprinter.shift is :figures) {
    @line.differing_bits() <= 1
  }

  // One word can't sign a bulletin off, and two that agree do, unless a slip shows.
  claim if result is :end { @ends_heard() >= 2 }
  claim if (old self).is_due() and @agreed() is :end and not @line.shows_slip() { result is :end }

  // Nor can one word start a bulletin, except right after the two shifts that end a calling signal.
  claim if (old self).is_due() and @agreed() is :start and not @line.shows_slip() {
    result is :start
  } else {
    if result is :start {
      @lone_copy() is :start
        and old @teleprinter.before_latest is :figures
        and old @teleprinter.latest is :letters
    }
  }

  claim if (old self).is_due() {
    @teleprinter.before_latest == old @teleprinter.latest
      and (@teleprinter.latest is none
        or @teleprinter.latest == @line.first_copy()
        or @teleprinter.latest == @line.second_copy())
  } else {
    @teleprinter.before_latest == old @teleprinter.before_latest
      and @teleprinter.latest == old @teleprinter.latest
  }

  @line.push(bit)
  match @aligner.step(@line.evidence(), @line) {
    :nothing => :nothing
    :pair_ready => {
      reading = @line.merge(@teleprinter.context())
      @aligner.note(reading)
      stroke = @teleprinter.strike(reading)
      @text = proof_only(@text + characters(stroke))
      stroke
    }
    :found => {
      @teleprinter.lose_track()
      :nothing
    }
    :slipped => {
      @teleprinter.lose_track()
      :flagged(gap_mark)
    }
    :gave_up => :cut
  }
}

// Call this when the signal ends, to get what's still in the delay line.
pub fn Receiver.finish(edit self, print: fn(Stroke)) {
  for _ in 0..draining_bits { print(@hear(false)) }
  if @aligner.countdown is not none { print(:cut) }  // A sign-off would have ended the alignment.
}

// Whether the receiver is aligned, and the next bit brings a pair of copies to the merge.
spec fn Receiver.is_due(self) -> Bool { @aligner.countdown == 1 }

// Whether it has the alignment that it had one bit ago.
spec fn Receiver.is_in_step_with(self, before: Receiver) -> Bool {
  before.aligner.countdown is some(left)
    and @aligner.countdown == (if left == 1 { 20 } else { left - 1 })
}

// The conflicts that still point to swapped copies, even after a sure character.
spec fn Receiver.suspect_conflicts(self) -> Int { @aligner.swap_watch.conflicts() }

// What the merge made of the copies, in the call that started from `before`.
spec fn Receiver.reading(self, before: Receiver) -> Reading {
  @line.merge(before.teleprinter.context())
}

// What a stroke prints, unless that's a mark.
spec fn characters(stroke: Stroke) -> [u8] {
  match stroke {
    :plain(character) => [character]
    :flagged(character) if character is not '?' | '_' | '~' => [character]
    else => []
  }
}

// Punctuation counts, since it's in the figures shift.
spec fn is_figure(character: u8) -> Bool { character is not 'A'..='Z' | ' ' | '\n' }

spec fn ends_in_letter(text: [u8]) -> Bool { text.last() is some('A'..='Z') }

// Whether the last line has a figure, and after it only spaces and then letters, if anything.
spec fn ends_in_number(text: [u8]) -> Bool {
  last = text.last() else return false
  before = text[..text.size - 1]
  if last == '\n' or (last == ' ' and ends_in_letter(before)) { return false }
  is_figure(last) or ends_in_number(before)
}

// How many copies of the symbol that's due, and of the next one, are the end symbol.
spec fn Receiver.ends_heard(self) -> Int {
  Int(@line.first_copy() is :end)
    + Int(@line.second_copy() is :end)
    + Int(@line.first_copy(ahead: 1) is :end)
    + Int(@line.second_copy(ahead: 1) is :end)
}

spec fn Receiver.agreed(self) -> Symbol? {
  if @line.first_copy() == @line.second_copy() { @line.first_copy() } else { none }
}

spec fn Receiver.lone_copy(self) -> Symbol? {
  if @line.first_copy() is none { return @line.second_copy() }
  if @line.second_copy() is none { @line.first_copy() } else { none }
}

spec fn Receiver.copies_disagree(self) -> Bool {
  @line.first_copy() is some(first) and @line.second_copy() is some(second) and first != second
}

spec fn Receiver.is_lost(self) -> Bool {
  @line.first_copy() is none and @line.second_copy() is none
}
