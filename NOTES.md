# Notes

## Open questions
- **Which losses "might have been a shift"?** Here, all of them, and every disagreement too, even
  between two letters. If one copy turned into another word, the other may have done so as well.
- **Is a character with one valid copy also trusted?** It's always printed, but static sometimes
  makes a valid word. So it's flagged if the signal around that copy was bad, or if it may be in a
  position and the other copy is more than one bit off. It then counts as a loss that might have
  been a shift. A shift that arrives that way takes effect, but doesn't end the flagging.
- **Should every character that was heard only once be flagged?** The spec gives no format for a
  position, so the receiver guards each number, the text next to it and any word of one letter (see
  below). Other words aren't guarded, so that a short fade heals without a trace. But two brief
  fades, one on each copy, can then turn `0.4 KT SW` into `0.4 KT SE`, or `15 MIN N` into
  `15 MIN NE`, with no mark. So can one fade that hides a slip of a whole character. Flagging every
  lone copy that's more than a bit from the other would leave 83% of the default link's text
  unflagged, and not 86%. The README's 68 unmarked errors would fall to 4.
- **Should a bulletin carry a checksum?** It has none, so a slip of whole characters can't be
  noticed if the same three or four symbols come before both of its ends. `0000 UTC` prints as
  `000 UTC`, and 580 bits dropped from the lines `TO 78-15.2N 015-30.5E` and `TO 78-15.2N 016-05.0E`
  leave just the second. That breaks rule 1, though `link` slips only a bit at a time. A checksum
  would also expose a false sign-off, which about five fades in a million make, but it would change
  what's on the air.
- **Should bulletins be numbered?** The receiver can't notice one that it misses altogether. And if
  one fade takes a sign-off and the next start, it prints the two as one, with `_` marks between.

## Rules that must always hold
1. A fade or a slip doesn't change a position without leaving a mark.
2. Once the receiver is aligned, a character with one valid copy and one invalid copy is printed.
3. Two valid copies that disagree give a doubt mark, and never a guess.
4. After a loss that might have been a shift, text is flagged until the next shift arrives.
5. A clean signal prints just what was sent, whichever bit it starts on.
6. After a slip, the receiver finds the alignment again by itself.
7. Decoding takes a few dozen bytes of state, however long the signal is.
8. One word of static never makes part of a bulletin look like a whole one.

## Other rules
- The receiver aligns on three agreeing pairs of copies, and prints from the third. So a slip or a
  late start costs a few characters.
- It takes two conflicts to make it swap first and second copies. Losses never do. It keeps its
  word boundaries while two of the last five words are valid.
- It doubts a symbol, even if its copies agree, when a slip shows: other word boundaries have four
  or five valid words in the last five, and two more than its own, or else the next pair conflicts
  while the swapped pair agrees.
- It keeps its alignment through a fade. After 32 losses or conflicts with no sure character, it
  ends the bulletin with `~`. If the signal returns, the rest prints as a new one that begins `[~`.
- A loss in the calling signal prints its marks as a bulletin of their own, since the receiver can't
  know that it wasn't text. If the signal stops there, once the receiver has aligned, it prints `[~]`.
- A sign-off takes two valid end words: both copies of one symbol, or one each of two in a row.
- A start takes both its copies, or one right after the calling signal.
- A number includes the word after its last figure on the same line, such as a position's N, S, E
  or W, and the space that ends that word. The four symbols ahead of a shift to figures, and a
  word of one letter, are treated as numbers too.
- Brackets never span a line, and a blank line follows each bulletin. A line inside one that
  would be blank gets `[]`.
- `send` sends nothing if the text has a character that the code lacks, and names its line.
- `receive` stops at a byte that isn't a bit or white space, after printing what it heard before it.
- `link` puts up to 200 bits of static before and after the signal, whatever its settings.
