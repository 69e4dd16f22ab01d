# Notes

## Open questions
- **Which losses "might have been a shift"?** Here, all of them, and every disagreement too, even
  between two letters. If one copy turned into another word, the other may have done so as well.
- **Is a character with one valid copy also trusted?** It's always printed, but static sometimes
  makes a valid word. So it's flagged if the signal around that copy was bad, or if it may be in a
  position and the other copy is more than one bit off. It then counts as a loss that might have
  been a shift. A shift that arrives that way takes effect, but doesn't end the flagging.
- **Should every character that was heard only once be flagged?** Outside numbers it isn't, so that
  a short fade heals without a trace. The price is a rare misspelled word with no mark, when two
  brief fades hit the two copies of one letter.
- **How far does a position reach?** The spec gives no format, so the receiver guards each number,
  the text next to it and any letter that stands alone (see below). A word that's further off, like
  the NORTH of `78 DEG NORTH`, is guarded only as other words are. To cover every way of writing a
  position, it would have to flag every character that was heard only once.

## Rules that must always hold
1. A fade or a slip doesn't change a position without leaving a mark.
2. Once the receiver is aligned, a character with one valid copy and one invalid copy is printed.
3. Two valid copies that disagree give a doubt mark, and never a guess.
4. After a loss that might have been a shift, text is flagged until the next shift arrives.
5. A clean signal prints just what was sent, whichever bit it starts on.
6. After a slip, the receiver finds the alignment again by itself.
7. Decoding takes a few dozen bytes of state, however long the signal is.
8. One word of static never makes part of a bulletin look like a whole one.

## Other rules
- The receiver aligns on three agreeing pairs of copies, and prints from the third. So a slip or a
  late start costs a few characters.
- It takes two conflicts to make it swap first and second copies. Losses never do. It keeps its
  word boundaries while two of the last five words are valid.
- It doubts a symbol, even if its copies agree, when a slip shows: other word boundaries have four
  or five valid words in the last five, and two more than its own, or else the next pair conflicts
  while the swapped pair agrees.
- It keeps its alignment through a fade. After 32 losses or conflicts with no sure character, it
  ends the bulletin with `~`. If the signal returns, the rest prints as a new one that begins `[~`.
- A loss in the calling signal prints its marks as a bulletin of their own, since the receiver can't
  know that it wasn't text. If the signal stops there, once the receiver has aligned, it prints `[~]`.
- A sign-off takes two valid end words: both copies of one symbol, or one each of two in a row.
- A start takes both its copies, or one right after the calling signal.
- A number includes the word after its last figure on the same line, such as a position's N, S, E
  or W, and the space that ends that word. The four symbols ahead of a shift to figures, and a
  word of one letter, are treated as numbers too.
- A slip of a whole number of characters, inside a run of one repeated character, can't be noticed.
  Nor can a bulletin that's missed altogether, so bulletins should be numbered.
- Brackets never span a line, and a blank line follows each bulletin. A line inside one that would
  be blank gets `[]`.
- `send` sends nothing if the text has a character that the code lacks, and names its line.
- `receive` stops at a byte that isn't a bit or white space, after printing what it heard before it.
- `link` puts up to 200 bits of static before and after the signal, whatever its settings.
