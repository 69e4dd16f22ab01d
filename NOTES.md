# Notes

## Open questions
None.

## Rules that must always hold
1. A fade or a slip doesn't change a position without leaving a mark, except where the damaged
   signal passes for a good one. The receiver doesn't try to guess at these:
   - A slip of whole characters in text that repeats can drop text, or repeat it.
   - Static can fake a sign-off, which cuts the bulletin short.
   - A bulletin can be missed altogether, and a fade can join two into one.
   - Static, wrong bits or words that are read out of step can turn one copy into another valid
     word, and leave the other copy within a bit of that word.
2. Once the receiver is aligned, a character with one valid copy and one invalid copy is printed,
   though it may be flagged.
3. Two valid copies that disagree give a doubt mark, and never a guess.
4. Every loss and every conflict might have been a shift, and so might a doubtful symbol. After one,
   text is flagged until a shift arrives that isn't itself in doubt.
5. A clean signal prints just what was sent, whichever bit it starts on.
6. After a slip, the receiver finds the alignment again by itself, in tables as in prose.
7. Decoding takes a few dozen bytes of state, however long the signal is. `combine` has no such
   limit.
8. One word of static never makes part of a bulletin look like a whole one.
9. No character is printed unflagged unless it was heard twice, with at most one bit of difference.
   The same goes for a shift that ends the flagging.
10. One wrong bit in an otherwise clean bulletin leaves no mark.
11. Nothing is printed as confirmed unless its number and text match a seal that was heard.
12. No character is made up to fit a check. Each was heard at its place in some copy, in either
    shift.
13. A bulletin that `send` now seals is always confirmed over a clean link, however its log's lines
    are padded or trimmed.
14. A log gives the same entries and exit code with either kind of line end.
15. No space is taken for padding if a character or a mark follows it on its line, other than more
    spaces.
16. `combine` hides no unflagged text. Each stretch is in a copy that it prints, or in a confirmed
    bulletin or its seal.

## Other rules
- A doubtful shift still takes effect.
- A bulletin has a number and a check only if it's sent with `--number`. To `receive`, a seal is
  ordinary text.
- The receiver aligns on three agreeing pairs of copies, and prints from the third. So a slip or a
  late start costs a few characters.
- It takes two conflicts to make it swap first and second copies. Losses never do. If a sure
  character comes between them, all four of their words must agree with their swapped partners, and
  no swapped pair may fail meanwhile. The text then resumes at the second `?`, so up to two
  characters are printed on both sides of the `~`.
- It keeps its word boundaries while two of the last five words are valid. That rises to four after
  a loss or a conflict, if other boundaries have five valid words, and seven agreeing pairs.
- It doubts a symbol, even if its copies agree, when a slip shows: other word boundaries have four
  or five valid words in the last five, and two more than its own, or else the next pair conflicts
  while the swapped pair agrees.
- It keeps its alignment through a fade. After 32 losses or conflicts with no sure character, it
  ends the bulletin with `~`. If the signal returns, the rest prints as a new one that begins `[~`.
- A doubtful symbol doesn't count as a loss, and doesn't start the count of losses again either.
- A loss in the calling signal prints its marks as a bulletin of their own, since the receiver can't
  know that it wasn't text. If the signal stops there, once the receiver has aligned, it prints `[~]`.
- A sign-off takes two valid end words: both copies of one symbol, or one each of two in a row. In a
  number, a lone end must also be one bit from its other copy. A number includes the word after its
  last figure on the same line, such as a position's N, S, E or W.
- A start takes both its copies, or one right after the calling signal.
- A lone start or end is doubted if one of the four words around it is invalid, or two if its other
  copy is just one bit off.
- When the signal ends, the receiver takes what's missing for zeros. So a copy that lacks only its
  last few bits can still count as heard.
- Brackets never span a line, and a blank line follows each bulletin. A line inside one that
  would be blank gets `[]`.
- `send` sends nothing if the text has a character that the code lacks, and names its line.
- `receive` stops at a byte that isn't a bit or white space, after printing what it heard before it.
- `link` puts up to 200 bits of static before and after the signal, whatever its settings.
- Anything shaped like a seal counts as one, even in the middle of a line, with more digits after
  it, or with a number or a check that `send` never makes, such as 000.
- A seal is wholly outside brackets if each of its characters is. A `[` that isn't closed lasts to
  the end of its line. A `]` that closes nothing is part of its stretch, so a copy that has one and
  bears a seal is printed.
- `combine` confirms only text that `send` could have sealed: one or more whole lines, with no blank
  line, mark or seal.
- `combine` uses a copy with damaged seals, or none, if its text is like the others'. It doesn't
  borrow from a copy that bears only another bulletin's seal. A seal within four characters of this
  bulletin's may be its own, misheard.
- A seal isn't pieced together. Some copy has to bear it whole, in the right shift.
- The line end that `receive` adds after a cut-off bulletin's `~` doesn't count as heard.
- If `combine` has nothing to print, it says on standard error that no bulletin was heard.
- Two different texts that match the same seal are both confirmed, if each has a whole copy.
- If the log's last line has no line end, `combine` adds one. A carriage return that's the log's last
  byte is refused, and so is one that has padding between it and the line feed.
- For rule 12, a space at the end of a line counts as heard only if that copy's line has it in the log.
