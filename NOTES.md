# Notes
These rules use README.md's terms. A *symbol* is what a code word stands for. A *loss* is a symbol
with no valid copy, a *conflict* is one whose two valid copies disagree, and a *lone* symbol has just
one valid copy. A symbol is *sure* if it was read with no doubt.

## Rules that must always hold
1. A fade or a slip doesn't change a position without leaving a mark, except where the damaged
   signal passes for a good one. The receiver doesn't try to guess at these:
   - A slip of whole characters in text that repeats can drop text, or repeat it.
   - Static can fake a sign-off, which cuts the bulletin short.
   - A bulletin can be missed altogether, and a fade can join two into one.
   - Static, wrong bits or words that are read out of step can turn one copy into another valid
     word, and leave the other copy within a bit of that word.
2. Once the receiver is aligned, a character with one valid copy and one invalid copy is printed,
   though it may be flagged.
3. Two valid copies that disagree give a doubt mark, and never a guess.
4. Every loss and every conflict might have been a shift, and so might a doubtful symbol. After one,
   text is flagged until a shift arrives that isn't itself in doubt. That shift, like every unflagged
   character, must have been heard twice, with at most one bit of difference.
5. A clean signal prints just what was sent, whichever bit it starts on, and one wrong bit in an
   otherwise clean bulletin leaves no mark.
6. After a slip, the receiver finds the alignment again by itself, in tables as in prose.
7. Decoding takes a few dozen bytes of state, however long the signal is. `combine` has no such
   limit.
8. One word of static never makes part of a bulletin look like a whole one.
9. Nothing is printed as confirmed unless its number and text match a seal that was heard.
10. No character is made up to fit a check. Each was heard at its place in some copy, in either
    shift. A space at the end of a line counts only if that copy's line has it in the log.
11. A bulletin that `send` now seals is always confirmed over a clean link, however its log's lines
    are padded or trimmed.
12. A log gives the same entries and exit code with either kind of line end.
13. A space is taken for padding only if nothing but spaces follows it on its line.
14. `combine` hides no unflagged text. Each stretch is in a copy that it prints, or in a confirmed
    bulletin or its seal.

## Other rules
### `send` and `link`
- `send` sends nothing if the text has a character that the code lacks, and names its line.
- `link` puts up to 200 bits of static before and after the signal, whatever its settings.

### `receive`
- It aligns on three agreeing pairs of copies, and prints from the third.
- It takes two conflicts to make it swap first and second copies. Losses never do. If a sure
  character comes between them, all four of their words must agree with their swapped partners, and
  no swapped pair may fail meanwhile. The text then resumes at the second `?`, so up to two
  characters are printed on both sides of the `~`.
- A *miss* is a loss or a conflict since the last sure symbol. It moves its word boundaries after two
  misses, if four of the last five words are invalid. One miss and two invalid words are enough if
  the new boundaries have five valid words, and seven agreeing pairs.
- It keeps its alignment through a fade, but after 32 misses it ends the bulletin with `~`. If the
  signal returns, the rest prints as a new one that begins `[~`.
- It doubts a symbol, even if its copies agree, when a slip shows: other word boundaries have four
  or five valid words in the last five, and two more than its own, or else the next pair conflicts
  while the swapped pair agrees.
- A doubtful shift still takes effect.
- A lone start counts only right after the calling signal, and a lone end only if a copy of the next
  symbol is an end too. Either is doubted if one of the four words around it is invalid, or two if
  its other copy is just one bit off. In a number, a lone end must be one bit from its other copy. A
  number includes the word after its last figure on the same line, such as a position's N or E.
- A loss in the calling signal prints its marks as a bulletin of their own, since the receiver can't
  know that it wasn't text. If the signal stops there, once the receiver has aligned, it prints `[~]`.
- When the signal ends, it takes what's missing for zeros. So a copy that lacks only its last few
  bits can still count as heard.
- A seal prints as ordinary text. Brackets never span a line, and a blank line follows each bulletin.
  A line inside one that would be blank gets `[]`.
- It stops at a byte that isn't a bit or white space, after printing what it heard before it.

### `combine`
- A line with nothing but padding separates copies, and the last line needs no line end. An
  unconfirmed copy is printed without its padding, and with plain line ends.
- A `[` that isn't closed lasts to the end of its line. A `]` that closes nothing is part of its
  stretch, so a copy that has one and bears a seal is printed. The spaces at a stretch's ends don't
  count, and the rest of it has to appear unbroken.
- Anything shaped like a seal counts as one, even in the middle of a line, with more digits after
  it, or with a number or a check that `send` never makes, such as 000. It's unflagged if each of its
  characters is. It's never pieced together, so some copy has to bear it whole, in the right shift.
- It confirms only text that `send` could have sealed: one or more whole lines, with no blank line,
  mark or seal.
- Two different texts that match the same seal are both confirmed, if each has a whole copy.
- It uses a copy with damaged seals, or none, if its text is like the others'. It doesn't borrow from
  a copy that bears only another bulletin's seal. A seal within four characters of this bulletin's
  may be its own, misheard.
- It cuts copies into pieces at their seals. It tries a bulletin's best 64 pieces eight at a time,
  and only then the best 32 together.
- The line end that `receive` adds after a cut-off bulletin's `~` doesn't count as heard.
- In looking for sealed end spaces, it takes a log or a copy for padded if spaces follow each seal
  that has a line to itself.
- If it has nothing to print, it says on standard error that no bulletin was heard.
