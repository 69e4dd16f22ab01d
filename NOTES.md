# Notes

## Open questions
- **Which losses "might have been a shift"?** Here, all of them, and every disagreement too, even
  between two letters. If one copy turned into another word, the other may have done so as well.
- **Is a character with one valid copy also trusted?** It's always printed, but static sometimes
  makes a valid word. So it's flagged if the signal around that copy was bad, or if it's in a number
  and the other copy is more than one bit off. It then counts as a loss that might have been a
  shift. A shift that arrives that way takes effect, but doesn't end the flagging.

## Rules that must always hold
1. A fade or a slip doesn't change a position without leaving a mark.
2. Once the receiver is aligned, a character with one valid copy and one invalid copy is printed.
3. Two valid copies that disagree give a doubt mark, and never a guess.
4. After a loss that might have been a shift, text is flagged until the next shift arrives.
5. A clean signal prints just what was sent, whichever bit it starts on.
6. After a slip, the receiver finds the alignment again by itself.
7. Decoding takes a few dozen bytes of state, however long the signal is.
