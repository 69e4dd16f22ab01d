# Reviews

## 2027-01-07, of bbc011f
No bug was found. Two gaps could hurt a crew, and are for the owner to decide.

### For the owner
**1. `combine` can hide a bulletin that was heard, and exit with 0.**

    icerx send --number 41 bulletins.txt | icerx link --fade-length 150 --seed 9604 |
      icerx receive | icerx combine

A fade joins 041 to 042, and both of 042's seals are damaged. `receive` prints nearly all of 042,
including `HOLD[ A___79-10.0]N 018-00.0E UNTIL 0600 UTC`. `combine` prints only `confirmed 041` and
its text, and exits with 0, so the order to hold is gone with no warning.

That follows the rule that the owner gave: a copy is left out if all its seals are confirmed. But
README.md warns only of a bulletin that's *missed*, and here the crew would have read it without
`combine`. It's rare: 1 of 12,000 seeds on that link, none of 12,000 on the default link, and none of
6,000 on that link with `--repeat 3`. Should a copy be printed if it has text beyond its confirmed
bulletins?

**2. A space typed at the end of a line makes a sealed bulletin much harder to confirm.** This is the
open question in NOTES.md, and it's as README.md says. But the space can't be seen, and `send` gives
no warning. Nothing wrong is confirmed, and the exit code is 1.
- Of 999 route bulletins sent three times on the default link, all are confirmed. With one such space
  in each, 469 are, or 321 if the log is padded to 80 columns.
- Rule 13 fails on a clean link once the log is padded. `A  \nB  \nC  \nD  \nE  \n`, sent with
  `--number 41` and padded to 80 columns, gives `not confirmed: 041` and a copy that looks perfect.
- So does `STEER 042 \n`, if the terminal drops the spaces at a line's end as the log is copied.

Two other gaps that README.md names were seen too, and the owner has already accepted them: a slip of
20 bits prints `0000 UTC` as `000 UTC` with no mark, and a missed last bulletin leaves `combine`
exiting with 0.

### What was tried
- 20,000 bulletins of odd text, with runs, short repeats and spaces anywhere, over a clean link. All
  were printed and confirmed exactly.
- Each single wrong bit in 1,500 such bulletins, and 400,000 bulletins between stretches of static.
  No bulletin was changed or marked. About once in 30,000, the static printed a marked one of its own.
- Dropping, repeating, inserting, fading and zeroing 1 to 129 bits, and five lengths up to 400, at
  every bit of a bulletin with a position. No changed bulletin came out free of marks.
- 250 logs with stray marks, unmatched brackets, and dropped or repeated stretches, each also with
  mixed padding and line ends. Odd text over bad links, 999 bulletins with one text, logs wrapped at 50
  columns, and an unsealed digest that quotes 999 sealed bulletins. Nothing panicked, and no wrong text
  was seen confirmed.
- Size: 999 bulletins of 50 lines sent nine times (12 MB of log, 3.4 s), and one of 5,000 lines (0.9 s).
  As README.md warns, long text with lines that are nearly alike may stay unconfirmed: 300 lines of 70
  digits, mostly 9, did so after nine repeats.
- Empty input, a byte-order mark, carriage returns, bytes outside the code, a folder, a missing file
  and a full disk.
