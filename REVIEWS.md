# Reviews
The two bugs below, and the three gaps that were put to the owner, have since been mended.

## 2027-01-07, second review, of f600b70
Two bugs were found. Neither prints wrong text without a mark, or confirms it.

### Bugs
**1. After one slip in five-figure groups, `receive` doesn't recover until the bulletin ends.** Put
this in groups.txt:

    ICE EDGE LATITUDES
    78110 78140 78120 78160 78130
    78170 78150 78190 78120 78180
    78140 78110 78160 78130 78170
    78150 78180 78120 78190 78140

Then drop one bit, and leave the rest of the signal perfect:

    icerx send groups.txt | sed '11s/.//' | icerx receive

It should mark a few characters at the slip, and print the other groups as they were sent. SPEC.md
says that it "recovers after slips", NOTES.md's rule 6 says so too, and both copies of every later
character arrived intact. But not one of the 20 groups can be read, and their line ends are lost. It
prints this, with the second line wrapped here, and exits with 1:

    ICE EDGE LATITUDES
    [781__~1?0] 78[1?0] 78[1?0] 78[1?0?781?0?781?0] 78[1?0] 78[1?0] 78[1?0?781?0?781?0] 78[1?0]
    78[1?0] 78[1?0?781?0?781?0] 78[1?0] 78[1?0] 78[1?0?~40]

- Dropping any one of 854 of that signal's 3,660 bits gives eight or more `?`. The default link does it
  too, as with `link --seed 104`. With 400 such lines, one dropped bit gave 2,591 `?`.
- It was seen where each group differs from the last in one figure, in a column such as `042.6`,
  `042.9`, and for shorter stretches in a grid of mostly `99999`. It wasn't seen in groups of four or
  six, or of five random figures. In route text, a slip's `_`, `?` and `~` spanned at most 7 characters.
- A late start on a clean signal does the same: leave out the first 805 bits.
- On the default link, 506 of 5,000 bulletins of 32 such groups had 15 or more `?`, and none did with
  `--slip-every 0`. Sealed and sent twice, 830 of 999 were confirmed, against 940 or more with groups
  of four or six.

**2. Two logs that each confirm a bulletin can fail to confirm it when they're put together.**

    for seed in 20 21; do
      icerx send --number 41 --repeat 9 bulletins.txt |
        icerx link --fade-length 150 --seed $seed | icerx receive > log$seed
    done
    cat log20 log21 | icerx combine

It should confirm 041 and 042, as `combine log20` and `combine log21` each do. The joined log has
every copy that they have, and a crew that listens to a second broadcast expects to do no worse. But
in either order it prints `not confirmed: 042`, and exits with 1.

README.md does say that the search can miss a bulletin that's all there, but not that more copies make
that likelier, and here they do so steadily. Of 999 five-line route bulletins on that link:

| Copies of each | 9 | 18 | 27 | 36 | 45 | 72 |
|-|-|-|-|-|-|-|
| Confirmed | 995 | 969 | 889 | 821 | 876 | 933 |

On the default link, all 999 were confirmed at each of those counts.

### For the owner
**A plain bulletin that quotes a confirmed seal is hidden, even on a clean link.**

    { echo 'STEER 042' | icerx send --number 41
      echo 'CANCEL #041-2726168342, HOLD POSITION' | icerx send; } | icerx receive | icerx combine

This prints only `confirmed 041` and `STEER 042`, and exits with 0. So the crew gets the canceled order,
and no sign of the cancellation. It follows the rule for leaving copies out, as the first gap in the
review below does, but it takes no fade and happens every time. `send --number` refuses such text, so
it can only be sent plain. Printing any copy that has text beyond its confirmed bulletins would close
both gaps.

### What else was tried
- One dropped bit, all through the first third of eight styles of text and table. Each left a mark.
  5,000 bulletins in each of four tabular styles, over four links: no line was wrong unless it had a
  mark, or followed a line that ended with one.
- bulletins.txt's signal cut short, and joined late, at every bit. No part of a bulletin passed for a
  whole one. A damaged log, cut at every byte from either end, confirmed nothing wrong.
- About 13,000 logs built from a known answer, with a damaged or missing seal, or two copies with one
  fault each. All were confirmed, except 77 that had one short copy with one seal, such as the text
  `#117` under the seal for 117. Those were printed as unconfirmed copies.
- 300 bulletins that share three numbers, which all came out in the right order, and 300 corrections
  that reuse a number and change just the time, where both versions were always confirmed.
- Time on very bad links, with 999 route bulletins, 200 of 50 lines, one of 10,000 lines, grids, and one
  line repeated 3,000 times, each sent nine times. The slowest `combine` took 2.2 s. Most of the very
  long ones stayed unconfirmed, as README.md warns.
- The edges of every option, Unicode blank lines, a file reached through a link, closed input and
  output, and `link` appending to its own input.

## 2027-01-07, of bbc011f
No bug was found. Two gaps could hurt a crew, and are for the owner to decide.

### For the owner
**1. `combine` can hide a bulletin that was heard, and exit with 0.**

    icerx send --number 41 bulletins.txt | icerx link --fade-length 150 --seed 9604 |
      icerx receive | icerx combine

A fade joins 041 to 042, and both of 042's seals are damaged. `receive` prints nearly all of 042,
including `HOLD[ A___79-10.0]N 018-00.0E UNTIL 0600 UTC`. `combine` prints only `confirmed 041` and
its text, and exits with 0, so the order to hold is gone with no warning.

That follows the rule that the owner gave: a copy is left out if all its seals are confirmed. But
README.md warns only of a bulletin that's *missed*, and here the crew would have read it without
`combine`. It's rare: 1 of 12,000 seeds on that link, none of 12,000 on the default link, and none of
6,000 on that link with `--repeat 3`. Should a copy be printed if it has text beyond its confirmed
bulletins?

**2. A space typed at the end of a line makes a sealed bulletin much harder to confirm.** This is the
open question in NOTES.md, and it's as README.md says. But the space can't be seen, and `send` gives
no warning. Nothing wrong is confirmed, and the exit code is 1.
- Of 999 route bulletins sent three times on the default link, all are confirmed. With one such space
  in each, 469 are, or 321 if the log is padded to 80 columns.
- Rule 13 fails on a clean link once the log is padded. `A  \nB  \nC  \nD  \nE  \n`, sent with
  `--number 41` and padded to 80 columns, gives `not confirmed: 041` and a copy that looks perfect.
- So does `STEER 042 \n`, if the terminal drops the spaces at a line's end as the log is copied.

Two other gaps that README.md names were seen too, and the owner has already accepted them: a slip of
20 bits prints `0000 UTC` as `000 UTC` with no mark, and a missed last bulletin leaves `combine`
exiting with 0.

### What was tried
- 20,000 bulletins of odd text, with runs, short repeats and spaces anywhere, over a clean link. All
  were printed and confirmed exactly.
- Each single wrong bit in 1,500 such bulletins, and 400,000 bulletins between stretches of static.
  No bulletin was changed or marked. About once in 30,000, the static printed a marked one of its own.
- Dropping, repeating, inserting, fading and zeroing 1 to 129 bits, and five lengths up to 400, at
  every bit of a bulletin with a position. No changed bulletin came out free of marks.
- 250 logs with stray marks, unmatched brackets, and dropped or repeated stretches, each also with
  mixed padding and line ends. Odd text over bad links, 999 bulletins with one text, logs wrapped at 50
  columns, and an unsealed digest that quotes 999 sealed bulletins. Nothing panicked, and no wrong text
  was seen confirmed.
- Size: 999 bulletins of 50 lines sent nine times (12 MB of log, 3.4 s), and one of 5,000 lines (0.9 s).
  As README.md warns, long text with lines that are nearly alike may stay unconfirmed: 300 lines of 70
  digits, mostly 9, did so after nine repeats.
- Empty input, a byte-order mark, carriage returns, bytes outside the code, a folder, a missing file
  and a full disk.
