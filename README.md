# icerx: a twice-sent ice bulletin receiver

A radio teleprinter receiver for a link that fades. Every character is sent twice. The receiver
finds the bit alignment and which copy is which, merges the copies, recovers after slips, and prints
bulletins with its doubts marked. It decodes with at most 48 bytes of state. A sender and a
simulated link come with it, and so does a combiner, which makes one confirmed copy of a bulletin
out of its damaged repeats.

    stet build -o tmp/icerx
    tmp/icerx send bulletins.txt | tmp/icerx receive
    tmp/icerx send bulletins.txt | tmp/icerx link --seed 3 | tmp/icerx receive

The last of those begins:

    ICE ROUTE BULLETIN 41 FOR POLAR TERN
    PROCEED TO 78-15.2N 015-30.5E, THEN STEER 042
    LEAD OPEN [?ROM 78-40.0]N 016-05.0E TO 79-[02.__~/] 017-11.0E

| Mark | Meaning |
|-|-|
| `[…]` | Flagged. It's the best reading, but it may be wrong, or in the wrong shift. |
| `_` | Neither copy of a character was valid. |
| `?` | Both copies were valid, and they disagreed. |
| `~` | Text may be missing: after a slip, or where a bulletin's start or end wasn't heard. |
| `[]` | A doubtful symbol that prints nothing, which may have taken a character's place. |

Flagging lasts until the next shift, and the sender puts one after every word. To read text that's
in the wrong shift, swap these two rows:

    ABCDEFGHIJKLMNOPQRSTUVWXYZ
    1234567890.,-/:;()'"+=%&#@

Each command reads a file or standard input. `send` takes those characters, lower-case letters and
spaces, with a blank line between bulletins. A signal is text, with a `0` or a `1` for each bit, so
you can also damage one in an editor. `link --help` lists the link's settings. `receive` prints as
the signal arrives, and exits with 1 if it marked anything or heard no bulletin. All four exit with
2 for bad input or output that can't be written, and with 141 if their reader closes the pipe.

## Sealing, repeating and combining
    tmp/icerx send --number 41 --repeat 3 bulletins.txt |
      tmp/icerx link | tmp/icerx receive | tmp/icerx combine

`--repeat N` sends the whole series N times, from 1 to 9. `--number K` numbers the bulletins from K,
and sends a seal such as `#041-2726168342` as a line before each one and again after it. A seal has
the number, and the CRC-32 of those three digits and the text. `send` sends nothing if a number
would be outside 1 to 999, or if text to be sealed holds something shaped like a seal. It drops the
spaces that end each line of a bulletin that it seals. Without `--number`, it keeps them.

`combine` reads what `receive` printed, with the copies in any order. It confirms a bulletin when
text from the copies matches a seal that one of them bears. It prints these, each with an empty line
after it:

| Entry | Meaning |
|-|-|
| `confirmed 041`, and the text | Each confirmed bulletin, once, by number. |
| `not confirmed: 042 043` | The other numbers, from the lowest to the highest whose seal was confirmed or heard unflagged. |
| `unconfirmed copy`, and a copy as it came | Each copy that has a seal which isn't confirmed, or text and no seal, or unflagged text that its confirmed bulletins lack. It may just be a spare copy, with damaged seals or an unmarked error. |

It exits with 0 if it confirmed something and printed no other entry, and otherwise with 1. For a
log that it refuses, it prints nothing and exits with 2.

A copy whose seals are all confirmed is cut into stretches at its line ends and its bracketed parts,
even `[]`, and those parts are taken out. It's left out only if each stretch, less the spaces at its
ends, appears unbroken in one of those seals, or in a line of their bulletins. **So flagged text can
still go unshown,** even a whole order such as `[CANCEL]`. The order of the stretches isn't compared.

If no copy is right as it stands, it lines the copies up place by place, and tries the likeliest
texts that they could spell, reading each character in either shift. It never fills in a character
that no copy heard, and it needs one whole seal. One copy that's lined up wrongly can spoil the
rest, so it tries the best 64 pieces of copies eight at a time, and only then the best 32 together.
A search stops after about 12,000 texts for each seal. So it can miss a bulletin that's all there, most
often when there are long gaps among lines that are nearly alike, or when a fragment with no seal
overlaps no other.

Logs of several broadcasts can be joined, and more copies nearly always help. But they change which
pieces are tried together, so on a very bad link a joined log can, rarely, miss a bulletin that one
of its parts confirms.

## The logs that `combine` reads
A log can be just what `receive` printed, or be saved from a terminal window or copied off its screen:
- Each line can end with a line feed, or with a carriage return and a line feed. The last needs
  neither.
- Any number of spaces at the end of a line are padding, and are ignored. A line with nothing else is
  empty, so it separates copies. All other spaces are text, even just before a closing bracket.
- An unconfirmed copy is printed without its padding, and with plain line ends.
- A log is refused if it has a tab, a carriage return anywhere else, or any other character that
  `receive` never prints. The message gives that byte's position in the log as it was saved.

**An older `send` sealed the spaces at a line's end,** and they look just like padding. Such a
bulletin is printed with those spaces. From a log that's just as `receive` printed it, it's pieced
together like any other, by a second search that takes end spaces for text. A log or a copy counts as
padded if spaces follow each seal that has a line to itself. There the bulletin is confirmed only if
one whole copy still has its spaces, and any of these is true:
- No padding was added to the copy.
- It has no marks, and the same number of spaces was added to each line.
- It has no marks, and one of 1,000 guesses finds which spaces were sent. That's enough for 7 spaces
  among 5 lines, 2 among 43, or 1 among 999.

## What the marks can't tell you
Some damage looks just like a good signal, so no receiver could mark it. So keep these in mind when
you read what `receive` prints, or an unconfirmed copy:
- **Text can be missing.** A slip of whole characters in text that repeats can drop text with no
  mark, even a whole waypoint. `0000 UTC` can print as `000 UTC`. Such a slip can also repeat text.
- **A bulletin can end too soon.** Static can, rarely, fake a sign-off.
- **A bulletin can be missed altogether, and a fade can join two into one.** The fade is marked, but
  nothing says that a new bulletin began in it.
- **A character can, rarely, be wrong,** even in a position. That takes damage that turns one copy
  into another character, and leaves the other copy within a bit of it.

**A confirmed bulletin is free of all of those:** it has no missing, repeated or wrong text, doesn't
end too soon, and isn't two bulletins joined. That rests on its check, which a wrong text passes one
time in 2^32. So even a search that tries all its texts is fooled less than three times in a
million, for each seal, however many copies there are. A second search, for sealed end spaces, doubles
that. Guessing at the spaces of a padded copy that's wrong, but has no marks, adds one in four million
for each such copy. A seal is no defense against a forgery.

A sealed bulletin can still be missed altogether. Its number is then listed under `not confirmed`,
but only if it's between two that were heard. **A missed first or last bulletin can't show,** and
nor can one that shares its number with a confirmed one. `combine` may then even exit with 0.

## On the air
A word is ten bits with five ones, and only 32 such words are valid (src/code.stet). First copies
take the even slots, and each second copy follows seven slots later. A bulletin is twelve
alternating shifts to align on, a start symbol, the text and six end symbols.

Static makes a valid word one time in 32. So a character with one valid copy is always printed, but
it's flagged unless the other copy differs from it in exactly one bit. That goes for letters,
figures, spaces, line ends and both shifts, wherever they stand. It's also flagged if two of the
four words around the valid copy were spoiled. Even two copies that agree are flagged if the latest
words make better sense at another alignment.

## Slips in tables
In prose, a slip or a late start costs a few characters. But a group of five figures or letters takes
seven symbols, with its space and shifts, so in a table whose groups are nearly alike, such as
`78110 78140` or a column of `042.6` and `042.9`, most copies still agree when the first and the
second are swapped. If each group differs from the one before, and the rest of the signal is clean,
everything from the fifth whole group on prints as sent, unmarked.

**Where groups repeat exactly, the signal can't say which copy is which,** and the receiver doesn't
guess. It stays as it is, and prints what the copies agree on, which is the same either way. If it
has them swapped, the next two characters that differ from the group before each print as `?`,
however much later they come, since one alone could be static. Then it prints `~` and recovers, so a
group may be missing there. Likewise, after a slip in an unbroken run of one character, the run can
print as another character, flagged, until just after it ends.

## What's proved
Here a *loss* is a symbol with no valid copy, a *conflict* is one whose two valid copies disagree, and
a *lone copy* is the only valid one of the two. A symbol is *sure* if it was read with no doubt.

For every bit that the receiver hears, in any state:
- Once it's aligned, a character with one valid copy and one invalid copy is printed, and so is one
  whose copies agree. The copies are two ten-bit words of the signal, 70 bits apart.
- Two valid copies that disagree give `?`, and two invalid ones give `_`.
- After either of those, a doubtful copy or a new alignment, text is flagged until a shift arrives
  that isn't itself in doubt.
- No character is printed unflagged unless it was heard twice, with at most one bit of difference.
  The same goes for a shift that ends the flagging, and for any other that isn't doubted.
- A lone copy of a character or a shift that's one bit from the other copy is doubted only if the
  receiver sees signs of a slip, or two of the four words around it are invalid.
- If two of the last five words are invalid, and all five are valid at other word boundaries, it
  prints nothing unflagged, and takes nothing for a start or a sign-off.
- A sign-off takes two valid end words. In a number, or the word after one, its copies also differ
  by at most one bit. A start takes two copies, or one right after a shift to figures and a shift to
  letters, which is how a calling signal ends.
- Until a sign-off, it leaves its alignment in only three ways. A *miss* is a loss or a conflict
  since the last sure character, so a character with one valid copy is never one.
  - It swaps the copies only after two conflicts.
  - It moves the word boundaries only after two misses, if four of the last five words are invalid,
    or after one, if two are invalid and all five are valid at the new boundaries.
  - It gives up only after 32 misses.
- Decoding never allocates memory or crashes.

When what was decoded is laid out on the page:
- Each character is printed once, inside brackets if it's flagged and outside them if it isn't. A
  flagged line end comes right after the closing bracket.
- Only the end of a bulletin makes a blank line.
- Text that comes with no start begins with `~`, and a bulletin that's cut off ends with one.

Unless it exits with 2, `receive` exits with 1 if its output has any mark or is empty, and with 0
otherwise.

For the steps that `combine` takes to read a log:
- It makes no difference which kind of line end each line has.
- A tab is refused, and so is a carriage return that isn't just before a line feed. The position
  that's reported is that of a refused byte, in the log as it was saved.
- Taking the padding off a line removes all the spaces at its end, and nothing else.

For whatever copies of bulletins `combine` has read:
- A confirmed bulletin has no marks, and its number and text match its seal. That's checked on every
  call, and it's proved that nothing skips the check.
- That seal stands in one of the copies, once its brackets are ignored.
- A copy is left out only if every seal that was found in it is confirmed. One in which none was
  found is left out only if it has nothing but marks and white space.
- If any other copy is left out, each unflagged stretch that was found in it appears unbroken in a
  confirmed bulletin or its seal.
- When copies are pieced together, the only characters on offer for a place are those that a copy
  has there, in one shift or the other.

Also, each word of the code has five ones, flipping up to three bits never makes another valid word,
and a word that's read one or two bits out of step is never valid.

## What's only tested
The proofs start from the bits that the receiver hears, and know nothing of what was sent. So these
are only tested:
- That a clean signal prints what was sent, and that one wrong bit leaves no trace.
- Finding the right alignment, and recovering after a slip, in prose and in tables. If the calling
  signal is spoiled, the receiver can begin with the copies swapped, which garbles a few words, with
  `~` and `?` marks.
- That it stays aligned on a link with no slips. Enough damage can look just like a slip.
- That `receive` passes each bit to the receiver and each result to the page, that it cuts off an
  open bulletin when the signal ends, and when it exits with 2.
- The page's line ends, the sender's shifts, the link and the size of the state.
- The sender's seals and repeats, and that a sealed bulletin that crosses a clean link is confirmed,
  however its log is padded or trimmed.
- That `combine` takes the padding off every line, splits the log into lines and copies, finds every
  seal and every unflagged stretch, and prints just what it confirmed and kept.
- That a copy is compared only with the bulletins whose seals it bears, and is left out if they have
  all its stretches.
- That no character is made up. That needs `combine` to line each character up at its own place, and
  to take only what's on offer there.
- Finding the spaces that were sealed at a line's end, and that padding otherwise changes no entry.
- How often piecing together succeeds, the numbers under `not confirmed`, how `combine` lays its
  entries out, and its exit code.

That a fade doesn't silently change a position is tested too, within the limits under "What the
marks can't tell you". Fades and slips are tried all through positions in four styles, and in short
bulletins each valid word is tried in place of each copy.

## Measurements
This is what becomes of 9.5 million characters of route bulletins, with positions in four styles.
Each bulletin is counted by its first unmarked error.

| Link | Text left unflagged | Bulletins with an unmarked error | Those with it in or beside a number |
|-|-|-|-|
| the default | 83% | 0 | 0 |
| `--fade-length 150` | 72% | 0 | 0 |
| `--fade-every 300 --fade-length 8` | 74% | 4 | 2 |
| `--flip-every 30 --slip-every 0` | 32% | 0 | 0 |

This is the share of 9,990 sealed route bulletins, of five lines each, that `combine` confirms. None
was confirmed wrongly.

| Link | Sent once | Twice | Three times | Nine times |
|-|-|-|-|-|
| the default | 11.7% | 94.2% | 99.9% | 100.0% |
| `--fade-length 150` | 0.7% | 42.2% | 87.3% | 99.8% |
| `--fade-every 300 --fade-length 8` | 12.0% | 94.9% | 99.9% | 100.0% |
| `--flip-every 30 --slip-every 0` | 0.0% | 3.6% | 36.1% | 93.6% |

On four cores, a log of 999 such bulletins, each sent nine times, takes `combine` half a second and
50 MB on the default link, and under two seconds when hardly any can be confirmed. test/combine.sh
runs both. Padding the first to 200 columns adds under a tenth of a second, and about 20 MB. If every
copy uses up its guesses at sealed spaces, it takes about four seconds.

With `--fade-length 150`, 18, 27, 36 and 72 copies each confirm all 999 of that script's bulletins.
The last takes under three seconds and 360 MB. It takes about seven seconds if none can be confirmed,
or if they all need the second search for sealed end spaces.

The receiver decodes about 130 million bits a second. To measure that and both tables again, which
takes a few minutes, run:

    stet build slow/measure.stet -o tmp/measure && tmp/measure
