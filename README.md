# icerx: a twice-sent ice bulletin receiver

An icebreaker's crew gets its route bulletins over a radio link that fades. icerx prints what it
hears with its doubts marked, so that a fade doesn't silently corrupt a position. It then combines
the damaged repeats of a bulletin into one checked copy. A sender and a simulated link come with it.

## From bulletins to confirmed copies
Run these commands in the project's folder:

    stet build -o tmp/icerx
    tmp/icerx send --number 41 --repeat 3 bulletins.txt | tmp/icerx link | tmp/icerx receive > tmp/log
    tmp/icerx combine tmp/log

`send` numbers the bulletins from 41, and sends the series three times. Before and after each
bulletin it puts a *seal*, which is a line with its number and a CRC-32 check of that number and its
text. `link` adds wrong bits, *fades*, in which static replaces the signal, and *slips*, in which bits
are dropped or repeated. `receive` prints each copy that it hears, and this *log* begins:

    #041-1[197857977]
    ICE ROUTE BULLETIN [41 FOR __~ ??~ TERN]
    PROCEED TO 78-15.2N 015-30.5E, THEN STEER 042
    LEAD OPEN FROM 78-40.0N 016-05.0E TO 79-02.5N 017-11.0E
    AVOID PRESSURE RIDGE NEAR 78-55.7N 016-4[8.3E]
    #041-1197857977[]

`combine` *confirms* a bulletin when text from the copies matches a seal. Its output begins:

    confirmed 041
    ICE ROUTE BULLETIN 41 FOR POLAR TERN
    PROCEED TO 78-15.2N 015-30.5E, THEN STEER 042
    LEAD OPEN FROM 78-40.0N 016-05.0E TO 79-02.5N 017-11.0E
    AVOID PRESSURE RIDGE NEAR 78-55.7N 016-48.3E

## Reading the marks
Every character is sent twice. Letters and figures share their codes, and a *shift*, which is sent
after every word, says which of these rows is meant. To read text in the wrong shift, swap them.

    ABCDEFGHIJKLMNOPQRSTUVWXYZ
    1234567890.,-/:;()'"+=%&#@

| Mark | Meaning |
|-|-|
| `[…]` | This text is *flagged*. It may be wrong, or in the wrong shift. Flagging lasts until the next shift. |
| `_` | Neither copy of a character was valid. |
| `?` | Both copies were valid, and they disagreed. |
| `~` | Text may be missing, after a slip or where a bulletin's start or end wasn't heard. |
| `[]` | Something doubtful printed nothing, and may have taken a character's place. |

Some damage passes for a good signal, and isn't marked:
- **Text can be missing or repeated.** A slip of whole characters in text that repeats can drop even
  a whole waypoint, or print `0000 UTC` as `000 UTC`.
- **A character can, rarely, be wrong,** even in a position. That takes damage that turns one copy
  into another character, and leaves the other copy within a bit of it.
- **A character just before the marks can be wrong.** In text that nearly repeats, a slip of ten bits
  can print `777773777777` as `7777777[7??~7]`.
- **A bulletin can end too soon,** since static can, rarely, fake its end.
- **A bulletin can be missed altogether, and a fade can join two into one.** The fade is marked, but
  nothing says that a new bulletin began in it.

In prose, a slip or a late start costs a few characters. In a table of five-character groups that are
nearly alike, a clean signal prints as sent again from the fifth whole group. But where groups repeat
exactly, the receiver may recover only after two later characters differ. Each prints as `?`, and a
group may be missing at the `~` that follows. After a slip in a run of one character, the rest of the
run can print as another character, flagged.

## Reading the entries
| Entry | What `combine` prints there |
|-|-|
| `confirmed 041` | It prints each confirmed bulletin once, in order of number. |
| `not confirmed: 042 043` | It lists the other numbers, from the lowest to the highest whose seal was confirmed or heard unflagged. |
| `unconfirmed copy` | It prints each copy that has an unconfirmed seal, or text and no seal, or unflagged text that its confirmed bulletins lack. It may just be a damaged spare. |

**A confirmed bulletin has no missing, repeated or wrong text,** unless a wrong text passed the check
by chance. That happens less than three times in a million for each seal. But there are limits:
- **A missed first or last bulletin doesn't show,** and nor does one that shares its number with a
  confirmed one. `combine` may then even exit with 0.
- **Flagged text can go unshown,** even a whole order such as `[CANCEL]`. A *stretch* is the unflagged
  text between brackets or line ends. A copy whose seals are all confirmed is left out if its
  stretches all appear in those bulletins or seals, in any order.
- **`combine` can miss a bulletin that's all there,** most often when there are long gaps among lines
  that are nearly alike, or a fragment with no seal overlaps no other. It needs one whole seal.
- You can join the logs of several broadcasts, in any order, and more copies nearly always help. But
  on a very bad link a joined log can, rarely, miss a bulletin that one of its parts confirms.
- A seal is no defense against a forgery.

## Input and exit codes
Each command reads a file or standard input, and `--help` lists its options. A signal is text, with a
`0` or a `1` for each bit. All four commands exit with 2 for bad input or output that can't be
written, and with 141 if their reader closes the pipe.

`send` takes the characters in the two rows above, lower-case letters and spaces, with a blank line
between bulletins. `--repeat` goes from 1 to 9. Only `--number` makes it seal the bulletins, and drop
the spaces that end their lines. It sends nothing if a number would be outside 1 to 999, or if text
to be sealed holds something shaped like a seal.

`receive` prints as the signal arrives, and exits with 1 if it marked anything or heard no bulletin.

`combine` exits with 0 if it confirmed something and printed no other entry, and otherwise with 1.
Its log may be saved from a terminal: it ignores a carriage return before a line feed, and *padding*,
which is the spaces that end a line. If the log has a tab, or any other character that `receive`
never prints, it only reports that byte's position in the log as it was saved.

**An older `send` sealed the spaces at a line's end,** and they look just like padding. `combine`
prints such a bulletin with its spaces, and finds it in an unpadded log by a second search, which
doubles the risk of a wrong confirmation. In a padded log, one whole copy must still have those
spaces, and one of these must be true:
- No padding was added to that copy.
- It has no marks, and each line was given the same number of spaces.
- It has no marks, and one of 1,000 guesses finds the spaces. That's enough for 7 spaces among 5
  lines, 2 among 43, or 1 among 999. Each wrong copy that's guessed at adds one in four million to
  the risk.

## How it works
A *code word* is ten bits with five ones, and only 32 are valid. Each is sent again seven words later.
A bulletin is a *calling signal* of twelve alternating shifts, a start word, the text and a *sign-off*
of six end words. The receiver has to find the *alignment*: where words begin, and which copy is
which. It decodes with at most 48 bytes of state. To read that code, begin at src/receiver.stet.

If no copy of a bulletin is right as it stands, `combine` lines the copies up place by place, and
tries the likeliest texts that they could spell, in either shift. A wrong text passes the check one
time in 2^32, so a search stops after about 12,000 texts for each seal. That code begins at
src/combiner.stet.

## What's proved
Each code word has five ones, up to three wrong bits never make another valid word, and a word that's
read one or two bits out of step is never valid.

These hold for every bit that the receiver hears:
- Once it's aligned, it prints a character that has just one valid copy, or two that agree. Two valid
  copies that disagree give `?`, and two invalid ones give `_`.
- After either mark, a doubtful copy or a new alignment, text is flagged until a shift arrives that
  isn't itself in doubt.
- No character or shift is trusted unless it was heard twice, with at most one bit of difference. One
  whose copies are a bit apart is doubted only if a slip shows, or two of the four words around its
  valid copy are invalid.
- It prints nothing unflagged, and accepts no start or sign-off, while two of the last five words are
  invalid and all five are valid at another alignment.
- A sign-off takes two valid end words. A start takes two copies, or one right after the two shifts
  that end a calling signal.
- Until a sign-off, it changes its alignment only after two `?` marks, or after invalid words and a
  `?` or a `_`. It gives up only after 32 such marks.
- Decoding never allocates memory or crashes.

Each decoded character is printed once, in brackets just if it's flagged, though a flagged line end
follows the bracket. Only a bulletin's end makes a blank line. Text with no start begins with `~`,
and a bulletin that's cut off ends with one. Unless it exits with 2, `receive` exits with 1 if its
output has a mark or is empty, and otherwise with 0.

These hold for the steps of `combine`:
- The kind of line end makes no difference. A tab or a stray carriage return is refused, and the
  position that's reported is that of a refused byte. Taking the padding off a line removes just the
  spaces at its end.
- A confirmed bulletin has no marks, and matches a seal that stands in one of the copies. The match is
  checked on every call, and it's proved that nothing skips the check.
- A copy is left out only if each seal that was found in it is confirmed, and each stretch that was
  found is in a confirmed bulletin or its seal. One in which no seal was found is left out only if
  it has nothing but marks and white space.
- The only characters on offer for a place are those that a copy has there, in either shift.
- The plan for a search allows at most 12,288 texts. It isn't proved that the search follows it.

## What's only tested
The proofs know nothing of what was sent, and don't cover every step. So only tests show these:
- A clean signal prints what was sent, and one wrong bit leaves no trace.
- A fade or a slip doesn't silently change a position, within the limits above.
- The receiver finds the right alignment, recovers after a slip, and otherwise stays aligned, though
  enough damage can look like a slip. A spoiled calling signal can garble a few words, with marks.
- `receive` decodes every bit, prints every result and line end, and cuts off an open bulletin when
  the signal ends. Its state has the size given above.
- `send` and `link` work as described, and a sealed bulletin that crosses a clean link is confirmed,
  however its log is padded or trimmed.
- `combine` ignores all padding, and finds every copy, seal and stretch, and the spaces that were
  sealed. It compares a copy only with its own bulletins, and leaves it out if it adds nothing.
- A search lines each character up at its own place, and makes none up.
- The entries, the numbers under `not confirmed` and the other exit codes are right.

## Measurements
This is what becomes of 9.5 million characters of route bulletins, with positions in four styles.
Each bulletin is counted by its first unmarked error.

| Link | Text left unflagged | Bulletins with an unmarked error | Those with it in or beside a number |
|-|-|-|-|
| the default | 83% | 0 | 0 |
| `--fade-length 150` | 72% | 0 | 0 |
| `--fade-every 300 --fade-length 8` | 74% | 4 | 2 |
| `--flip-every 30 --slip-every 0` | 32% | 0 | 0 |

This is the share of 9,990 sealed route bulletins, of five lines each, that `combine` confirms. None
was confirmed wrongly.

| Link | Sent once | Twice | Three times | Nine times |
|-|-|-|-|-|
| the default | 11.7% | 94.2% | 99.9% | 100.0% |
| `--fade-length 150` | 0.7% | 42.2% | 87.3% | 99.8% |
| `--fade-every 300 --fade-length 8` | 12.0% | 94.9% | 99.9% | 100.0% |
| `--flip-every 30 --slip-every 0` | 0.0% | 3.6% | 36.1% | 93.6% |

On four cores, `combine` takes half a second and 50 MB for nine copies each of 999 such bulletins,
and under three seconds and 360 MB for 72 copies. When little can be confirmed, those rise to as much
as four and seven seconds. The receiver decodes about 130 million bits a second. This command
measures that and both tables again, in a few minutes:

    stet build slow/measure.stet -o tmp/measure && tmp/measure
