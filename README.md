# icerx: a twice-sent ice bulletin receiver

A radio teleprinter receiver for a link that fades. Every character is sent twice. The receiver
finds the bit alignment and which copy is which, merges the copies, recovers after slips, and prints
bulletins with its doubts marked. It decodes with at most 48 bytes of state. A sender and a
simulated link come with it.

    stet build -o tmp/icerx
    tmp/icerx send bulletins.txt | tmp/icerx receive
    tmp/icerx send bulletins.txt | tmp/icerx link --seed 3 | tmp/icerx receive

The last of those begins:

    ICE ROUTE BULLETIN 41 FOR POLAR TERN
    PROCEED TO 78-15.2N 015-30.5E, THEN STEER 042
    LEAD OPEN [?ROM 78-40.0]N 016-05.0E TO 79-[02.__~/] 017-11.0E

| Mark | Meaning |
|-|-|
| `[…]` | Flagged. It's the best reading, but it may be wrong, or in the wrong shift. |
| `_` | Neither copy of a character was valid. |
| `?` | Both copies were valid, and they disagreed. |
| `~` | Text may be missing: after a slip, or where a bulletin's start or end wasn't heard. |
| `[]` | A doubtful symbol that prints nothing, which may have taken a character's place. |

Flagging lasts until the next shift, and the sender puts one after every word. To read text that's
in the wrong shift, swap these two rows:

    ABCDEFGHIJKLMNOPQRSTUVWXYZ
    1234567890.,-/:;()'"+=%&#@

Each command reads a file or standard input. `send` takes those characters, lower-case letters and
spaces, with a blank line between bulletins. A signal is text, with a `0` or a `1` for each bit, so
you can also damage one in an editor. `link --help` lists the link's settings. `receive` prints as
the signal arrives, and exits with 1 if it marked anything or heard no bulletin. All three exit with
2 for bad input or output that can't be written, and with 141 if their reader closes the pipe.

## What the marks can't tell you
Some damage looks just like a good signal, so no receiver could mark it. Bulletins carry no
checksum, and the sender doesn't number them. So keep in mind:
- **Text can be missing.** A slip of whole characters in text that repeats can drop text with no
  mark, even a whole waypoint. `0000 UTC` can print as `000 UTC`. Such a slip can also repeat text.
- **A bulletin can end too soon.** Static can, rarely, fake a sign-off.
- **A bulletin can be missed altogether, and a fade can join two into one.** The fade is marked, but
  nothing says that a new bulletin began in it.
- **A character can, rarely, be wrong,** even in a position. That takes damage that turns one copy
  into another character, and leaves the other copy within a bit of it.

## On the air
A word is ten bits with five ones, and only 32 such words are valid (src/code.stet). First copies
take the even slots, and each second copy follows seven slots later. A bulletin is twelve
alternating shifts to align on, a start symbol, the text and six end symbols.

Static makes a valid word one time in 32. So a character with one valid copy is always printed, but
it's flagged unless the other copy differs from it in exactly one bit. That goes for letters,
figures, spaces, line ends and both shifts, wherever they stand. It's also flagged if two of the
four words around the valid copy were spoiled. Even two copies that agree are flagged if the latest
words make better sense at another alignment.

## What's proved
For every bit that the receiver hears, in any state:
- Once it's aligned, a character with one valid copy and one invalid copy is printed, and so is one
  whose copies agree. The copies are two ten-bit words of the signal, 70 bits apart.
- Two valid copies that disagree give `?`, and two invalid ones give `_`.
- After either of those, a doubtful copy or a new alignment, text is flagged until a shift arrives
  that isn't itself in doubt.
- No character is printed unflagged unless it was heard twice, with at most one bit of difference.
  The same goes for a shift that ends the flagging, and for any other that isn't doubted.
- A lone copy of a character or a shift that's one bit from the other copy is doubted only if the
  receiver sees signs of a slip, or two of the four words around it are invalid.
- If two of the last five words are invalid, and all five are valid at other word boundaries, it
  prints nothing unflagged, and takes nothing for a start or a sign-off.
- A sign-off takes two valid end words. In a number, or the word after one, its copies also differ
  by at most one bit. A start takes two copies, or one right after a shift to figures and a shift to
  letters, which is how a calling signal ends.
- Until a sign-off, it keeps its alignment unless two characters have been lost or in conflict since
  the last sure one. Even then, it swaps the copies only after two conflicts, moves the word
  boundaries only if four of the last five words are invalid, and gives up only after 32 losses or
  conflicts. A character with one valid copy is never counted as either.
- Decoding never allocates memory or crashes.

For whatever the receiver hands to the page:
- Each character is printed once, inside brackets if it's flagged and outside them if it isn't. A
  flagged line end comes right after the closing bracket.
- Only the end of a bulletin makes a blank line.
- Text that comes with no start begins with `~`, and a bulletin that's cut off ends with one.

Unless it exits with 2, `receive` exits with 1 if its output has any mark or is empty, and with 0
otherwise.

Also, each word of the code has five ones, flipping up to three bits never makes another valid word,
and a word that's read one or two bits out of step is never valid.

## What's only tested
The proofs start from the bits that the receiver hears, and know nothing of what was sent. So these
are only tested:
- That a clean signal prints what was sent, and that one wrong bit leaves no trace.
- Finding the right alignment, and recovering after a slip. If the calling signal is spoiled, the
  receiver can begin with the copies swapped, which garbles a few words, with `~` and `?` marks.
- That it stays aligned on a link with no slips. Enough damage can look just like a slip.
- That `receive` passes each bit to the receiver and each result to the page, that it cuts off an
  open bulletin when the signal ends, and when it exits with 2.
- The page's line ends, the sender's shifts, the link and the size of the state.

That a fade doesn't silently change a position is tested too, within the limits under "What the
marks can't tell you". Fades and slips are tried all through positions in four styles, and in short
bulletins each valid word is tried in place of each copy.

## Measurements
This is what becomes of 9.5 million characters of route bulletins, with positions in four styles.
Each bulletin is counted by its first unmarked error.

| Link | Text left unflagged | Bulletins with an unmarked error | Those with it in or beside a number |
|-|-|-|-|
| the default | 83% | 0 | 0 |
| `--fade-length 150` | 72% | 0 | 0 |
| `--fade-every 300 --fade-length 8` | 74% | 4 | 2 |
| `--flip-every 30 --slip-every 0` | 32% | 0 | 0 |

The receiver decodes about 130 million bits a second. To measure all that again, run:

    stet build slow/measure.stet -o tmp/measure && tmp/measure
