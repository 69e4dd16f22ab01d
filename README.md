# icerx: a twice-sent ice bulletin receiver

A radio teleprinter receiver for a link that fades. Every character is sent twice. The receiver
finds the bit alignment and which copy is which, merges the copies, recovers after slips, and prints
bulletins with its doubts marked. It decodes with at most 48 bytes of state. A sender and a
simulated link come with it.

    stet build -o tmp/icerx
    tmp/icerx send bulletins.txt | tmp/icerx receive
    tmp/icerx send bulletins.txt | tmp/icerx link --seed 3 | tmp/icerx receive

The last of those begins:

    ICE ROUTE BULLETIN 41 FOR POLAR TERN
    PROCEED TO 78-15.2N 015-30.5E, THEN STEER 042
    LEAD OPEN F[?OM 78-40.0]N 016-05.0E TO 79-0[2.5__~] 017-11.0E

| Mark | Meaning |
|-|-|
| `[…]` | Flagged. It's the best reading, but it may be wrong, or in the wrong shift. |
| `_` | Neither copy of a character was valid. |
| `?` | Both copies were valid, and they disagreed. |
| `~` | Text may be missing: after a slip, or where a bulletin's start or end wasn't heard. |
| `[]` | A doubtful symbol that prints nothing, which may have taken a character's place. |

Flagging lasts until the next shift, and the sender puts one after every word. To read text that's
in the wrong shift, swap these two rows:

    ABCDEFGHIJKLMNOPQRSTUVWXYZ
    1234567890.,-/:;()'"+=%&#@

Each command reads a file or standard input. `send` takes those characters, lower-case letters and
spaces, with a blank line between bulletins. A signal is text, with a `0` or a `1` for each bit, so
you can also damage one in an editor. `link --help` lists the link's settings. `receive` prints as
the signal arrives, and exits with 1 if it marked anything or heard no bulletin. All three exit with
2 for bad input or output that can't be written.

## On the air
A word is ten bits with five ones, and only 32 such words are valid (src/code.stet). First copies
take the even slots, and each second copy follows seven slots later. A bulletin is twelve
alternating shifts to align on, a start symbol, the text and six end symbols.

Static makes a valid word one time in 32. So a character with one valid copy is always printed, but
it's flagged if the words around that copy were spoiled. In a number, it's also flagged unless the
other copy is just one bit off.

## What's proved
For every bit that the receiver hears, in any state:
- Once it's aligned, a character with one valid copy and one invalid copy is printed.
- Two valid copies that disagree give `?`, and two invalid ones give `_`.
- After either of those, a doubtful copy or a new alignment, text is flagged until a shift arrives
  that isn't itself in doubt.
- An unflagged figure was heard twice, with at most one bit of difference.
- It keeps its alignment until two characters have been lost or in conflict since the last sure
  one, or it hears a sign-off. A character with one valid copy never counts against it.
- Decoding never allocates memory or crashes.

Also, each word of the code has five ones, flipping up to three bits never makes another valid word,
and a word that's read one or two bits out of step is never valid.

Those proofs start from the two words that the receiver takes from its delay line, and end with the
character or mark that it hands to the page.

## What's only tested
Finding the right alignment, recovering after a slip, taking the right words from the delay line,
laying out the page with its brackets, the sender's shifts, the link and the size of the state.

That a fade doesn't silently change a position is tested too, with fades and slips all through a
bulletin. It can't be certain, since static can imitate both copies. This is what becomes of 9.5
million characters of route bulletins, with positions written in four styles:

| Link | Text left unflagged | Bulletins with an unmarked error | Those with it in a position or a number |
|-|-|-|-|
| the default | 87% | 3 | 0 |
| `--fade-length 150` | 75% | 1 | 0 |
| `--fade-every 300 --fade-length 8` | 81% | 54 | 5 |
| `--flip-every 30 --slip-every 0` | 34% | 15 | 2 |

The receiver decodes about 100 million bits a second. To measure all that again, run:

    stet build slow/measure.stet -o tmp/measure && tmp/measure
