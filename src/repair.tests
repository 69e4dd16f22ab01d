import ./end_spaces
import ./log

// Whether `text` can be pieced together from those copies. In all of them | stands for a line end,
// and in the copies $ stands for the text's seal. As in `combine`, a search for end spaces comes
// second.
pub fn is_repaired(text: Str, copies: [Str]) -> Bool {
  sent = text.replace("|", "\n")
  seal = Seal.of(41, sent)
  printed = copies.join("||").replace("|", "\n").replace("$", seal.printed.utf8_lossy())
  printouts = log.read(printed)
  var found = repair([seal], printouts)
  if found.is_empty() { found = end_spaces.repair([seal], printouts) }
  [bulletin] = found else return false
  bulletin.text == sent.bytes
}

test "losses, gaps and line ends are filled from another copy" {
  expect is_repaired("HOLD AT 78N|STEER 042|", [
    "$[_HOLD] AT[~]N|STE[_R] 042[_]$",
    "$|HO[??_AT] 78N[_ST_ER] 042|$",
    "[~] AT 7[~]|STEE[~]042|$",
  ])
  expect is_repaired("STEER 042|", ["$|STE[_R] 042|$", "$|ST[_ER] 042|$"])
}

test "text is read in the other shift, even if no copy has it in the right one" {
  expect is_repaired("TO 78-15.2N 015E UNTIL|", ["$|TO[_ GHMAEKBN JAE]E[_ +/\"9,]|$"])
  expect is_repaired("AT 78-15.2N|", ["$|AT[_ GH_AEKB]N|$", "$|AT 7[8-~]N|$"])
}

test "unmarked errors are settled by the check, with no majority to go by" {
  expect is_repaired("TO 78-15.2N 015-30.5E|STEER 042 AT 0000 UTC|", [
    "$|TO 79-15.2N 015-30.5ES|STEER 042 AT 000 UTC|$",
    "$|TO 78-15.2NI015-30.5E|STEER 0422 AT 0000 UT|$",
  ])
}

test "a waypoint that most copies dropped or repeated unmarked is put right" {
  line = "VIA 78-15.2N 015-30.5E|"
  (once, twice, thrice) = ("$|{line}END|$", "$|{line}{line}END|$", "$|{line.repeat(3)}END|$")
  wrong = each(once, thrice)
  expect is_repaired("{line}{line}END|", [wrong, twice.replace("END", "E[_D]"), "[]{wrong}"])
}

test "halves are joined, however much they overlap" {
  text = "PROCEED TO 78-15.2N|THEN STEER 042|"
  (from, to) = (each(1..text.size), each(0..5))
  end = min(from + to, text.size - 1)
  expect is_repaired(text, ["[~]{text[from..]}$", "$|{text[..end]}[~]"])
}

test "lines that are all alike don't lead it astray" {
  line = "WAYPOINT AT 78-15.0N 015-30.0E|"
  (first, second) = (each(0..3), each(0..3))
  copies = [
    (first, "WAYPOINT AT [__-15.0]N 015-30.0E|"),
    (second, "WAYPOINT AT 78-15.0N[_015-__.0]E|"),
  ].map(((at, damaged)) => "$|{line.repeat(at)}{damaged}{line.repeat(2 - at)}$")
  expect is_repaired(line.repeat(3), [copies[0], copies[1]])
}

test "a few characters that agree by chance don't hide what's in a gap" {
  expect is_repaired("PROCEED TO N76-35.0 W043-19.8|LEAD FROM 100-35.0 W TO THE NORTH|", [
    "$|PROC[~]5.0 W043[~] NORTH|$",
    "$|PROCEED TO N76-3[~]-19.8|LEAD FROM 100-35.0 W TO THE NORTH|$",
  ])
}

test "the next bulletin's text, heard right after the seal, doesn't outvote this one's" {
  expect is_repaired("AT 1 2 3 4 5 6 7 8 9 1 2 3 4 5 6 7 8 AND STOP|", [
    "$|AT 1 2 3 4 5 6 7 8 9 1 2 3 4 5 6 7 8 AND ST[_P]|$|[~]AT 2 3 4 5 6 7 8 9 1 2 3 4 5 6 7 8 9 AND[~]",
    "$|[~] AND STOP|$",
  ])
}

test "a copy that runs into the next bulletin still counts" {
  expect is_repaired("HOLD AT 78-15.2N|STEER 042|", [
    "$|HOLD AT 78-15[__~]AT 79-10.0N|STEER 180|#042-3414020381",
    "$|HOLD AT [__-15.2]N|STEER 042|$",
  ])
}

test "a copy helps even if its seals are damaged, misheard or gone" {
  // The text's seal is #041-1424162641.
  seal = each("#04[_-1424162]641", "#041-1424[~]", "[~]", "#041-1424162647", "#047-1424162641")
  expect is_repaired("PROCEED TO 78-15.2N 015-30.5E|HOLD UNTIL 0600 UTC|", [
    "{seal}|PRO[_EED] TO 78-15.2N 015-30.5E|HOLD UNTIL 0600 UTC|{seal}",
    "$|PROCEED TO 7[_-15.2]N 015-30.5E|HOLD UNTIL 0600 UTC|$",
  ])
}

test "a middle that two long fades cut off is put back" {
  expect is_repaired("PROCEED TO 78-15.2N 015-30.5E|HOLD UNTIL 0600 UTC|", [
    "[~TO] 78-15.2N 015-30.5E|HO[~]",
    "$|PROCEED TO 78-15[~]",
    "[~5]E|HOLD UNTIL 0600 UTC|$",
  ])
}

test "a seal that was heard alone confirms text that was heard without it" {
  expect is_repaired("STEER 042|", ["$[_~]", "#04[_-2726168]342|STEER 042|#041-27[_~]"])
}

test "a character that no copy heard isn't made up, though the check would give it away" {
  text = "AT 0000 UTC|STEER 042|"
  at = each(0..text.size)
  mark = each("[_]", "[?]", "[~]", "")
  damaged = "{text[..at]}{mark}{text[at + 1..]}"
  expect not is_repaired(text, ["$|{damaged}$", "[$]|{damaged}$", "$|{damaged}[$]"])
}

test "nor is one borrowed from another bulletin" {
  other = "#042-3414020381"
  lender = each("{other}|HOLD AT 78N|{other}", "{other}|HOLD AT 78N[~]", "HOLD AWAY, 8 SHIPS AHEAD")
  expect not is_repaired("HOLD AT 78N|", ["$|HOLD AT 7[_]N|$", lender])
}

test "a long bulletin is pieced together too" {
  lines = List.filled_by(400, n => "WAYPOINT {n} AT 78-{n % 60}.{n % 7}N|")
  damaged = List.filled_by(2, side => {
    List.filled_by(lines.size, n => if n % 8 == 4 * side { "WAY[__~]N|" } else { lines[n] })
  })

  expect is_repaired(lines.join(""), ["$|{damaged[0].join("")}$", "$|{damaged[1].join("")}$"])
}

type Fate = kept | lost_in_first | lost_in_second | lost_in_both
type Place = Int where 0 <= it < 42
type Spaces = Int where 0 <= it <= 3

test "two copies with losses are enough just if each character is in one of them" (
  losses: List<(Place, Fate)>,
  end_spaces: [Spaces; 2],
) {
  ends = end_spaces.map(size => " ".repeat(size))
  text = each(
    "TO 78-15.5N 011-00.0E|STEER 000 UTC|",
    "TO 78-15.5N 011-00.0E{ends[0]}|STEER 000 UTC{ends[1]}|",
  )
  fates = Map.of_pairs(losses.filter(((at, _)) => at < text.size))
  copies = [Fate.lost_in_first, :lost_in_second].map(own => {
    heard = List.filled_by(text.size, at => {
      fate = fates.get(at) else Fate.kept
      if fate == own or fate is :lost_in_both { "[_]" } else { text[at..at + 1] }
    })

    "$|{heard.join("")}$"
  })

  expect is_repaired(text, [copies[0], copies[1]]) == not fates.values().has(:lost_in_both)
}
