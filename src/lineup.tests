import ./log
import ./piece

const seal_line = "#041-2726168342"

// Lines the copies up, and draws each one's row. $ stands for the seal, and | for a line end. Where
// a row has nothing, it shows ~ in a gap, and otherwise *.
fn drawn(copies: [Str]) -> List<Text> {
  var lineup = Lineup.new(Seal.at(seal_line, 0) else panic("it's a seal"))
  for printed in copies {
    cells = piece.cut(log.read(printed.replace("$", seal_line).replace("|", "\n"))[0])[0].cells
    lineup.add(cells, lineup.fit(cells, :unique_phrases, :usual) else panic("it's short"))
  }

  columns = lineup.text_columns()
  List.filled_by(copies.size, row => {
    columns
      .map(column => match column[row].sound {
        :heard(character) => character
        :lost => '_'
        :nothing => if column[row].after is :gap { '~' } else { '*' }
      })
      .utf8_lossy()
      .replace("\n", "|")
  })
}

test "copies line up across gaps, losses and the wrong shift" {
  expect drawn(["$|HOLD AT 78-15.2N|$", "$|HO[_D] AT [GHMAEKB]N|$", "$|HOLD[~5.2]N|$"])
    == ["HOLD AT 78-15.2N|", "HO_D AT GHMAEKBN|", "HOLD~~~~~~~~5.2N|"]
}

test "what only a later copy heard gets new columns" {
  expect drawn(["$|HOLD [~]UTC|$", "$|HOLD UTC|$", "$|HOLD TILL NOON[_] UTC|$"])
    == ["HOLD ~~~~~~~~~~~UTC|", "HOLD ***********UTC|", "HOLD TILL NOON_ UTC|"]
}

test "a damaged seal, and what's beyond it, stay out of the text" {
  expect drawn(["[~K_]#041-27[__~]68342|STEER 042|$", "$|STEER 042|#04[_-272616]8342[~]ICE"])
    == ["STEER 042|", "STEER 042|"]
}

test "a loss keeps its place among characters that repeat" {
  expect drawn(["$|AT 0[_0000] UTC|$", "$|AT 00000[_] UTC|$"])
    == ["AT 0_0000 UTC|", "AT 00000_ UTC|"]
}

test "halves that overlap share columns, unless it could be by chance" {
  expect drawn(["$|THEN STEER[~]", "[~STEER] 042|$"]) == ["THEN STEER~~~~~", "~~~~~STEER 042|"]
  expect drawn(["$|THEN STE[~]", "[~ER] 042|$"]) == ["THEN STE~~~~~~~", "~~~~~~~~ER 042|"]
}
