// Tests `combine` on logs that a terminal has padded, or given other line ends.

import server/scenarios { CommandResult, run_command }
import /src/main { log_of, refusal, saved, with_tool }
import ./combine { expect_combined }

test "combine counts padding and carriage returns in a refused byte's position" with scenarios {
  with_tool(() => {
    stray_return = "#041-2726168342  \r\nSTEER 042  \r\n#041-2726168342\r\n\r\nALL\rSHIPS\r\n"
    expect run_command("combine", input: stray_return)
      == refusal("byte 55 of the log isn't one that receive prints")

    tab = "#041-2726168342\r\nSTEER 042\t\r\n#041-2726168342\r\n\r\n"
    expect run_command("combine", input: tab)
      == refusal("byte 27 of the log isn't one that receive prints")
  })
}

test "combine reads a perfect log that was saved from a terminal" with scenarios {
  heard = """
    #041-2726168342
    STEER 042
    #041-2726168342

    #042-1528004509
    HOLD AT 79-10.0N 018-00.0E
    UNTIL 0600 UTC
    #042-1528004509
    """
  entries = """
    confirmed 041
    STEER 042

    confirmed 042
    HOLD AT 79-10.0N 018-00.0E
    UNTIL 0600 UTC
    """
  expect_combined(heard, entries, exit_code: 0)
}

test "combine keeps the other spaces, and ignores padding on a last line with no end"
    with scenarios {
  with_tool(() => {
    heard = "#007-1478456933 \r\nWAYPOINTS\n  1  78-15.2N  015-30.5E   \r\n#007-1478456933  "
    expect run_command("combine", input: heard)
      == CommandResult { stdout: "confirmed 007\nWAYPOINTS\n  1  78-15.2N  015-30.5E\n\n" }
  })
}

test "combine prints an unconfirmed copy without padding, and with plain line ends" with scenarios {
  heard = "#041-2726168342 \r\nSTEER 042 \r\n#041-2726168342 \r\n   \r\n"
    + "  ALL  SHIPS [STOP ]  \r\n \n[~_]  \n  \n"
    + "#042-1528004509  \nHOLD AT 7[_-10.0]N 018-00.0E \r\nUNTIL 0600 UTC   \n#042-1528004509\r\n\r\n"
  entries = """
    confirmed 041
    STEER 042

    not confirmed: 042

    unconfirmed copy
      ALL  SHIPS [STOP ]

    unconfirmed copy
    #042-1528004509
    HOLD AT 7[_-10.0]N 018-00.0E
    UNTIL 0600 UTC
    #042-1528004509
    """
  with_tool(() => {
    expect run_command("combine", input: heard)
      == CommandResult { exit_code: 1, stdout: "{entries}\n\n" }
  })
}

test "a bulletin that was sealed with a space at a line's end is confirmed from a saved log"
    with scenarios {
  with_tool(() => {
    heard = "#041-2180746810\nSTEER 042 \nHOLD\nUNTIL 0600  \n#041-2180746810\n\n"
    expect run_command("combine", input: saved(heard, each(0, 11, 80), each("\n", "\r\n")))
      == CommandResult { stdout: "confirmed 041\nSTEER 042 \nHOLD\nUNTIL 0600  \n\n" }
  })
}

test "a padded log gives back the spaces that were sealed, and no others" with scenarios {
  flagged = "#042-1983996594\nICE CLOSING\nKEEP [CLEAR]\n#042-1983996594\n\n"
  heard = "#041-2180746810\nSTEER 042\nHOLD\nUNTIL 0600\n#041-2180746810\n\n{flagged}"
  entries = "confirmed 041\nSTEER 042 \nHOLD\nUNTIL 0600  \n\n"
    + "not confirmed: 042\n\nunconfirmed copy\n{flagged}"
  with_tool(() => {
    scenarios.write_file("log", saved(heard, 30, "\n"))
    expect run_command("combine log") == CommandResult { exit_code: 1, stdout: entries }
  })
}

test "a bulletin that was sealed with a space at a line's end is pieced together" with scenarios {
  heard = "#041-0372222496\nST[_ER] 042 \nHOLD AT 79-10.0N\n#041-0372222496\n\n"
    + "#041-0372222496\nSTEER 042 \nHOLD AT 7[_-10.0]N\n#041-0372222496\n\n"
  with_tool(() => {
    expect run_command("combine", input: heard.replace("\n", each("\n", "\r\n")))
      == CommandResult { stdout: "confirmed 041\nSTEER 042 \nHOLD AT 79-10.0N\n\n" }
  })
}

data Ending { padding: u8, has_return: Bool }

test "however each line of a noisy log is saved, combine's answer is the same" (
  endings: [Ending; 7],
  seed: Int,
) with scenarios {
  with_tool(() => {
    heard = log_of(" AT  78N\nHOLD\n\nGO 042", "--number 1 --repeat 3", "--seed={seed}")
    var padded = ""
    for index, line in heard.lines() {
      Ending { padding, has_return } = endings[index % endings.size]
      padded.add(line + " ".repeat(padding) + if has_return { "\r\n" } else { "\n" })
    }

    expect run_command("combine", input: padded) == run_command("combine", input: heard)
  })
}
