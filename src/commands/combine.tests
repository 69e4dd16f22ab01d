import server/scenarios { CommandResult, run_command }
import /src/main { refusal, saved, with_tool }

// Both texts are given without their last two line ends. The log is tried as it is, and as a
// terminal may save it.
pub fn expect_combined(heard: Str, entries: Str, exit_code: u8) {
  with_tool(() => {
    expect run_command("combine", input: saved("{heard}\n\n", each(0, 40, 60), each("\n", "\r\n")))
      == CommandResult { exit_code, stdout: "{entries}\n\n" }
  })
}

test "combine pieces a bulletin together from two damaged copies" with scenarios {
  heard = """
    #041-1424162641
    PROCEED TO[___GHMAEKB]N 015-30.5E
    HOLD[ U___~] 0600 UTC
    #041-1424162641

    #041-1424162641
    PRO[_EED] TO 78-15.2N 015-30.5E[_HOLD] UNTIL 0600 UTC
    #041-1424162641
    """
  entries = """
    confirmed 041
    PROCEED TO 78-15.2N 015-30.5E
    HOLD UNTIL 0600 UTC
    """
  expect_combined(heard, entries, exit_code: 0)
}

test "combine goes by the seal, and not by the majority" with scenarios {
  heard = """
    #007-1982646742
    HOLD UNTIL 000 UTC
    #007-1982646742

    #007-1982646742
    HOLD UNTIL 000 UTC
    #007-1982646742

    [#007-1982646742]
    HOLD UNTIL 0[000] UTC
    #007-1982646742
    """
  entries = """
    confirmed 007
    HOLD UNTIL 0000 UTC

    unconfirmed copy
    #007-1982646742
    HOLD UNTIL 000 UTC
    #007-1982646742

    unconfirmed copy
    #007-1982646742
    HOLD UNTIL 000 UTC
    #007-1982646742
    """
  expect_combined(heard, entries, exit_code: 1)
}

test "combine prints what's confirmed, then what isn't, then the other copies" with scenarios {
  heard = """
    #044-0272433896
    ICE CLOSING
    #044-0272433896

    [~_]

    #042-3662628973
    HOLD AT 7[_-10.0]N 018-00.0E
    #042-3662628973

    #041-2726168342
    ST[EER] 042
    #041-2726168342

    #044-0272433896
    ICE CLOSING
    #044-0272433896
    """
  entries = """
    confirmed 041
    STEER 042

    confirmed 044
    ICE CLOSING

    not confirmed: 042 043

    unconfirmed copy
    #042-3662628973
    HOLD AT 7[_-10.0]N 018-00.0E
    #042-3662628973
    """
  expect_combined(heard, entries, exit_code: 1)
}

test "combine prints both bulletins that share a number, and a copy with no seal" with scenarios {
  heard = """
    #005-4189427872
    HOLD AT 78-15.2N
    #005-4189427872

    ALL SHIPS [STOP]

    #005-3189105264
    HOLD AT 78-16.2N
    #005-3189105264
    """
  entries = """
    confirmed 005
    HOLD AT 78-15.2N

    confirmed 005
    HOLD AT 78-16.2N

    unconfirmed copy
    ALL SHIPS [STOP]
    """
  expect_combined(heard, entries, exit_code: 1)
}

test "combine keeps a copy that bears a seal which isn't confirmed" with scenarios {
  heard = """
    #041-2726168342
    STEER [0______~48.3]E
    #042-3414020381

    #041-2726168342
    STEER 042
    #041-2726168342
    """
  entries = """
    confirmed 041
    STEER 042

    not confirmed: 042

    unconfirmed copy
    #041-2726168342
    STEER [0______~48.3]E
    #042-3414020381
    """
  expect_combined(heard, entries, exit_code: 1)
}

test "combine prints a plain bulletin that quotes a confirmed seal" with scenarios {
  heard = """
    #041-2726168342
    STEER 042
    #041-2726168342

    CANCEL #041-2726168342, HOLD POSITION
    """
  entries = """
    confirmed 041
    STEER 042

    unconfirmed copy
    CANCEL #041-2726168342, HOLD POSITION
    """
  expect_combined(heard, entries, exit_code: 1)
}

test "combine prints an order that a fade joined to a confirmed bulletin" with scenarios {
  heard = """
    #041-1197857977
    ICE ROUTE BULLETIN 41 FOR POLAR TERN
    PROCEED TO 78-15.2N 015-30.5E, THEN STEER 042
    [LEAD OPEN] FROM 78-40.0N 016-05.0E TO 79-02.5N 017-11.0E
    AVOID PRESSURE RIDGE NEAR 78-55.7N 016-48.3E
    #041-11978579[77______________DBMCFFHIEBJGC]
    ICE ROUTE BULLETIN 42 FOR POLAR TERN
    FAST IC[E] 9/10, THICKNESS 1.8 M, DRIFT 0.4 KT SW
    HOLD[ A___79-10.0]N 018-00.0E UNTIL 0600 UTC
    #[042_3668952073]
    """
  entries = """
    confirmed 041
    ICE ROUTE BULLETIN 41 FOR POLAR TERN
    PROCEED TO 78-15.2N 015-30.5E, THEN STEER 042
    LEAD OPEN FROM 78-40.0N 016-05.0E TO 79-02.5N 017-11.0E
    AVOID PRESSURE RIDGE NEAR 78-55.7N 016-48.3E

    unconfirmed copy
    {heard}
    """
  expect_combined(heard, entries, exit_code: 1)
}

test "combine leaves a copy out if each of its stretches is in its seals or bulletins"
    with scenarios {
  heard = """
    #041-2726168342
    STEER 042
    #041-2726168342

    #042-1528004509
    HOLD AT 79-10.0N 018-00.0E
    UNTIL 0600 UTC
    #042-1528004509

    #041-2726168342
    ST[]ER 0[DB______~10.0]N 018-00.0E
    UNTIL [JFJJ] UTC
    #042-1528004509

    [~XQ] STEER 042 [_]
    #041-2726168342

    #042-1528004509[_HOLD] AT 79-1[__~]
    """
  entries = """
    confirmed 041
    STEER 042

    confirmed 042
    HOLD AT 79-10.0N 018-00.0E
    UNTIL 0600 UTC
    """
  expect_combined(heard, entries, exit_code: 0)
}

test "combine keeps a copy whose stretch is broken up, or only in another bulletin" with scenarios {
  heard = """
    #041-2726168342
    STEER 042
    #041-2726168342

    #042-1528004509
    HOLD AT 79-10.0N 018-00.0E
    UNTIL 0600 UTC
    #042-1528004509

    #042-1528004509
    HOLD UNTIL 0600 UTC

    #041-2726168342
    STEER [0____~]
    UNTIL 0600 UTC

    #041-2726168342
    STEER 042
    [CANCEL]
    """
  entries = """
    confirmed 041
    STEER 042

    confirmed 042
    HOLD AT 79-10.0N 018-00.0E
    UNTIL 0600 UTC

    unconfirmed copy
    #042-1528004509
    HOLD UNTIL 0600 UTC

    unconfirmed copy
    #041-2726168342
    STEER [0____~]
    UNTIL 0600 UTC
    """
  expect_combined(heard, entries, exit_code: 1)
}

test "combine takes a stray ] for text, and an unclosed [ to flag the rest of its line"
    with scenarios {
  heard = """
    #041-2726168342
    STEER 042
    #041-2726168342

    #041-2726168342
    STEER] 042
    #041-2726168342

    #041-2726168342
    STEER [CANCEL
    042
    #041-2726168342
    """
  entries = """
    confirmed 041
    STEER 042

    unconfirmed copy
    #041-2726168342
    STEER] 042
    #041-2726168342
    """
  expect_combined(heard, entries, exit_code: 1)
}

test "combine prints nothing for a character that receive never prints" with scenarios {
  with_tool(() => {
    expect run_command("combine", input: "#041-2726168342\nSTEER 042\n#041-2726168342\n\nstop\n\n")
      == refusal("byte 44 of the log isn't one that receive prints")
    expect run_command("combine x") == refusal("\"x\": no such file or folder")
  })
}

test "combine exits with 1 if there's nothing to print" with scenarios {
  with_tool(() => {
    expect run_command("combine", input: each("", "[~_]\n\n"))
      == CommandResult { exit_code: 1, stderr: "icerx: no bulletin was heard\n" }
  })
}
