// These tests run the real main on a simulated machine.
import server/scenarios { CommandResult, run_command }

const route = "HOLD AT 78N\n"
const samples: Str = embed "../bulletins.txt"
const quiet_link = "--fade-every 0 --flip-every 0 --slip-every 0"

fn with_tool(scene: fn()) {
  scenarios.run(main, autostart: false, files: [("route", route)], scene)
}

fn refusal(message: Str) -> CommandResult {
  CommandResult { exit_code: 2, stderr: "icerx: {message}\n" }
}

fn sent_signal(text: Str, options: Str = "") -> Text {
  run_command("send {options}", input: text).stdout
}

// The signal with no line ends, so that an index counts bits.
fn sent_bits(text: Str) -> Text { sent_signal(text).replace("\n", "") }

// What `send | link | receive` prints.
fn log_of(text: Str, send_options: Str = "", link_options: Str = "") -> Text {
  heard = run_command("link {link_options}", input: sent_signal(text, send_options)).stdout
  run_command("receive", input: heard).stdout
}

test "send writes lines of bits, from a file or standard input" with scenarios {
  with_tool(() => {
    sent = run_command("send route")
    expect sent.exit_code == 0 and sent == run_command("send", input: "hold at 78n")

    // There are 12 calling symbols, a start, 12 characters, 6 shifts and 6 ends, of 20 bits each.
    expect sent.stdout.lines().map(line => line.size) == List.filled(9, 80) + [20]
    expect sent.stdout.starts_with("1110000110" + "1101110000")
  })
}

test "send refuses what it can't send, and sends none of it" with scenarios {
  with_tool(() => {
    expect run_command("send", input: "OK\n\n78°")
      == refusal("line 3: the code has no character '°'")
    expect run_command("send", input: "HOLD\n\nSTEER 042?\n")
      == refusal("line 3: the code has no character '?'")
    expect run_command("send x") == refusal("\"x\": no such file or folder")
    scenarios.write_file("latin", [u8(0xb0)])
    expect run_command("send latin") == refusal("the text isn't UTF-8")
  })
}

test "send repeats the whole series, from one to nine times" with scenarios {
  with_tool(() => {
    times = each(1, 2, 9)
    expect run_command("send --repeat {times}", input: "A\n\nB")
      == CommandResult { stdout: sent_signal("A\n\nB").repeat(times) }
  })
}

test "send writes exactly these bits, and begins each repeat on a new line" with scenarios {
  once = """
    11100001101101110000110111000011100001101110000110110111000011011100001110000110
    11100001101101110000110111000011100001101110000110110111000011011100001110000110
    11100001101101110000110111000011100001101110000110110111000011011100001110000110
    11100110001101110000110111000011100001100100011011110111000010000111101110011000
    11100001101101110000110010110001000110111110000110100001111001000110111110000110
    11011100001100101100110010110011100001101101110000010001101111010010101101110000
    11110000011100101100111100000111011100001111000001110100101011110000011111000001
    1111000001111100000111110000011111000001
    """
  with_tool(() => {
    scenarios.write_file("route", "go 7 \n")
    expect run_command("send --repeat 2 route") == CommandResult { stdout: "{once}\n{once}\n" }
  })
}

test "send refuses an option that's out of range" with scenarios {
  with_tool(() => {
    option = each("--repeat 0", "--repeat 10", "--repeat -1", "--number 0", "--number 1000")
    sent = run_command("send route {option}")
    expect sent.exit_code == 2 and sent.stdout == ""
  })
}

test "a seal is an ordinary line before and after the text, and repeats keep it" with scenarios {
  with_tool(() => {
    series =
      "#041-3511483579\nGO 042\n#041-3511483579\n\n#042-1405478827\nHOLD\n#042-1405478827\n\n"
    text = each("Go 042\n\nHOLD\n", "\ngo 042\r\n \r\n\nhold")
    expect run_command("send --number 41", input: text) == run_command("send", input: series)
    expect run_command("send --number 41 --repeat 2", input: text)
      == run_command("send", input: series + series)
  })
}

test "send drops the spaces that end a line, but only from text that it seals" with scenarios {
  with_tool(() => {
    text = " STEER  042 \nHOLD   \n"
    expect run_command("send --number 41", input: text)
      == run_command("send", input: "#041-0360515595\n STEER  042\nHOLD\n#041-0360515595\n")
    expect run_command("receive", input: sent_signal(text)) == CommandResult { stdout: "{text}\n" }
  })
}

test "send refuses to number past 999, or to seal a seal, and sends nothing" with scenarios {
  with_tool(() => {
    expect run_command("send --number 998", input: "Go 042\n\nHOLD\n\n").exit_code == 0
    expect run_command("send --number 999", input: "Go 042\n\nHOLD\n")
      == refusal("the bulletins' numbers would go past 999")

    quoting = "HOLD\n\nCANCEL #041-2726168342 NOW\n"
    expect run_command("send --repeat 2", input: quoting).exit_code == 0
    expect run_command("send --number 1", input: quoting)
      == refusal("line 3: the text holds something shaped like a seal")
  })
}

test "receive prints what was sent" with scenarios {
  with_tool(() => {
    expect run_command("receive", input: sent_signal(route))
      == CommandResult { stdout: "HOLD AT 78N\n\n" }
  })
}

test "receive exits with 1 if anything is in doubt, or nothing was heard" with scenarios {
  with_tool(() => {
    // The signal stops just after the first copy of the 7.
    expect run_command("receive", input: sent_bits(route).first_bytes(25 * 20 + 10))
      == CommandResult { exit_code: 1, stdout: "HOLD AT[ 7~]\n\n" }
    expect run_command("receive", input: each("", "0101 1100"))
      == CommandResult { exit_code: 1, stderr: "icerx: no bulletin was heard\n" }
  })
}

// Sends `text`, and receives it with other words in some of its slots.
fn receive_damaged(text: Str, damage: [(Int, Str)]) -> CommandResult {
  var bits = sent_bits(text)
  for (slot, word) in damage { bits = "{bits[..10 * slot]}{word}{bits[10 * slot + 10..]}" }
  run_command("receive", input: bits)
}

const silence = "0000000000"

test "two brief fades can't change a direction unmarked" with scenarios {
  with_tool(() => {
    // Static passes for an E in place of the W, and then in place of the shift after the N.
    expect receive_damaged("DRIFT 0.4 KT SW", [(64, "0011011001"), (71, silence)])
      == CommandResult { exit_code: 1, stdout: "DRIFT 0.4 KT S[E]\n\n" }
    expect receive_damaged("78 DEG 15 MIN N", [(70, "0011011001"), (77, silence)])
      == CommandResult { exit_code: 1, stdout: "78 DEG 15 MIN N[E]\n\n" }
  })
}

test "a lone copy in a plain word is flagged, unless the other is one bit off" with scenarios {
  with_tool(() => {
    // Slot 39 has the second copy of the first O, which is 1000011110.
    expect receive_damaged("PROCEED NORTH SLOWLY", [(39, "0100011110")])
      == CommandResult { exit_code: 1, stdout: "PR[OCEED] NORTH SLOWLY\n\n" }
    expect receive_damaged("PROCEED NORTH SLOWLY", [(39, "0000011110")])
      == CommandResult { stdout: "PROCEED NORTH SLOWLY\n\n" }
  })
}

test "a lone shift or line end flags the text up to the next shift" with scenarios {
  with_tool(() => {
    expect receive_damaged("PROCEED NORTH SLOWLY", [(42, silence)])
      == CommandResult { exit_code: 1, stdout: "PROCEED[ NORTH] SLOWLY\n\n" }
    expect receive_damaged("PROCEED NORTH\nUNLESS ICE CLOSES", [(65, silence)])
      == CommandResult { exit_code: 1, stdout: "PROCEED NORTH[]\n[UNLESS] ICE CLOSES\n\n" }
  })
}

test "a lone start and a lone end leave no mark" with scenarios {
  with_tool(() => {
    expect receive_damaged("PROCEED NORTH SLOWLY", [(24, silence), (76, silence)])
      == CommandResult { stdout: "PROCEED NORTH SLOWLY\n\n" }
  })
}

test "receive leaves a mark if the signal stops as a bulletin is being called" with scenarios {
  with_tool(() => {
    expect run_command("receive", input: sent_bits(route) + sent_bits(route).first_bytes(250))
      == CommandResult { exit_code: 1, stdout: "HOLD AT 78N\n\n[~]\n\n" }
  })
}

test "receive marks a late start and an early end" with scenarios {
  with_tool(() => {
    bits = sent_bits("HOLD AT 78-15.2N 015-30.5E\nTHEN STEER 042")
    expect run_command("receive", input: bits[403..1215])
      == CommandResult { exit_code: 1, stdout: "[~] 78-15.2N 015-30.5E\nTHEN ST[EER~]\n\n" }
  })
}

test "receive reads a file, and recovers from a dropped bit in a table" with scenarios {
  text = """
    ICE EDGE LATITUDES
    78110 78140 78120 78160 78130
    78170 78150 78190 78120 78180
    78140 78110 78160 78130 78170
    78150 78180 78120 78190 78140
    """
  printed = """
    ICE EDGE LATITUDES
    [781__~1?0] 78[1?0] 78[1?0~60] 78130
    78170 78150 78190 78120 78180
    78140 78110 78160 78130 78170
    78150 78180 78120 78190 78140
    """
  with_tool(() => {
    bits = sent_bits(text)
    scenarios.write_file("signal", "{bits[..800]}{bits[801..]}\n")
    expect run_command("receive signal") == CommandResult { exit_code: 1, stdout: "{printed}\n\n" }
  })
}

test "receive stops at a byte that isn't a bit, and prints what came before" with scenarios {
  with_tool(() => {
    expect run_command("receive", input: sent_bits(route) + "2" + sent_bits(route))
      == CommandResult {
        ..refusal("byte 741 of the signal isn't 0, 1 or white space"),
        stdout: "HOLD AT 78N\n\n",
      }
  })
}

test "a bad byte is counted from the start, however many pieces the signal comes in"
    with scenarios {
  with_tool(() => {
    heard = run_command(each("receive", "link"), input: " ".repeat(100_000) + "2")
    expect heard.exit_code == 2
    expect heard.stderr == "icerx: byte 100001 of the signal isn't 0, 1 or white space\n"
  })
}

test "a quiet link only adds static at the ends" with scenarios {
  with_tool(() => {
    heard = run_command("link {quiet_link}", input: sent_bits(route))
    bits = heard.stdout.replace("\n", "")
    expect heard.exit_code == 0
      and bits.contains(sent_bits(route))
      and bits.size > sent_bits(route).size
    expect run_command("receive", input: heard.stdout)
      == CommandResult { stdout: "HOLD AT 78N\n\n" }
  })
}

const readme: Str = embed "../README.md"

test "the example in README.md is what it prints" with scenarios {
  with_tool(() => {
    printed = log_of(samples, link_options: "--seed 3")
    expect readme.contains(printed.lines()[..3].map(line => "    {line}\n").join(""))
  })
}

test "the seed chooses the damage" with scenarios {
  with_tool(() => {
    heard = run_command("link --seed 5", input: sent_bits(route))
    expect heard == run_command("link --seed 5", input: sent_bits(route))
    expect heard != run_command("link --seed 6", input: sent_bits(route))
  })
}

test "a seed does the same damage in every build" with scenarios {
  damaged = """
    01011100100000111000001000011100100101111100101101001001000000111100110100101011
    10010100010110001111000000000100010110110011110111111100111110000110110111000011
    01110000111000011011100001101101110000110111000011100001101110000110110111000011
    01110000111000011011100001101101110000110111000011100001101110000110101110000110
    11100001110011010111011101110011100001101110000111000011011100110001101110000110
    11100001110000110010001101111011100001000011110111001100011100001101101110000110
    01011000100011011111000011010000111100101001001111000011000110011101100101100000
    11101011110000110110111010111010011100111001010001100111011110000010001110101111
    10000011101101101101010101111000001100011011111010000000111110000011111000011111
    100000111110000010100100
    """
  with_tool(() => {
    settings = "--seed 3 --fade-every 200 --fade-length 10 --flip-every 100 --slip-every 200"
    expect run_command("link {settings}", input: sent_signal("GO 042"))
      == CommandResult { stdout: "{damaged}\n" }
  })
}

test "link refuses a negative mean, and a byte that isn't a bit" with scenarios {
  with_tool(() => {
    expect run_command("link --fade-every -1").exit_code == 2
    expect run_command("link route") == refusal("byte 1 of the signal isn't 0, 1 or white space")
  })
}

// What a terminal saves, if it pads each line out to a width and then ends it so.
fn saved(printed: Str, width: Size, line_end: Str) -> Text {
  printed.lines().map(line => line.pad_end(width) + line_end).join("")
}

// What a terminal saves, if it drops the spaces that end each line.
fn trimmed(printed: Str) -> Text {
  printed.lines().map(line => "{line.trim_end_chars(" ")}\n").join("")
}

// Both texts are given without their last two line ends. The log is tried as it is, and as a
// terminal may save it.
fn expect_combined(heard: Str, entries: Str, exit_code: u8) {
  with_tool(() => {
    expect run_command("combine", input: saved("{heard}\n\n", each(0, 40, 60), each("\n", "\r\n")))
      == CommandResult { exit_code, stdout: "{entries}\n\n" }
  })
}

test "combine pieces a bulletin together from two damaged copies" with scenarios {
  heard = """
    #041-1424162641
    PROCEED TO[___GHMAEKB]N 015-30.5E
    HOLD[ U___~] 0600 UTC
    #041-1424162641

    #041-1424162641
    PRO[_EED] TO 78-15.2N 015-30.5E[_HOLD] UNTIL 0600 UTC
    #041-1424162641
    """
  entries = """
    confirmed 041
    PROCEED TO 78-15.2N 015-30.5E
    HOLD UNTIL 0600 UTC
    """
  expect_combined(heard, entries, exit_code: 0)
}

test "combine goes by the seal, and not by the majority" with scenarios {
  heard = """
    #007-1982646742
    HOLD UNTIL 000 UTC
    #007-1982646742

    #007-1982646742
    HOLD UNTIL 000 UTC
    #007-1982646742

    [#007-1982646742]
    HOLD UNTIL 0[000] UTC
    #007-1982646742
    """
  entries = """
    confirmed 007
    HOLD UNTIL 0000 UTC

    unconfirmed copy
    #007-1982646742
    HOLD UNTIL 000 UTC
    #007-1982646742

    unconfirmed copy
    #007-1982646742
    HOLD UNTIL 000 UTC
    #007-1982646742
    """
  expect_combined(heard, entries, exit_code: 1)
}

test "combine prints what's confirmed, then what isn't, then the other copies" with scenarios {
  heard = """
    #044-0272433896
    ICE CLOSING
    #044-0272433896

    [~_]

    #042-3662628973
    HOLD AT 7[_-10.0]N 018-00.0E
    #042-3662628973

    #041-2726168342
    ST[EER] 042
    #041-2726168342

    #044-0272433896
    ICE CLOSING
    #044-0272433896
    """
  entries = """
    confirmed 041
    STEER 042

    confirmed 044
    ICE CLOSING

    not confirmed: 042 043

    unconfirmed copy
    #042-3662628973
    HOLD AT 7[_-10.0]N 018-00.0E
    #042-3662628973
    """
  expect_combined(heard, entries, exit_code: 1)
}

test "combine prints both bulletins that share a number, and a copy with no seal" with scenarios {
  heard = """
    #005-4189427872
    HOLD AT 78-15.2N
    #005-4189427872

    ALL SHIPS [STOP]

    #005-3189105264
    HOLD AT 78-16.2N
    #005-3189105264
    """
  entries = """
    confirmed 005
    HOLD AT 78-15.2N

    confirmed 005
    HOLD AT 78-16.2N

    unconfirmed copy
    ALL SHIPS [STOP]
    """
  expect_combined(heard, entries, exit_code: 1)
}

test "combine keeps a copy that bears a seal which isn't confirmed" with scenarios {
  heard = """
    #041-2726168342
    STEER [0______~48.3]E
    #042-3414020381

    #041-2726168342
    STEER 042
    #041-2726168342
    """
  entries = """
    confirmed 041
    STEER 042

    not confirmed: 042

    unconfirmed copy
    #041-2726168342
    STEER [0______~48.3]E
    #042-3414020381
    """
  expect_combined(heard, entries, exit_code: 1)
}

test "combine prints a plain bulletin that quotes a confirmed seal" with scenarios {
  heard = """
    #041-2726168342
    STEER 042
    #041-2726168342

    CANCEL #041-2726168342, HOLD POSITION
    """
  entries = """
    confirmed 041
    STEER 042

    unconfirmed copy
    CANCEL #041-2726168342, HOLD POSITION
    """
  expect_combined(heard, entries, exit_code: 1)
}

test "combine prints an order that a fade joined to a confirmed bulletin" with scenarios {
  heard = """
    #041-1197857977
    ICE ROUTE BULLETIN 41 FOR POLAR TERN
    PROCEED TO 78-15.2N 015-30.5E, THEN STEER 042
    [LEAD OPEN] FROM 78-40.0N 016-05.0E TO 79-02.5N 017-11.0E
    AVOID PRESSURE RIDGE NEAR 78-55.7N 016-48.3E
    #041-11978579[77______________DBMCFFHIEBJGC]
    ICE ROUTE BULLETIN 42 FOR POLAR TERN
    FAST IC[E] 9/10, THICKNESS 1.8 M, DRIFT 0.4 KT SW
    HOLD[ A___79-10.0]N 018-00.0E UNTIL 0600 UTC
    #[042_3668952073]
    """
  entries = """
    confirmed 041
    ICE ROUTE BULLETIN 41 FOR POLAR TERN
    PROCEED TO 78-15.2N 015-30.5E, THEN STEER 042
    LEAD OPEN FROM 78-40.0N 016-05.0E TO 79-02.5N 017-11.0E
    AVOID PRESSURE RIDGE NEAR 78-55.7N 016-48.3E

    unconfirmed copy
    {heard}
    """
  expect_combined(heard, entries, exit_code: 1)
}

test "combine leaves a copy out if each of its stretches is in its seals or bulletins"
    with scenarios {
  heard = """
    #041-2726168342
    STEER 042
    #041-2726168342

    #042-1528004509
    HOLD AT 79-10.0N 018-00.0E
    UNTIL 0600 UTC
    #042-1528004509

    #041-2726168342
    ST[]ER 0[DB______~10.0]N 018-00.0E
    UNTIL [JFJJ] UTC
    #042-1528004509

    [~XQ] STEER 042 [_]
    #041-2726168342

    #042-1528004509[_HOLD] AT 79-1[__~]
    """
  entries = """
    confirmed 041
    STEER 042

    confirmed 042
    HOLD AT 79-10.0N 018-00.0E
    UNTIL 0600 UTC
    """
  expect_combined(heard, entries, exit_code: 0)
}

test "combine keeps a copy whose stretch is broken up, or only in another bulletin" with scenarios {
  heard = """
    #041-2726168342
    STEER 042
    #041-2726168342

    #042-1528004509
    HOLD AT 79-10.0N 018-00.0E
    UNTIL 0600 UTC
    #042-1528004509

    #042-1528004509
    HOLD UNTIL 0600 UTC

    #041-2726168342
    STEER [0____~]
    UNTIL 0600 UTC

    #041-2726168342
    STEER 042
    [CANCEL]
    """
  entries = """
    confirmed 041
    STEER 042

    confirmed 042
    HOLD AT 79-10.0N 018-00.0E
    UNTIL 0600 UTC

    unconfirmed copy
    #042-1528004509
    HOLD UNTIL 0600 UTC

    unconfirmed copy
    #041-2726168342
    STEER [0____~]
    UNTIL 0600 UTC
    """
  expect_combined(heard, entries, exit_code: 1)
}

test "combine takes a stray ] for text, and an unclosed [ to flag the rest of its line"
    with scenarios {
  heard = """
    #041-2726168342
    STEER 042
    #041-2726168342

    #041-2726168342
    STEER] 042
    #041-2726168342

    #041-2726168342
    STEER [CANCEL
    042
    #041-2726168342
    """
  entries = """
    confirmed 041
    STEER 042

    unconfirmed copy
    #041-2726168342
    STEER] 042
    #041-2726168342
    """
  expect_combined(heard, entries, exit_code: 1)
}

test "combine prints nothing for a character that receive never prints" with scenarios {
  with_tool(() => {
    expect run_command("combine", input: "#041-2726168342\nSTEER 042\n#041-2726168342\n\nstop\n\n")
      == refusal("byte 44 of the log isn't one that receive prints")
    expect run_command("combine x") == refusal("\"x\": no such file or folder")
  })
}

test "combine counts padding and carriage returns in a refused byte's position" with scenarios {
  with_tool(() => {
    stray_return = "#041-2726168342  \r\nSTEER 042  \r\n#041-2726168342\r\n\r\nALL\rSHIPS\r\n"
    expect run_command("combine", input: stray_return)
      == refusal("byte 55 of the log isn't one that receive prints")

    tab = "#041-2726168342\r\nSTEER 042\t\r\n#041-2726168342\r\n\r\n"
    expect run_command("combine", input: tab)
      == refusal("byte 27 of the log isn't one that receive prints")
  })
}

test "combine reads a perfect log that was saved from a terminal" with scenarios {
  heard = """
    #041-2726168342
    STEER 042
    #041-2726168342

    #042-1528004509
    HOLD AT 79-10.0N 018-00.0E
    UNTIL 0600 UTC
    #042-1528004509
    """
  entries = """
    confirmed 041
    STEER 042

    confirmed 042
    HOLD AT 79-10.0N 018-00.0E
    UNTIL 0600 UTC
    """
  expect_combined(heard, entries, exit_code: 0)
}

test "combine keeps the other spaces, and ignores padding on a last line with no end"
    with scenarios {
  with_tool(() => {
    heard = "#007-1478456933 \r\nWAYPOINTS\n  1  78-15.2N  015-30.5E   \r\n#007-1478456933  "
    expect run_command("combine", input: heard)
      == CommandResult { stdout: "confirmed 007\nWAYPOINTS\n  1  78-15.2N  015-30.5E\n\n" }
  })
}

test "combine prints an unconfirmed copy without padding, and with plain line ends" with scenarios {
  heard = "#041-2726168342 \r\nSTEER 042 \r\n#041-2726168342 \r\n   \r\n"
    + "  ALL  SHIPS [STOP ]  \r\n \n[~_]  \n  \n"
    + "#042-1528004509  \nHOLD AT 7[_-10.0]N 018-00.0E \r\nUNTIL 0600 UTC   \n#042-1528004509\r\n\r\n"
  entries = """
    confirmed 041
    STEER 042

    not confirmed: 042

    unconfirmed copy
      ALL  SHIPS [STOP ]

    unconfirmed copy
    #042-1528004509
    HOLD AT 7[_-10.0]N 018-00.0E
    UNTIL 0600 UTC
    #042-1528004509
    """
  with_tool(() => {
    expect run_command("combine", input: heard)
      == CommandResult { exit_code: 1, stdout: "{entries}\n\n" }
  })
}

test "combine exits with 1 if there's nothing to print" with scenarios {
  with_tool(() => {
    expect run_command("combine", input: each("", "[~_]\n\n"))
      == CommandResult { exit_code: 1, stderr: "icerx: no bulletin was heard\n" }
  })
}

test "combine reads a file, and confirms what crossed a clean link" with scenarios {
  with_tool(() => {
    scenarios.write_file("log", log_of("", "route --number 7 --repeat 2", quiet_link))
    expect run_command("combine log") == CommandResult { stdout: "confirmed 007\nHOLD AT 78N\n\n" }
  })
}

table Key   | text: Str {
  letter    | "n"
  figure    | "7"
  hash      | "#"
  space     | " "
  new_line  | "\n"
  near_seal | "#041-272616834 "
}

test "every sealed bulletin that crosses a clean link is confirmed" (keys: List<Key>, seed: Int)
    with scenarios {
  with_tool(() => {
    text = keys.map(key => key.text).join("") + "x"
    heard = log_of(text, "--number 1", "{quiet_link} --seed={seed}")
    bulletins = text.upper_ascii().lines().split_where(line => line.is_blank())
    var expected = "", number = 0
    for lines in bulletins {
      if lines.is_empty() { continue }
      number += 1
      expected.add("confirmed {number.zero_pad(3)}\n{trimmed(lines.join("\n"))}\n")
    }

    for line_end in ["\n", "\r\n", " \n", "   \r\n"] {
      expect run_command("combine", input: heard.replace("\n", line_end))
        == CommandResult { stdout: expected }
    }

    for width in [0, 3, 80] {
      expect run_command("combine", input: saved(trimmed(heard), width, "\n"))
        == CommandResult { stdout: expected }
    }
  })
}

test "a bulletin that was sealed with a space at a line's end is confirmed from a saved log"
    with scenarios {
  with_tool(() => {
    heard = "#041-2180746810\nSTEER 042 \nHOLD\nUNTIL 0600  \n#041-2180746810\n\n"
    expect run_command("combine", input: saved(heard, each(0, 11, 80), each("\n", "\r\n")))
      == CommandResult { stdout: "confirmed 041\nSTEER 042 \nHOLD\nUNTIL 0600  \n\n" }
  })
}

test "a padded log gives back the spaces that were sealed, and no others" with scenarios {
  flagged = "#042-1983996594\nICE CLOSING\nKEEP [CLEAR]\n#042-1983996594\n\n"
  heard = "#041-2180746810\nSTEER 042\nHOLD\nUNTIL 0600\n#041-2180746810\n\n{flagged}"
  entries = "confirmed 041\nSTEER 042 \nHOLD\nUNTIL 0600  \n\n"
    + "not confirmed: 042\n\nunconfirmed copy\n{flagged}"
  with_tool(() => {
    scenarios.write_file("log", saved(heard, 30, "\n"))
    expect run_command("combine log") == CommandResult { exit_code: 1, stdout: entries }
  })
}

test "a bulletin that was sealed with a space at a line's end is pieced together" with scenarios {
  heard = "#041-0372222496\nST[_ER] 042 \nHOLD AT 79-10.0N\n#041-0372222496\n\n"
    + "#041-0372222496\nSTEER 042 \nHOLD AT 7[_-10.0]N\n#041-0372222496\n\n"
  with_tool(() => {
    expect run_command("combine", input: heard.replace("\n", each("\n", "\r\n")))
      == CommandResult { stdout: "confirmed 041\nSTEER 042 \nHOLD AT 79-10.0N\n\n" }
  })
}

const both_confirmed: Text = "confirmed 041\n{samples.replace("\n\n", "\n\nconfirmed 042\n")}\n"

test "the pipeline in README.md confirms both sample bulletins" with scenarios {
  with_tool(() => {
    heard = log_of(samples, "--number 41 --repeat 3")
    expect run_command("combine", input: heard) == CommandResult { stdout: both_confirmed }
  })
}

// What's printed of nine repeats, over a link with long fades.
fn faded_log(text: Str, number: Int, seed: Int) -> Text {
  log_of(text, "--number {number} --repeat 9", "--fade-length 150 --seed={seed}")
}

test "two logs that each confirm both bulletins still do when they're joined" with scenarios {
  spares = """
    unconfirmed copy
    [_042-3668952073]
    ICE ROUTE BULLETIN 42 FOR POLAR TERN
    FAST IC[? _9/10,] THICKNE[_S] 1.8 M, DRIFT 0.4 KT SW
    HOLD AT 79-10.0N 018-00.0E UNTIL 0600 UTC[]
    [?#___:_______________?____________~]

    unconfirmed copy
    [___1___668952073]
    ICE ROUTE BULLETIN 42 FOR POLAR TERN
    FAST[ ICE?]9/10[, T____~NESS] 1.8 M, DRIFT 0.4 KT[ SW___I_H AT] 79-10.0N 018-00.0E UNTIL 0600 UTC[]
    [__~42-3668952073]

    unconfirmed copy
    [~AST] ICE 9/10, THICKNESS 1.8 M, DRIFT 0.4 KT SW
    HOLD AT 79-10.0N[ 0__]
    [___0E UNTIL] 0600 UTC[]
    [#______+________________~]

    unconfirmed copy
    [~DBMCFFHIEBJGC]
    I[CE______ BULLETIN] 42[ F_____OLAR] TERN
    FAST ICE 9/10, THICKNESS [1.8 M,_ 4_~6"] 0.4 KT SW
    HOLD AT 79-10.0N[ 0_______E UNTIL] [0600__~+"3]
    [__~42-3668952073]
    """
  with_tool(() => {
    first = faded_log(samples, number: 41, seed: 20)
    second = faded_log(samples, number: 41, seed: 21)
    for heard in [first, second, second + first] {
      expect run_command("combine", input: heard).stdout.starts_with(both_confirmed)
    }

    expect run_command("combine", input: first + second)
      == CommandResult { exit_code: 1, stdout: "{both_confirmed}{spares}\n\n" }
  })
}

test "however many faded broadcasts are joined, a long bulletin stays confirmed" with scenarios {
  with_tool(() => {
    text = samples.replace("\n\n", "\n") + "78110 78140 78120 78160 78130\nKEEP CLEAR OF THE BERG\n"
    first_seed = 8 * each(0..3)
    var joined = ""
    for seed in first_seed..first_seed + 8 {
      joined.add(faded_log(text, number: 1, seed))
      expect run_command("combine", input: joined).stdout.starts_with("confirmed 001\n{text}\n")
    }
  })
}

data Ending { padding: u8, has_return: Bool }

test "however each line of a noisy log is saved, combine's answer is the same" (
  endings: [Ending; 7],
  seed: Int,
) with scenarios {
  with_tool(() => {
    heard = log_of(" AT  78N\nHOLD\n\nGO 042", "--number 1 --repeat 3", "--seed={seed}")
    var padded = ""
    for index, line in heard.lines() {
      Ending { padding, has_return } = endings[index % endings.size]
      padded.add(line + " ".repeat(padding) + if has_return { "\r\n" } else { "\n" })
    }

    expect run_command("combine", input: padded) == run_command("combine", input: heard)
  })
}
