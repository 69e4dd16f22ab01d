// These tests run the real main on a simulated machine. Those here span several commands, and
// commands/ has the tests of each one alone.

import server/scenarios { CommandResult, run_command }

pub const route = "HOLD AT 78N\n"
const readme: Str = embed "../README.md"
const samples: Str = embed "../bulletins.txt"
pub const quiet_link = "--fade-every 0 --flip-every 0 --slip-every 0"

pub fn with_tool(scene: fn()) {
  scenarios.run(main, autostart: false, files: [("route", route)], scene)
}

pub fn refusal(message: Str) -> CommandResult {
  CommandResult { exit_code: 2, stderr: "icerx: {message}\n" }
}

pub fn sent_signal(text: Str, options: Str = "") -> Text {
  run_command("send {options}", input: text).stdout
}

// The signal with no line ends, so that an index counts bits.
pub fn sent_bits(text: Str) -> Text { sent_signal(text).replace("\n", "") }

// What `send | link | receive` prints.
pub fn log_of(text: Str, send_options: Str = "", link_options: Str = "") -> Text {
  heard = run_command("link {link_options}", input: sent_signal(text, send_options)).stdout
  run_command("receive", input: heard).stdout
}

// What a terminal saves, if it pads each line out to a width and then ends it so.
pub fn saved(printed: Str, width: Size, line_end: Str) -> Text {
  printed.lines().map(line => line.pad_end(width) + line_end).join("")
}

// What a terminal saves, if it drops the spaces that end each line.
fn trimmed(printed: Str) -> Text {
  printed.lines().map(line => "{line.trim_end_chars(" ")}\n").join("")
}

test "a bad byte is counted from the start, however many pieces the signal comes in"
    with scenarios {
  with_tool(() => {
    heard = run_command(each("receive", "link"), input: " ".repeat(100_000) + "2")
    expect heard.exit_code == 2
    expect heard.stderr == "icerx: byte 100001 of the signal isn't 0, 1 or white space\n"
  })
}

test "bulletins with no seals cross the link too, with their doubts marked" with scenarios {
  with_tool(() => {
    expect log_of(samples, link_options: "--seed 3").lines()[..3] == [
      "ICE ROUTE BULLETIN 41 FOR POLAR TERN",
      "PROCEED TO 78-15.2N 015-30.5E, THEN STEER 042",
      "LEAD OPEN [?ROM 78-40.0]N 016-05.0E TO 79-[02.__~/] 017-11.0E",
    ]
  })
}

test "combine reads a file, and confirms what crossed a clean link" with scenarios {
  with_tool(() => {
    scenarios.write_file("log", log_of("", "route --number 7 --repeat 2", quiet_link))
    expect run_command("combine log") == CommandResult { stdout: "confirmed 007\nHOLD AT 78N\n\n" }
  })
}

table Key   | text: Str {
  letter    | "n"
  figure    | "7"
  hash      | "#"
  space     | " "
  new_line  | "\n"
  near_seal | "#041-272616834 "
}

test "every sealed bulletin that crosses a clean link is confirmed" (keys: List<Key>, seed: Int)
    with scenarios {
  with_tool(() => {
    text = keys.map(key => key.text).join("") + "x"
    heard = log_of(text, "--number 1", "{quiet_link} --seed={seed}")
    bulletins = text.upper_ascii().lines().split_where(line => line.is_blank())
    var expected = "", number = 0
    for lines in bulletins {
      if lines.is_empty() { continue }
      number += 1
      expected.add("confirmed {number.zero_pad(3)}\n{trimmed(lines.join("\n"))}\n")
    }

    for line_end in ["\n", "\r\n", " \n", "   \r\n"] {
      expect run_command("combine", input: heard.replace("\n", line_end))
        == CommandResult { stdout: expected }
    }

    for width in [0, 3, 80] {
      expect run_command("combine", input: saved(trimmed(heard), width, "\n"))
        == CommandResult { stdout: expected }
    }
  })
}

const both_confirmed: Text = "confirmed 041\n{samples.replace("\n\n", "\n\nconfirmed 042\n")}\n"

test "the pipeline in README.md prints what's shown, and confirms both bulletins" with scenarios {
  with_tool(() => {
    heard = log_of(samples, "--number 41 --repeat 3")
    expect run_command("combine", input: heard) == CommandResult { stdout: both_confirmed }
    for output in [heard, both_confirmed] {
      first = output.cut_text("\n\n").0
      expect readme.contains(first.lines().map(line => "    {line}\n").join(""))
    }
  })
}

// What's printed of nine repeats, over a link with long fades.
fn faded_log(text: Str, number: Int, seed: Int) -> Text {
  log_of(text, "--number {number} --repeat 9", "--fade-length 150 --seed={seed}")
}

test "two logs that each confirm both bulletins still do when they're joined" with scenarios {
  spares = """
    unconfirmed copy
    [_042-3668952073]
    ICE ROUTE BULLETIN 42 FOR POLAR TERN
    FAST IC[? _9/10,] THICKNE[_S] 1.8 M, DRIFT 0.4 KT SW
    HOLD AT 79-10.0N 018-00.0E UNTIL 0600 UTC[]
    [?#___:_______________?____________~]

    unconfirmed copy
    [___1___668952073]
    ICE ROUTE BULLETIN 42 FOR POLAR TERN
    FAST[ ICE?]9/10[, T____~NESS] 1.8 M, DRIFT 0.4 KT[ SW___I_H AT] 79-10.0N 018-00.0E UNTIL 0600 UTC[]
    [__~42-3668952073]

    unconfirmed copy
    [~AST] ICE 9/10, THICKNESS 1.8 M, DRIFT 0.4 KT SW
    HOLD AT 79-10.0N[ 0__]
    [___0E UNTIL] 0600 UTC[]
    [#______+________________~]

    unconfirmed copy
    [~DBMCFFHIEBJGC]
    I[CE______ BULLETIN] 42[ F_____OLAR] TERN
    FAST ICE 9/10, THICKNESS [1.8 M,_ 4_~6"] 0.4 KT SW
    HOLD AT 79-10.0N[ 0_______E UNTIL] [0600__~+"3]
    [__~42-3668952073]
    """
  with_tool(() => {
    first = faded_log(samples, number: 41, seed: 20)
    second = faded_log(samples, number: 41, seed: 21)
    for heard in [first, second, second + first] {
      expect run_command("combine", input: heard).stdout.starts_with(both_confirmed)
    }

    expect run_command("combine", input: first + second)
      == CommandResult { exit_code: 1, stdout: "{both_confirmed}{spares}\n\n" }
  })
}

test "however many faded broadcasts are joined, a long bulletin stays confirmed" with scenarios {
  with_tool(() => {
    text = samples.replace("\n\n", "\n") + "78110 78140 78120 78160 78130\nKEEP CLEAR OF THE BERG\n"
    first_seed = 8 * each(0..3)
    var joined = ""
    for seed in first_seed..first_seed + 8 {
      joined.add(faded_log(text, number: 1, seed))
      expect run_command("combine", input: joined).stdout.starts_with("confirmed 001\n{text}\n")
    }
  })
}
