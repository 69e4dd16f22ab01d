import server/scenarios { CommandResult, run_command }
import /src/main { refusal, route, sent_bits, sent_signal, with_tool }

test "receive prints what was sent" with scenarios {
  with_tool(() => {
    expect run_command("receive", input: sent_signal(route))
      == CommandResult { stdout: "HOLD AT 78N\n\n" }
  })
}

test "receive exits with 1 if anything is in doubt, or nothing was heard" with scenarios {
  with_tool(() => {
    // The signal stops just after the first copy of the 7.
    expect run_command("receive", input: sent_bits(route).first_bytes(25 * 20 + 10))
      == CommandResult { exit_code: 1, stdout: "HOLD AT[ 7~]\n\n" }
    expect run_command("receive", input: each("", "0101 1100"))
      == CommandResult { exit_code: 1, stderr: "icerx: no bulletin was heard\n" }
  })
}

// Sends `text`, and receives it with other words in some of its slots.
fn receive_damaged(text: Str, damage: [(Int, Str)]) -> CommandResult {
  var bits = sent_bits(text)
  for (slot, word) in damage { bits = "{bits[..10 * slot]}{word}{bits[10 * slot + 10..]}" }
  run_command("receive", input: bits)
}

const silence = "0000000000"

test "two brief fades can't change a direction unmarked" with scenarios {
  with_tool(() => {
    // Static passes for an E in place of the W, and then in place of the shift after the N.
    expect receive_damaged("DRIFT 0.4 KT SW", [(64, "0011011001"), (71, silence)])
      == CommandResult { exit_code: 1, stdout: "DRIFT 0.4 KT S[E]\n\n" }
    expect receive_damaged("78 DEG 15 MIN N", [(70, "0011011001"), (77, silence)])
      == CommandResult { exit_code: 1, stdout: "78 DEG 15 MIN N[E]\n\n" }
  })
}

test "a lone copy in a plain word is flagged, unless the other is one bit off" with scenarios {
  with_tool(() => {
    // Slot 39 has the second copy of the first O, which is 1000011110.
    expect receive_damaged("PROCEED NORTH SLOWLY", [(39, "0100011110")])
      == CommandResult { exit_code: 1, stdout: "PR[OCEED] NORTH SLOWLY\n\n" }
    expect receive_damaged("PROCEED NORTH SLOWLY", [(39, "0000011110")])
      == CommandResult { stdout: "PROCEED NORTH SLOWLY\n\n" }
  })
}

test "a lone shift or line end flags the text up to the next shift" with scenarios {
  with_tool(() => {
    expect receive_damaged("PROCEED NORTH SLOWLY", [(42, silence)])
      == CommandResult { exit_code: 1, stdout: "PROCEED[ NORTH] SLOWLY\n\n" }
    expect receive_damaged("PROCEED NORTH\nUNLESS ICE CLOSES", [(65, silence)])
      == CommandResult { exit_code: 1, stdout: "PROCEED NORTH[]\n[UNLESS] ICE CLOSES\n\n" }
  })
}

test "a lone start and a lone end leave no mark" with scenarios {
  with_tool(() => {
    expect receive_damaged("PROCEED NORTH SLOWLY", [(24, silence), (76, silence)])
      == CommandResult { stdout: "PROCEED NORTH SLOWLY\n\n" }
  })
}

test "receive leaves a mark if the signal stops as a bulletin is being called" with scenarios {
  with_tool(() => {
    expect run_command("receive", input: sent_bits(route) + sent_bits(route).first_bytes(250))
      == CommandResult { exit_code: 1, stdout: "HOLD AT 78N\n\n[~]\n\n" }
  })
}

test "receive marks a late start and an early end" with scenarios {
  with_tool(() => {
    bits = sent_bits("HOLD AT 78-15.2N 015-30.5E\nTHEN STEER 042")
    expect run_command("receive", input: bits[403..1215])
      == CommandResult { exit_code: 1, stdout: "[~] 78-15.2N 015-30.5E\nTHEN ST[EER~]\n\n" }
  })
}

test "receive reads a file, and recovers from a dropped bit in a table" with scenarios {
  text = """
    ICE EDGE LATITUDES
    78110 78140 78120 78160 78130
    78170 78150 78190 78120 78180
    78140 78110 78160 78130 78170
    78150 78180 78120 78190 78140
    """
  printed = """
    ICE EDGE LATITUDES
    [781__~1?0] 78[1?0] 78[1?0~60] 78130
    78170 78150 78190 78120 78180
    78140 78110 78160 78130 78170
    78150 78180 78120 78190 78140
    """
  with_tool(() => {
    bits = sent_bits(text)
    scenarios.write_file("signal", "{bits[..800]}{bits[801..]}\n")
    expect run_command("receive signal") == CommandResult { exit_code: 1, stdout: "{printed}\n\n" }
  })
}

test "receive stops at a byte that isn't a bit, and prints what came before" with scenarios {
  with_tool(() => {
    expect run_command("receive", input: sent_bits(route) + "2" + sent_bits(route))
      == CommandResult {
        ..refusal("byte 741 of the signal isn't 0, 1 or white space"),
        stdout: "HOLD AT 78N\n\n",
      }
  })
}
