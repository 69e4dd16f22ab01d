import server/scenarios { CommandResult, run_command }
import /src/main { refusal, sent_signal, with_tool }

test "send writes lines of bits, from a file or standard input" with scenarios {
  with_tool(() => {
    sent = run_command("send route")
    expect sent.exit_code == 0 and sent == run_command("send", input: "hold at 78n")

    // There are 12 calling symbols, a start, 12 characters, 6 shifts and 6 ends, of 20 bits each.
    expect sent.stdout.lines().map(line => line.size) == List.filled(9, 80) + [20]
    expect sent.stdout.starts_with("1110000110" + "1101110000")
  })
}

test "send refuses what it can't send, and sends none of it" with scenarios {
  with_tool(() => {
    expect run_command("send", input: "OK\n\n78°")
      == refusal("line 3: the code has no character '°'")
    expect run_command("send", input: "HOLD\n\nSTEER 042?\n")
      == refusal("line 3: the code has no character '?'")
    expect run_command("send x") == refusal("\"x\": no such file or folder")
    scenarios.write_file("latin", [u8(0xb0)])
    expect run_command("send latin") == refusal("the text isn't UTF-8")
  })
}

test "send repeats the whole series, from one to nine times" with scenarios {
  with_tool(() => {
    times = each(1, 2, 9)
    expect run_command("send --repeat {times}", input: "A\n\nB")
      == CommandResult { stdout: sent_signal("A\n\nB").repeat(times) }
  })
}

test "send writes exactly these bits, and begins each repeat on a new line" with scenarios {
  once = """
    11100001101101110000110111000011100001101110000110110111000011011100001110000110
    11100001101101110000110111000011100001101110000110110111000011011100001110000110
    11100001101101110000110111000011100001101110000110110111000011011100001110000110
    11100110001101110000110111000011100001100100011011110111000010000111101110011000
    11100001101101110000110010110001000110111110000110100001111001000110111110000110
    11011100001100101100110010110011100001101101110000010001101111010010101101110000
    11110000011100101100111100000111011100001111000001110100101011110000011111000001
    1111000001111100000111110000011111000001
    """
  with_tool(() => {
    scenarios.write_file("route", "go 7 \n")
    expect run_command("send --repeat 2 route") == CommandResult { stdout: "{once}\n{once}\n" }
  })
}

test "send refuses an option that's out of range" with scenarios {
  with_tool(() => {
    option = each("--repeat 0", "--repeat 10", "--repeat -1", "--number 0", "--number 1000")
    sent = run_command("send route {option}")
    expect sent.exit_code == 2 and sent.stdout == ""
  })
}

test "a seal is an ordinary line before and after the text, and repeats keep it" with scenarios {
  with_tool(() => {
    series =
      "#041-3511483579\nGO 042\n#041-3511483579\n\n#042-1405478827\nHOLD\n#042-1405478827\n\n"
    text = each("Go 042\n\nHOLD\n", "\ngo 042\r\n \r\n\nhold")
    expect run_command("send --number 41", input: text) == run_command("send", input: series)
    expect run_command("send --number 41 --repeat 2", input: text)
      == run_command("send", input: series + series)
  })
}

test "send drops the spaces that end a line, but only from text that it seals" with scenarios {
  with_tool(() => {
    text = " STEER  042 \nHOLD   \n"
    expect run_command("send --number 41", input: text)
      == run_command("send", input: "#041-0360515595\n STEER  042\nHOLD\n#041-0360515595\n")
    expect run_command("receive", input: sent_signal(text)) == CommandResult { stdout: "{text}\n" }
  })
}

test "send refuses to number past 999, or to seal a seal, and sends nothing" with scenarios {
  with_tool(() => {
    expect run_command("send --number 998", input: "Go 042\n\nHOLD\n\n").exit_code == 0
    expect run_command("send --number 999", input: "Go 042\n\nHOLD\n")
      == refusal("the bulletins' numbers would go past 999")

    quoting = "HOLD\n\nCANCEL #041-2726168342 NOW\n"
    expect run_command("send --repeat 2", input: quoting).exit_code == 0
    expect run_command("send --number 1", input: quoting)
      == refusal("line 3: the text holds something shaped like a seal")
  })
}
