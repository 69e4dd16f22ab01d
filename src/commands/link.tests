import server/scenarios { CommandResult, run_command }
import /src/main { quiet_link, refusal, route, sent_bits, sent_signal, with_tool }

test "a quiet link only adds static at the ends" with scenarios {
  with_tool(() => {
    heard = run_command("link {quiet_link}", input: sent_bits(route))
    bits = heard.stdout.replace("\n", "")
    expect heard.exit_code == 0
      and bits.contains(sent_bits(route))
      and bits.size > sent_bits(route).size
    expect run_command("receive", input: heard.stdout)
      == CommandResult { stdout: "HOLD AT 78N\n\n" }
  })
}

test "the seed chooses the damage" with scenarios {
  with_tool(() => {
    heard = run_command("link --seed 5", input: sent_bits(route))
    expect heard == run_command("link --seed 5", input: sent_bits(route))
    expect heard != run_command("link --seed 6", input: sent_bits(route))
  })
}

test "a seed does the same damage in every build" with scenarios {
  damaged = """
    01011100100000111000001000011100100101111100101101001001000000111100110100101011
    10010100010110001111000000000100010110110011110111111100111110000110110111000011
    01110000111000011011100001101101110000110111000011100001101110000110110111000011
    01110000111000011011100001101101110000110111000011100001101110000110101110000110
    11100001110011010111011101110011100001101110000111000011011100110001101110000110
    11100001110000110010001101111011100001000011110111001100011100001101101110000110
    01011000100011011111000011010000111100101001001111000011000110011101100101100000
    11101011110000110110111010111010011100111001010001100111011110000010001110101111
    10000011101101101101010101111000001100011011111010000000111110000011111000011111
    100000111110000010100100
    """
  with_tool(() => {
    settings = "--seed 3 --fade-every 200 --fade-length 10 --flip-every 100 --slip-every 200"
    expect run_command("link {settings}", input: sent_signal("GO 042"))
      == CommandResult { stdout: "{damaged}\n" }
  })
}

test "link refuses a negative mean, and a byte that isn't a bit" with scenarios {
  with_tool(() => {
    expect run_command("link --fade-every -1").exit_code == 2
    expect run_command("link route") == refusal("byte 1 of the signal isn't 0, 1 or white space")
  })
}
