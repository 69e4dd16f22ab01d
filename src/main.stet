// The command line, and all input and output.

import cli
import io
import system
import ./sender
import ./signal

// Sends and receives ice bulletins over a radio link that fades. Each command reads FILE or
// standard input, and writes to standard output.
data Options { command: Command }

type Command =
  | send(Input)  // turn text into a signal

data Input { file: cli.File? }

Options is cli.Cli { command as "COMMAND" }
Input is cli.Cli { file as "FILE" }

const bad_input: u8 = 2

fn report(exit_code: u8, message: Str) -> u8 {
  io.report(exit_code, "icerx: {system.unquoted_line(message)}")
}

// Nothing is sent unless all of the text can be.
fn send(take input: io.Reader) -> u8 {
  bytes = input.read_all()
  text = bytes.utf8() else return report(bad_input, "the text isn't UTF-8")
  bulletins = sender.compose(text) catch e { return report(bad_input, "{e}") }
  io.with_stdout(
    add => for bulletin in bulletins {
      var writer = signal.Writer.new(), out = List<u8>()
      for word in sender.stagger(bulletin) { writer.add_word(word, edit out) }
      writer.finish(edit out)
      add(out)
    }
  )

  0
}

fn run(command: Command) -> u8 {
  match command {
    :send(input) => send(io.reader_or_stdin(input.file?.path()))
  }
}

fn main() -> u8 {
  options = cli.read<Options>("icerx") catch e { return cli.report(e) }
  run(options.command) catch e { report(bad_input, "{e}") }
}
