// The command line, and all input and output.

import cli
import io
import system
import ./combiner
import ./link { Conditions, Link }
import ./log
import ./page { Page, has_mark }
import ./receiver { Receiver }
import ./seal { Number }
import ./sender
import ./signal

// Sends and receives ice bulletins over a radio link that fades. Each command reads FILE or
// standard input, and writes to standard output.
data Options { command: Command }

type Command =
  | send(SendOptions)  // turn text into a signal
  | link(LinkOptions)  // pass a signal through a simulated radio link
  | receive(Input)     // print the bulletins in a signal, with doubts marked
  | combine(Input)     // print one confirmed copy of each sealed bulletin that receive printed

data Input { file: cli.File? }

data SendOptions {
  file: cli.File?,
  number: Number?,      // number the bulletins from this, and seal each one
  repeat: Repeats = 1,  // how many times to send the whole series
}

type Repeats = Int where 1 <= it <= 9

data LinkOptions {
  file: cli.File?,
  seed: Int = 1,            // the same seed does the same damage
  fade_every: Size = 1000,  // mean bits between fades, or 0 for none
  fade_length: Size = 30,   // mean bits in a fade
  flip_every: Size = 1000,  // mean bits between single wrong bits, or 0 for none
  slip_every: Size = 5000,  // mean bits between dropped or repeated bits, or 0 for none
}

Options is cli.Cli { command as "COMMAND" }
Input is cli.Cli { file as "FILE" }
SendOptions is cli.Cli { file as "FILE" }
LinkOptions is cli.Cli { file as "FILE" }

const doubtful: u8 = 1
const bad_input: u8 = 2

fn report(exit_code: u8, message: Str) -> u8 {
  io.report(exit_code, "icerx: {system.unquoted_line(message)}")
}

// Nothing is sent unless all of the text can be.
fn send(take input: io.Reader, options: SendOptions) -> u8 {
  bytes = input.read_all()
  text = bytes.utf8() else return report(bad_input, "the text isn't UTF-8")
  bulletins = sender.compose(text, options.number) catch e { return report(bad_input, "{e}") }
  io.with_stdout(
    add => for _ in 0..options.repeat {
      for bulletin in bulletins {
        var writer = signal.Writer.new(), out = List<u8>()
        for word in sender.stagger(bulletin) { writer.add_word(word, edit out) }
        writer.finish(edit out)
        add(out)
      }
    }
  )

  0
}

fn simulate_link(take input: io.Reader, options: LinkOptions) -> u8 {
  LinkOptions { seed, fade_every, fade_length, flip_every, slip_every, .. } = options
  var link = Link.new(Conditions { fade_every, fade_length, flip_every, slip_every }, seed)
  var writer = signal.Writer.new(), out = List<u8>(), offset: Size = 0
  link.static(heard => writer.add_bit(heard, edit out))
  for piece in take input {
    signal.each_bit(piece, offset, bit => link.carry(bit, heard => writer.add_bit(heard, edit out)))
    offset += piece.size
    io.with_stdout(add => add(out))
    out.clear()
  }

  link.static(heard => writer.add_bit(heard, edit out))
  writer.finish(edit out)
  io.with_stdout(add => add(out))
  0
}

// Prints what each piece of a signal holds before it waits for more. If it fails, `out` has the
// text that it hasn't written.
fn listen(take input: io.Reader, edit receiver: Receiver, edit page: Page, edit out: List<u8>) {
  proved require out.is_empty() and page.text.is_empty()
  claim if succeeds { io.printed() == page.text and out.is_empty() }

  var offset: Size = 0
  for piece in take input {
    invariant io.printed() == page.text and out.is_empty()

    spec written = page.text
    signal.each_bit(piece, offset, bit => {
      invariant written + out == page.text

      page.print(receiver.hear(bit), edit out)
    })

    offset += piece.size
    io.with_stdout(add => add(out))
    out.clear()
  }
}

fn receive(take input: io.Reader) -> u8 {
  // Unless the input or the output failed, it exits with 1 if it printed a mark or nothing at all.
  claim if succeeds and result != 2 {
    io.printed() is some(text) and result == Int(has_mark(text) or text.is_empty())
  }

  var receiver = Receiver.new(), page = Page.new(), out = List<u8>(), problem: Text? = none
  listen(input, edit receiver, edit page, edit out) catch e {
    problem = "{e}"  // What was heard up to here is still worth printing.
  }

  spec written = page.text
  receiver.finish(stroke => {
    invariant problem is not none or written + out == page.text

    page.print(stroke, edit out)
  })

  io.with_stdout(add => add(out))
  if problem is some(message) { return report(bad_input, message) }
  if not page.has_bulletin { return report(doubtful, "no bulletin was heard") }
  if page.has_doubt { doubtful } else { 0 }
}

fn combine(take input: io.Reader) -> u8 {
  printouts = log.read(input.read_all())
  summary = combiner.combine(printouts)
  printed = summary.printed()
  io.with_stdout(add => add(printed))
  if printed.is_empty() { return report(doubtful, "no bulletin was heard") }
  if summary.is_complete() { 0 } else { doubtful }
}

fn run(command: Command) -> u8 {
  match command {
    :send(options) => send(io.reader_or_stdin(options.file?.path()), options)
    :link(options) => simulate_link(io.reader_or_stdin(options.file?.path()), options)
    :receive(input) => receive(io.reader_or_stdin(input.file?.path()))
    :combine(input) => combine(io.reader_or_stdin(input.file?.path()))
  }
}

fn main() -> u8 {
  options = cli.read<Options>("icerx") catch e { return cli.report(e) }
  run(options.command) catch e { report(bad_input, "{e}") }
}
