// What `send`, `link` and `receive` do, on bits in memory. The tests and slow/measure.stet use it.

import ./code { Word }
import ./link { Link }
import ./page { Page }
import ./receiver { Receiver }
import ./seal { Number }
import ./sender

pub fn bits_of(words: [Word]) -> List<Bool> {
  List.filled_by(10 * words.size, at => (words[at / 10] >> (9 - at % 10)) & 1 == 1)
}

pub fn signal_of(text: Str, first_number: Number? = none) -> List<Bool> {
  bits_of(sender.compose(text, first_number).flat_map(symbols => sender.stagger(symbols)))
}

pub fn carried(bits: [Bool], edit link: Link) -> List<Bool> {
  var heard = List<Bool>()
  link.static(bit => heard.push(bit))
  for sent in bits { link.carry(sent, bit => heard.push(bit)) }
  link.static(bit => heard.push(bit))
  heard
}

pub fn received(bits: [Bool]) -> Text {
  var receiver = Receiver.new(), page = Page.new(), out = List<u8>()
  for bit in bits { page.print(receiver.hear(bit), edit out) }
  receiver.finish(stroke => page.print(stroke, edit out))
  out.utf8_lossy()
}
