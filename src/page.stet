// Lays strokes out as text. Flagged text goes in brackets, which never span a line, and a blank
// line follows each bulletin.

must only panic explicitly

import ./teleprinter { Flagged, Stroke, gap_mark }

pub type Page {
  pub readonly in_bulletin: Bool = false,
  in_line: Bool = false,
  is_line_blank: Bool = true,
  in_brackets: Bool = false,
  pub readonly has_bulletin: Bool = false,
  pub readonly has_doubt: Bool = false,
  // All that it has printed. Only the proofs keep this.
  pub readonly text: ProofOnly<List<u8>> = proof_only([]),
}
  claim @in_brackets == ends_in_brackets(@text)
  claim @is_line_blank == ends_blank(@text)
  claim @has_doubt == has_mark(@text)
  claim if @in_brackets { @has_doubt and @in_bulletin }
  claim @has_bulletin == (not @text.is_empty())

pub spec fn has_mark(text: [u8]) -> Bool {
  text.any(character => character is '[' | ']' | '?' | '_' | '~')
}

// What it has printed since it was in that state.
pub spec fn Page.since(self, before: Page) -> [u8] { @text[min(before.text.size, @text.size)..] }

// Whether a bracket has been opened, and not closed again.
spec fn ends_in_brackets(text: [u8]) -> Bool {
  last = text.last() else return false
  last == '[' or (last != ']' and ends_in_brackets(text[..text.size - 1]))
}

// Whether the last line has nothing on it but spaces.
spec fn ends_blank(text: [u8]) -> Bool {
  last = text.last() else return true
  last == '\n' or (last == ' ' and ends_blank(text[..text.size - 1]))
}

pub fn Page.new() -> Page { Page {} }

pub fn Page.print(edit self, stroke: Stroke, edit out: List<u8>) {
  claim @text == old @text + @since(old self) and out == old out + @since(old self)

  // A character is printed, and is in brackets just if it's flagged.
  claim match stroke {
    :plain(character) => @since(old self).last() == character and not ends_in_brackets(@text)
    :flagged('\n') => @since(old self).ends_with("]\n")
    :flagged(character) => @since(old self).last() == character and ends_in_brackets(@text)
    :unseen => ends_in_brackets(@text) == old @in_bulletin
    :nothing => @since(old self).is_empty()
    :start | :end | :cut => not ends_in_brackets(@text)
  }

  // Apart from that character, it only prints brackets, gap marks and line ends.
  claim @since(old self).count(character => character is not '[' | ']' | '~' | '\n')
    <= Int(stroke is :plain(_) | :flagged(_))

  // A blank line says that a bulletin is over, so no text ever makes one.
  claim match stroke {
    :start | :end | :cut => true
    :plain('\n') | :flagged('\n') => @since(old self).count(character => character == '\n') == 1
      and not ends_blank(@text[..@text.size - 1])
    else => not @since(old self).has('\n')
  }

  // A bulletin begins with a start or a gap mark, and ends with a sign-off or a gap mark.
  claim @in_bulletin == match stroke {
    :start | :plain(_) | :flagged(_) => true
    :end | :cut => false
    :nothing | :unseen => old @in_bulletin
  }

  claim if not old @in_bulletin and stroke is :plain(_) | :flagged(_) {
    @since(old self).starts_with("[~")
  }

  claim if stroke is :cut or (old @in_bulletin and stroke is :start) {
    @since(old self).ends_with("~]\n\n")
  }

  match stroke {
    :nothing => {}
    :plain(character) => @put(character, is_flagged: false, edit out)
    :flagged(character) => @put(character, is_flagged: true, edit out)
    // Outside a bulletin, this is most likely part of a calling signal or a sign-off. If it wasn't,
    // the text that follows begins with a gap mark.
    :unseen => if @in_bulletin { @set_brackets(true, edit out) }
    :start => {
      if @in_bulletin { @cut(edit out) }
      @in_bulletin = true
    }
    :end => @close(edit out)
    :cut => @cut(edit out)
  }
}

fn Page.put(edit self, character: Flagged, is_flagged: Bool, edit out: List<u8>) {
  proved require if character is '?' | '_' | '~' { is_flagged }

  if not @in_bulletin {  // Its start was missed, and maybe some text too.
    @in_bulletin = true
    @set_brackets(true, edit out)
    if character != gap_mark { @write(gap_mark, edit out) }
  }

  // A blank line is never sent, so something on it was misheard.
  @set_brackets(is_flagged or (character == '\n' and @is_line_blank), edit out)
  if character == '\n' { @set_brackets(false, edit out) }
  @write(character, edit out)
}

// All output goes through here, so that the page's state follows from what it has printed.
fn Page.write(edit self, character: u8, edit out: List<u8>) {
  proved require if character is '?' | '_' | '~' { @in_brackets }
  proved require @in_bulletin

  out.push(character)
  @text = proof_only(@text + [character])
  @has_bulletin = true
  @in_line = character != '\n'
  if character != ' ' { @is_line_blank = character == '\n' }
  if character is '[' | ']' {
    @in_brackets = character == '['
    @has_doubt = true
  }
}

fn Page.set_brackets(edit self, is_wanted: Bool, edit out: List<u8>) {
  proved require @in_bulletin

  if is_wanted != @in_brackets {
    @write(if is_wanted { '[' } else { ']' }, edit out)
  }
}

// Ends a bulletin whose sign-off wasn't heard, even if none of its text was either.
fn Page.cut(edit self, edit out: List<u8>) {
  @put(gap_mark, is_flagged: true, edit out)
  @close(edit out)
}

fn Page.close(edit self, edit out: List<u8>) {
  if not @in_bulletin { return }
  @set_brackets(false, edit out)
  if @in_line { @write('\n', edit out) }
  @write('\n', edit out)
  @in_bulletin = false
}
