// Lays strokes out as text. Flagged text goes in brackets, which never span a line, and a blank
// line follows each bulletin.

must only panic explicitly

import ./teleprinter { Stroke, gap_mark }

pub type Page {
  in_bulletin: Bool = false,
  in_line: Bool = false,
  in_brackets: Bool = false,
  pub readonly has_bulletin: Bool = false,
  pub readonly has_doubt: Bool = false,
}

pub fn Page.new() -> Page { Page {} }

pub fn Page.print(edit self, stroke: Stroke, edit out: List<u8>) {
  match stroke {
    :nothing => {}
    :plain(character) => @put(character, is_flagged: false, edit out)
    :flagged(character) => @put(character, is_flagged: true, edit out)
    // Outside a bulletin, this is most likely part of a calling signal or a sign-off. If it wasn't,
    // the text that follows begins with a gap mark.
    :unseen => if @in_bulletin { @set_brackets(true, edit out) }
    :start => {
      @cut(edit out)
      @open()
    }
    :end => @close(edit out)
    :cut => @cut(edit out)
  }
}

fn Page.put(edit self, character: u8, is_flagged: Bool, edit out: List<u8>) {
  if not @in_bulletin {  // Its start was missed, and maybe some text too.
    @open()
    @set_brackets(true, edit out)
    if character != gap_mark { out.push(gap_mark) }
  }

  @set_brackets(is_flagged, edit out)
  if character == '\n' { @set_brackets(false, edit out) }
  out.push(character)
  @in_line = character != '\n'
}

fn Page.set_brackets(edit self, is_wanted: Bool, edit out: List<u8>) {
  if is_wanted == @in_brackets { return }
  out.push(if is_wanted { '[' } else { ']' })
  @in_brackets = is_wanted
  @in_line = true
  @has_doubt = true
}

fn Page.open(edit self) {
  @in_bulletin = true
  @has_bulletin = true
}

// Ends a bulletin whose sign-off wasn't heard.
fn Page.cut(edit self, edit out: List<u8>) {
  if @in_bulletin { @put(gap_mark, is_flagged: true, edit out) }
  @close(edit out)
}

fn Page.close(edit self, edit out: List<u8>) {
  if not @in_bulletin { return }
  @set_brackets(false, edit out)
  out.extend(if @in_line { "\n\n" } else { "\n" })
  @in_line = false
  @in_bulletin = false
}
