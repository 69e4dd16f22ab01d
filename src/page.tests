fn printed(strokes: [Stroke]) -> Text {
  var page = Page.new(), out = List<u8>()
  for stroke in strokes { page.print(stroke, edit out) }
  expect page.has_doubt == out.has('[')
  out.utf8_lossy()
}

test "a blank line follows each bulletin" {
  expect printed([:start, :plain('A'), :plain('\n'), :end, :end, :start, :plain('B'), :end])
    == "A\n\nB\n\n"
}

test "each line has its own brackets" {
  expect printed([:start, :plain('A'), :flagged('_'), :flagged('\n'), :flagged('B'), :plain(' ')])
    == "A[_]\n[B] "
}

test "a doubt that prints nothing leaves empty brackets" {
  expect printed([:unseen, :start, :plain('7'), :unseen, :plain('N'), :end, :unseen]) == "7[]N\n\n"
  expect printed([:start, :plain('7'), :flagged('\n')]) == "7[]\n"
}

test "a missed start or end leaves a gap mark" {
  expect printed([:plain('8'), :end]) == "[~]8\n\n"
  expect printed([:start, :plain('7'), :cut]) == "7[~]\n\n"
  expect printed([:start, :plain('7'), :end, :cut]) == "7\n\n[~]\n\n"
  expect printed([:start, :plain('7'), :start, :plain('A')]) == "7[~]\n\nA"
}

table Step     | stroke: Stroke {
  plain        | :plain('P')
  flagged      | :flagged('F')
  plain_line   | :plain('\n')
  flagged_line | :flagged('\n')
  unseen       | :unseen
  start        | :start
  end          | :end
  cut          | :cut
}

test "every character is printed, and is in brackets just if it's flagged" (steps: List<Step>) {
  text = printed(steps.map(step => step.stroke) + [:cut])
  expect text.count("P") == steps.count(step => step is :plain)
  expect text.count("F") == steps.count(step => step is :flagged)

  var is_inside = false
  for character in text.bytes {
    expect is_inside == (character is 'F' | '~' | ']')
    if character is '[' | ']' { is_inside = not is_inside }
  }

  expect not is_inside
}
