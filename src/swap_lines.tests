// swap_view.tests has what the lines mean, as they're copied from the screen.
fn with_two_lines(text: Str) -> (Text, Int) {
  longer = extended(text, ["x", "y"])
  (longer.text, longer.first_line)
}

test with_two_lines {
  "a\nb\n"        => ("a\nb\nx\ny\n", 3)
  "a\nb"          => ("a\nb\nx\ny\n", 3)
  "a\n\n\n"       => ("a\n\n\nx\ny\n", 4)
  "a\r\nb\r\n"    => ("a\r\nb\r\nx\r\ny\r\n", 3)
  "a\r\nb"        => ("a\r\nb\r\nx\r\ny\r\n", 3)
  "a\r\nb\n"      => ("a\r\nb\nx\r\ny\r\n", 3)
  "a\nb\r\n"      => ("a\nb\r\nx\ny\n", 3)
  "a\r"           => ("a\r\nx\ny\n", 2)
  "\u{feff}a\r\n" => ("\u{feff}a\r\nx\r\ny\r\n", 2)
  ""              => ("x\ny\n", 1)
}

type Piece = letter | space | carriage_return | line_feed

test "added lines are read on lines of their own, from the number that's given" (
  pieces: List<Piece>,
) {
  text = pieces.map(piece => ["a", " ", "\r", "\n"][Int(piece)]).join("")
  longer = extended(text, ["x", "y"])
  expect longer.text.starts_with(text) and longer.first_line == text.lines().size + 1
  expect longer.text.lines()[longer.first_line - 1..] == ["x", "y"]
}
