expect ended_lines("").is_empty()
expect ended_lines("\u{feff}a\r\n\r\r\nå\n\nb") == ["\u{feff}a\r\n", "\r", "\r\n", "å\n", "\n", "b"]

type Piece = word | feed | carriage_return

test "a text has the same lines whether or not they keep their endings" (pieces: List<Piece>) {
  text = pieces.map(it => Text(["å ", "\n", "\r"][Int(it)])).join("")
  lines = ended_lines(text)
  expect lines.join("") == text
  expect lines.map(it => it.replace("\r", "").replace("\n", ""))
    == with_line_feeds(text).lines().map(it => Text(it))
  expect has_unended_line(text) == (pieces.last() == some(:word))
}
