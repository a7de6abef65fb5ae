// Where a line of pasted text ends.

// Windows ends a line with the first of these, and a spreadsheet on a Mac may use the second.
const other_endings: List<Text> = ["\r\n", "\r"]

pub fn with_line_feeds(text: Str) -> Text {
  var plain = Text(text)
  for ending in other_endings { plain = plain.replace(ending, "\n") }

  plain
}

// Each line keeps its own ending, so joining them gives the text back.
pub fn ended_lines(text: Str) -> List<Text> {
  var lines = List<Text>(), from = 0
  plain = with_line_feeds(text)
  for line in plain.split('\n') {
    if from == text.size { break }
    end = from + line.size
    next = if end == text.size { end } else { end + ending_of(text[end..]).size }
    lines.push(text[from..next])
    from = next
  }

  lines
}

// `rest` begins where a line ends.
fn ending_of(rest: Str) -> Text {
  other_endings.first_where(it => rest.starts_with(it)) else "\n"
}

pub fn has_unended_line(text: Str) -> Bool {
  not (text.is_empty() or text.ends_with("\n") or other_endings.any(it => text.ends_with(it)))
}
