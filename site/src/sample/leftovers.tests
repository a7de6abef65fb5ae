table Line  | text: Str                          | sheet: Sheet? {
  header    | "mat, shown, actual"               | none
  check     | "FINISH, 08:00:00.000, 08:00:00"   | :clocks
  spaced    | "BRIDGE, 08:00:42.000, 08:00:00 "  | :clocks
  retyped   | "FINISH,8:00:00,8:00:00"           | none
  corrected | "FINISH, 08:00:00.000, 08:00:00.5" | none
  comment   | "# FINISH, 08:00:00.000, 08:00:00" | none
  other     | "MÅL;9:00:00;9:00:00 Å"            | none
}

type Ending = feed | both | carriage_return

test "just the sample's lines are found and removed, and the others keep their endings" (
  lines: List<(Line, Ending)>,
  last: Line?,
) {
  sheet = each(Sheet.swaps, Sheet.clocks)
  var text = "", kept = ""
  written = lines.map(((line, ending)) => (line, ["\n", "\r\n", "\r"][Int(ending)]))
  for (line, ending) in written + (if last is some(it) { [(it, "")] } else { [] }) {
    text += "{line.text}{ending}"
    if line.sheet != sheet { kept += "{line.text}{ending}" }
  }

  expect without_leftovers(sheet, text) == kept
  expect sheets_with_leftovers(Sheets {}.with_text(sheet, text))
    == if text == kept { [] } else { [sheet] }
}
