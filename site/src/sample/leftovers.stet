// The sample's swaps and checks, which stay behind when a race is pasted over its other sheets.
import ../sheets/lines { ended_lines }
import ../sheets/sheet { Sheet, Sheets }
import ./sample { make_sample }

const made_up_swaps = rows_in_sample(:swaps)
const made_up_checks = rows_in_sample(:clocks)

fn rows_in_sample(sheet: Sheet) -> List<Text> {
  sheets = make_sample().sheets
  sheets.text(sheet).lines().filter(it => it != sheet.header).map(it => Text(it))
}

// This goes by how a line is written, since a check of the crew's own may mean just the same.
fn is_made_up(line: Str, sheet: Sheet) -> Bool {
  match sheet {
    :swaps => made_up_swaps.has(line.trim())
    :clocks => made_up_checks.has(line.trim())
    else => false
  }
}

pub fn sheets_with_leftovers(sheets: Sheets) -> List<Sheet> {
  [Sheet.swaps, Sheet.clocks].filter(
    sheet => ended_lines(sheets.text(sheet)).any(it => is_made_up(it, sheet))
  )
}

pub fn without_leftovers(sheet: Sheet, text: Str) -> Text {
  ended_lines(text).filter(it => not is_made_up(it, sheet)).join("")
}
