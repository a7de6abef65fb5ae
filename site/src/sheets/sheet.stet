// The seven sheets of text that the crew pastes.
import json { Json }

// A sheet's first `required` columns have to be in its header, if it has one. A mistake in a sheet
// that `is_vital` would spoil everyone's time, so there are no results until it's mended.
pub table Sheet | title: Str     | header: Str                          | required: Int | is_vital: Bool {
  course        | "Course"       | "checkpoint, km, mat"                | 3             | true
  waves         | "Waves"        | "wave, gun"                          | 2             | true
  runners       | "Runners"      | "bib, name, gender, age, wave, chip" | 2             | false
  reads         | "Reads"        | "mat, chip, time"                    | 3             | false
  swaps         | "Chip swaps"   | "bib, chip, time"                    | 3             | false
  clocks        | "Mat clocks"   | "mat, shown, actual"                 | 3             | true
  backups       | "Backup times" | "bib, time"                          | 2             | false
}

pub fn Sheet.columns(self) -> List<Text> {
  @header.split(',').list().map(name => Text(name.trim()))
}

// Something that's wrong with a line, or with the whole sheet if there's no line.
pub data Problem { line: Int?, message: Text }

// A header line's titles that aren't used, and the sheet's columns that it has no title for.
pub data Header { unused: List<Text>, missing: List<Text> }

// All that could be read from a sheet, and what was wrong with the rest.
pub data Parsed<T> { value: T, problems: List<Problem>, headers: List<Header> }

pub data Sheets {
  course: Text = "",
  waves: Text = "",
  runners: Text = "",
  reads: Text = "",
  swaps: Text = "",
  clocks: Text = "",
  backups: Text = "",
}

pub Sheets is Json

pub fn Sheets.text(self, sheet: Sheet) -> Str {
  match sheet {
    :course => @course
    :waves => @waves
    :runners => @runners
    :reads => @reads
    :swaps => @swaps
    :clocks => @clocks
    :backups => @backups
  }
}

pub fn Sheets.with_text(self, sheet: Sheet, text: Str) -> Sheets {
  claim every it: Sheet {
    result.text(it) == (if it == sheet { text } else { @text(it) })
  }

  match sheet {
    :course => Sheets { ..self, course: text }
    :waves => Sheets { ..self, waves: text }
    :runners => Sheets { ..self, runners: text }
    :reads => Sheets { ..self, reads: text }
    :swaps => Sheets { ..self, swaps: text }
    :clocks => Sheets { ..self, clocks: text }
    :backups => Sheets { ..self, backups: text }
  }
}
