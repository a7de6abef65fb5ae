// Splits pasted text into rows. Each line stands by itself, so that one bad line spoils no other,
// and files with different separators or headers can follow one another.
import csv
import unicode
import ../rules/times { Millis, parse_time }
import ./lines { has_unended_line, with_line_feeds }
import ./sheet { Header, Problem, Sheet }

// The cells are trimmed, and in the order of the sheet's columns.
pub data Row { line: Int, cells: List<Text> }

pub data BadRow { message: Text }

// Where each of the sheet's columns is in a line, and how many cells a line may have.
data Layout { positions: List<Int?>, width: Int }

// Until there's a header, the columns are in the sheet's own order.
fn usual_layout(columns: [Text]) -> Layout {
  Layout { positions: List.filled_by(columns.size, at => some(at)), width: columns.size }
}

// Calls `use_row` for each row. Returns a problem for each that it or the splitting refuses, and
// the headers, with any that are alike given once.
pub fn for_each_row(
  sheet: Sheet,
  text: Str,
  use_row: fn(Row) fails BadRow,
) -> (List<Problem>, List<Header>) {
  walked = walk(sheet, text, use_row)
  (walked.problems, walked.headers)
}

// The layout is the last header's, and the separator is that of the last header or row.
data Walked {
  problems: List<Problem>,
  headers: List<Header>,
  layout: Layout,
  separator: csv.Separator,
}

fn walk(sheet: Sheet, text: Str, use_row: fn(Row) fails BadRow) -> Walked {
  columns = sheet.columns()
  var layout = usual_layout(columns)
  var problems = List<Problem>(), headers = Set<Header>()
  plain = with_line_feeds(text)
  var last_line: Str = "", last_width = layout.width
  for index, line in plain.lines() {
    if is_comment(line) { continue }
    {
      cells = split_cells(line, layout.width)
      if cells.is_empty() { continue }
      (last_line, last_width) = (line, layout.width)
      if header_layout(cells, columns, sheet.required) is some(found) {
        layout = found
        headers.add(layout.header(cells, columns))
      } else {
        use_row(Row { line: index + 1, cells: layout.arrange(cells) })
      }
    } catch bad {
      problems.push(Problem { line: index + 1, message: bad.message })
    }
  }

  separator = separator_in(last_line, last_width)
  Walked { problems, headers: headers.into_list(), layout, separator }
}

// Returns the text with one more row at its end, whose cells are in the order of the sheet's
// columns.
pub fn with_row(sheet: Sheet, text: Str, cells: [Text]) -> Text {
  claim only_adds_lines(text, result)

  "{text}{if has_unended_line(text) { "\n" } else { "" }}{next_line(sheet, text, cells)}"
}

// All of the old text is still there, and its last line is no longer than it was.
pub spec fn only_adds_lines(before: [u8], after: [u8]) -> Bool {
  before.size <= after.size
    and after[..before.size] == before
    and (before.last() is none | some('\n' | '\r') or after.get(before.size) is some('\n'))
}

// It follows the last header, since a header of its own would change how the crew's next line is
// read.
fn next_line(sheet: Sheet, text: Str, cells: [Text]) -> Text {
  Walked { layout, separator, .. } = walk(sheet, text, _ => {})
  var placed = List.filled(layout.width, Text(""))
  for column, position in layout.positions {
    if position is some(at) { placed[at] = written_cell(cells[column]) }
  }

  placed.join("{Char(separator)}")
}

// Any separator is quoted, since a line's own is guessed from what's outside its quotes.
fn written_cell(cell: Str) -> Text {
  is_plain = not is_comment(cell) and not cell.bytes.any(it => it is ',' | ';' | '\t' | '"')
  if is_plain { cell } else { "\"{cell.replace(`"`, `""`)}\"" }
}

// A comment needs a space after its sign, since a mat or a bib may be called #1.
fn is_comment(line: Str) -> Bool { line.trim() == "#" or line.trim().starts_with("# ") }

// Blank cells at the end of the line are left out.
fn split_cells(line: Str, width: Int) -> List<Text> fails BadRow {
  var cells = if line.has('"') {
    quoted_cells(line, width)
  } else {
    line.split(separator_in(line, width)).list().map(cell => Text(unicode.trim(cell)))
  }

  while cells.last() is some("") { _ = cells.pop() }
  cells
}

// Semicolons are part of a cell if they're too few to fill the row, and there are more commas.
fn separator_in(text: Str, width: Int) -> csv.Separator {
  if text.has('\t') { return '\t' }
  if not text.has(';') { return ',' }
  (semicolons, commas) = (text.bytes.count(it => it == ';'), text.bytes.count(it => it == ','))
  if semicolons < min(width - 1, commas) { ',' } else { ';' }
}

fn quoted_cells(line: Str, width: Int) -> List<Text> fails BadRow {
  var unquoted = ""
  for at, piece in line.split('"').list() {
    if at % 2 == 0 { unquoted.add(piece) }
  }

  separator = separator_in(unquoted, width)
  strict =
    csv.repair(line, separator, csv.Leniency { quotes: :allow_bare, trim_around_quotes: true })
  rows = csv.rows(strict, separator) catch _ { fail BadRow { message: "Its quotes don't match." } }
  rows.flatten().map(cell => Text(unicode.trim(cell)))
}

fn header_layout(cells: [Text], columns: [Text], required: Int) -> Layout? {
  if position_of(columns[0], cells) is none { return none }
  positions = columns.map(column => position_of(column, cells))
  if positions[..required].has(none) { none } else { Layout { positions, width: cells.size } }
}

fn position_of(column: Str, header: [Text]) -> Int? {
  if header.find_where(cell => cell.equals_no_case_ascii(column)) is some(at) { return at }
  header.find_where(cell => cell.equals_no_case_ascii(other_name(column)))
}

table other_name(column: Str) -> Str {
  "mat"    => "reader"
  "chip"   => "tag"
  "gender" => "sex"
  "km"     => "distance"
  "gun"    => "time"
  else     => column
}

fn Layout.header(self, titles: [Text], columns: [Text]) -> Header {
  var header = Header { unused: [], missing: [] }
  for at, title in titles {
    if not title.is_empty() and not @positions.has(at) { header.unused.push(title) }
  }

  for at, column in columns {
    if @positions[at] is none { header.missing.push(column) }
  }

  header
}

fn Layout.arrange(self, cells: [Text]) -> List<Text> fails BadRow {
  if cells.size > @width {
    fail BadRow { message: "It has {cells.size} values, but there are only {@width} columns." }
  }

  @positions.map(position => if position is some(at) and at < cells.size { cells[at] } else { "" })
}

pub fn Row.text(self, at: Int, what: Str) -> Text fails BadRow {
  if @cells[at].is_empty() { fail BadRow { message: "The {what} is missing." } }
  @cells[at]
}

// The code of a mat, a chip or a bib, which is the same in capitals or not.
pub fn Row.code(self, at: Int, what: Str) -> Text fails BadRow { @text(at, what).upper_ascii() }

pub fn Row.time(self, at: Int) -> Millis fails BadRow {
  text = @text(at, "time")
  parse_time(text)
    else fail BadRow { message: "“{text}” isn't a time like 9:05:00 or 13:05:00.25." }
}
