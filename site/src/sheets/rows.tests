import random

fn rows_in(text: Str, sheet: Sheet = :reads) -> List<Text> {
  var found = List<Text>()
  (problems, _) = for_each_row(sheet, text, row => found.push("{row.line}: {row.cells.join("|")}"))
  found + problems.map(it => "{it.line else 0}! {it.message}")
}

test "commas, semicolons and tabs all separate, and blank lines and comments are skipped" {
  expect rows_in("a, 1 ,x\r\n\n# note\nb;2;y,5\n,,\nc\t3\tz\t\nd")
    == ["1: a|1|x", "4: b|2|y,5", "6: c|3|z", "7: d||"]
}

test "a header puts the columns after it in any order, among others" {
  expect rows_in("\u{feff}Time,Signal,Tag,Reader\nx,-60,1,a\nmat,chip,time\nb,2,y")
    == ["2: a|1|x", "4: b|2|y"]
  expect rows_in("name,bib,age\nAda,7,36", :runners) == ["2: 7|Ada||36||"]
}

test "a quoted cell can hold a separator" {
  expect rows_in(`7,"Lee, Ann",F`, :runners) == ["1: 7|Lee, Ann|F|||"]
  expect rows_in(`7, "Lee, Ann", F`, :runners) == ["1: 7|Lee, Ann|F|||"]
  expect rows_in(`7,"Lee; Ann",F`, :runners) == ["1: 7|Lee; Ann|F|||"]
  expect rows_in(`7,Ann "Ace" Lee`, :runners) == [`1: 7|Ann "Ace" Lee||||`]
}

test "a bad line spoils no other" {
  expect rows_in("a,1,9:00:00,5\n\"b,2\nc,3,z") == [
    "3: c|3|z",
    "1! It has 4 values, but there are only 3 columns.",
    "2! Its quotes don't match.",
  ]
}

test "no text is a crash" (text: Text, sheet: Sheet) { _ = rows_in(text, sheet) }

table Piece   | text: Str {
  word        | "Ann"
  number_sign | "#"
  comma       | ","
  semicolon   | ";"
  quote       | `"`
  accent      | "é"
}

// A spreadsheet quotes a cell only if it has to.
fn written(cell: Str, separator: Str) -> Text {
  if cell.contains(separator) or cell.has('"') { "\"{cell.replace(`"`, `""`)}\"" } else { cell }
}

// The "tag" column is one that isn't wanted, since there's a "chip".
test "each row that a spreadsheet saves is read as it was, whatever the order of its columns" (
  seed: u32,
  mats: List<(Piece, Piece)>,
) {
  (separator, ending) = (each(",", ";", "\t"), each("\n", "\r\n", "\r"))
  var order = [0, 1, 2, 3], rng = random.new(seed)
  rng.shuffle(edit order)
  var lines: List<Text> = [
    order.map(at => Text(["mat", "chip", "time", "tag"][at])).join(separator),
  ]
  var expected = List<Text>()
  for (first, second) in mats {
    cells: List<Text> = ["{first.text}{second.text}", "7", "9:00:00,5", "other"]
    lines.push(order.map(at => written(cells[at], separator)).join(separator))
    expected.push("{lines.size}: {cells[..3].join("|")}")
  }

  expect rows_in(lines.join(ending)) == expected
}

fn with_ann(text: Str) -> Text { with_row(:backups, text, ["1", "12:31:00"]) }

test "a row is added on a line of its own, and even the blanks before it stay" {
  expect with_ann("") == "1,12:31:00"
  expect with_ann("2,12:32:00 ") == "2,12:32:00 \n1,12:31:00"
  expect with_ann("2,12:32:00\r\n\r\n") == "2,12:32:00\r\n\r\n1,12:31:00"
  expect with_ann("# time;bib") == "# time;bib\n1,12:31:00"
}

test "an added row has the last header's columns, and the last row's separator" {
  expect with_ann("time;bib\n12:32:00;2\n") == "time;bib\n12:32:00;2\n12:31:00;1"
  expect with_ann("time;bib\nplace\tBib\tnote\tTime").ends_with("\n\t1\t\t12:31:00")
}

table AddedPiece | text: Str {
  word           | "Ann"
  comment        | "# 1"
  number_sign    | "#"
  comma          | ","
  semicolon      | ";"
  tab            | "a\tb"
  quote          | `"`
  column_name    | "bib"
}

table OldLine | text: Str {
  header      | "bib, time"
  reversed    | "time;bib"
  wide        | "\u{feff}Place\tTime\tNote\tBib\tBy"
  quoted      | `"note","a;b","bib","time"`
  row         | "2,12:32:00"
  other_row   | "12:32:00,5;2 "
  tabbed      | "\t2\t"
  comment     | "# time, bib"
  open_quote  | `time,"bib`
  blank       | " "
  empty       | ""
}

test "an added row is read back as it was given, and every other line as before" (
  old_lines: List<OldLine>,
  first: AddedPiece,
  second: AddedPiece?,
) {
  text = old_lines.map(it => Text(it.text)).join(each("\n", "\r\n", "\r"))
  cells: List<Text> = ["{first.text}{second?.text else ""}", each("12:31:00", "12:31:00,5")]
  added = with_row(:backups, text, cells)
  lines = with_line_feeds(added).lines().map(it => Text(it))
  expect lines[..lines.size - 1] == with_line_feeds(text).lines().map(it => Text(it))
  expect rows_in(added, :backups).sorted()
    == (rows_in(text, :backups) + ["{lines.size}: {cells.join("|")}"]).sorted()
}
