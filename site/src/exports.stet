// The lists as CSV files for a spreadsheet.
import csv
import ./exceptions { Miss, OddPace }
import ./listing { Entry }
import ./rules/course { Course, start }
import ./rules/settings { Settings }
import ./rules/standings { Outcome }
import ./rules/times { Millis, long_span_text, spells_span }
import ./wording { km_text }
import ./rules/route { Route }

// Only measured splits are written, so that nobody downstream can mistake an estimate for a time.
pub fn results_csv(
  entries: [Entry],
  outcomes: [Outcome],
  course: Course,
  settings: Settings,
) -> Text {
  write(results_header(course, settings), results_rows(entries, outcomes, course, settings))
}

fn results_header(course: Course, settings: Settings) -> List<Text> {
  titles: List<Text> = [
    "Place",
    "Bib",
    "Name",
    settings.basis.label,
    "Gender",
    "Gender place",
    "Age group",
    "Age group place",
    "Wave",
    "Status",
  ]
  titles + stops_on(course).map(at => Text(course.name(at))) + ["Finish source"]
}

// The checkpoints between the start and the finish.
fn stops_on(course: Course) -> List<Int> {
  List.filled_by(course.finish() - 1, at => start + 1 + at)
}

fn results_rows(
  entries: [Entry],
  outcomes: [Outcome],
  course: Course,
  settings: Settings,
) -> List<List<Text>> {
  claim result.size == entries.size
  claim every at, entry in entries { shows_entry(result[at], entry, settings) }
  claim every at, entry in entries {
    any it in outcomes {
      it.track.runner.bib == entry.bib and shows_splits(result[at], it.track.route, course)
    }
  }

  tracks = Map.of(outcomes, it => (it.track.runner.bib, it.track))
  entries.map(entry => {
    track = tracks.get(entry.bib) else panic("every entry has an outcome")
    results_row(entry, track.route, course, settings)
  })
}

fn results_row(entry: Entry, route: Route, course: Course, settings: Settings) -> List<Text> {
  claim shows_entry(result, entry, settings) and shows_splits(result, route, course)

  cells: List<Text> = [
    number_cell(entry.place),
    entry.bib,
    entry.name,
    span_cell(entry.time, settings.rounding.decimals),
    entry.gender,
    number_cell(entry.gender_place),
    entry.group,
    number_cell(entry.group_place),
    entry.wave,
    entry.status,
  ]
  splits = stops_on(course)
    .map(at => span_cell(route.time_at(at).map(reached => reached - route.started())))
  cells + splits + [Text(entry.source?.label else "")]
}

// The row has the entry's own places, time and source, and blanks for any that it lacks.
spec fn shows_entry(row: [Text], entry: Entry, settings: Settings) -> Bool {
  [place, bib, name, time, gender, gender_place, group, group_place, wave, status, ..] =
    row else return false
  [bib, name, gender, group, wave, status]
      == [entry.bib, entry.name, entry.gender, entry.group, entry.wave, entry.status]
    and row[row.size - 1] == (match entry.source {
      some(:mat) => "Mat"
      some(:backup) => "Backup"
      none => ""
    })
    and shows_number(place, entry.place)
    and shows_number(gender_place, entry.gender_place)
    and shows_number(group_place, entry.group_place)
    and match entry.time {
      some(span) => spells_span(time, span, settings.rounding.decimals)
      none => time.is_empty()
    }
}

spec fn shows_number(cell: Str, number: Int?) -> Bool {
  if number is none { cell.is_empty() } else { parsed_int(cell) == number }
}

// After those ten cells come the measured times since the start, with none for a missed checkpoint.
// Only the source follows them.
spec fn shows_splits(row: [Text], route: Route, course: Course) -> Bool {
  row.size == 10 + (course.checkpoints.size - 2) + 1 and every at in 1..course.finish() {
    match route.time_at(at) {
      some(time) => spells_span(row[9 + at], time - (route.time_at(start) else route.gun), 0)
      none => row[9 + at].is_empty()
    }
  }
}

pub fn misses_csv(misses: [Miss]) -> Text {
  write(
    ["Checkpoint", "Bib", "Name", "Estimated split", "Status"],
    misses.map(it => [it.checkpoint, it.bib, it.name, span_cell(it.estimate), it.status].list()),
  )
}

pub fn paces_csv(paces: [OddPace]) -> Text {
  write(
    ["Leg", "Bib", "Name", "km", "Time", "Pace per km", "Problem", "Status"],
    paces.map(
      it => [
        it.leg,
        it.bib,
        it.name,
        km_text(it.meters),
        span_cell(it.span),
        span_cell(it.pace),
        it.fault,
        it.status,
      ].list()
    ),
  )
}

fn number_cell(number: Int?) -> Text { number.map(it => "{it}") else "" }

// The hours are always written, since a spreadsheet would take 41:07 for 41 hours.
fn span_cell(span: Millis?, decimals: Int = 0) -> Text {
  span.map(it => long_span_text(it, decimals)) else ""
}

// The mark at the front tells Excel that the file is UTF-8.
fn write(header: [Text], rows: [List<Text>]) -> Text {
  var writer = csv.Writer.for_people(',')
  writer.write_row(header)
  for row in rows { writer.write_row(row) }
  "\u{feff}{writer.take_text()}"
}
