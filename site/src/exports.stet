// The lists as CSV files for a spreadsheet.
import csv
import ./exceptions { Miss, OddPace }
import ./listing { Entry }
import ./rules/course { Course, start }
import ./rules/settings { Settings }
import ./rules/standings { Outcome }
import ./rules/times { Millis, long_span_text }
import ./wording { km_text }

// Only measured splits are written, so that nobody downstream can mistake an estimate for a time.
pub fn results_csv(
  entries: [Entry],
  outcomes: [Outcome],
  course: Course,
  settings: Settings,
) -> Text {
  tracks = Map.of(outcomes, it => (it.track.runner.bib, it.track))
  stops = List.filled_by(course.finish() - 1, at => start + 1 + at)
  header: List<Text> = [
    "Place",
    "Bib",
    "Name",
    settings.basis.label,
    "Gender",
    "Gender place",
    "Age group",
    "Age group place",
    "Wave",
    "Status",
  ]
  rows = entries.map(entry => {
    route = (tracks.get(entry.bib) else panic("every entry has an outcome")).route
    time = span_cell(entry.time, settings.rounding.decimals)
    cells: List<Text> = [
      number_cell(entry.place),
      entry.bib,
      entry.name,
      time,
      entry.gender,
      number_cell(entry.gender_place),
      entry.group,
      number_cell(entry.group_place),
      entry.wave,
      entry.status,
    ]
    cells + stops.map(at => span_cell(route.time_at(at).map(reached => reached - route.started())))
  })

  write(header + stops.map(at => Text(course.name(at))), rows)
}

pub fn misses_csv(misses: [Miss]) -> Text {
  write(
    ["Checkpoint", "Bib", "Name", "Estimated split", "Status"],
    misses.map(it => [it.checkpoint, it.bib, it.name, span_cell(it.estimate), it.status].list()),
  )
}

pub fn paces_csv(paces: [OddPace]) -> Text {
  write(
    ["Leg", "Bib", "Name", "km", "Time", "Pace per km", "Problem", "Status"],
    paces.map(
      it => [
        it.leg,
        it.bib,
        it.name,
        km_text(it.meters),
        span_cell(it.span),
        span_cell(it.pace),
        it.fault,
        it.status,
      ].list()
    ),
  )
}

fn number_cell(number: Int?) -> Text { number.map(it => "{it}") else "" }

// The hours are always written, since a spreadsheet would take 41:07 for 41 hours.
fn span_cell(span: Millis?, decimals: Int = 0) -> Text {
  span.map(it => long_span_text(it, decimals)) else ""
}

// The mark at the front tells Excel that the file is UTF-8.
fn write(header: [Text], rows: [List<Text>]) -> Text {
  var writer = csv.Writer.for_people(',')
  writer.write_row(header)
  for row in rows { writer.write_row(row) }
  "\u{feff}{writer.take_text()}"
}
