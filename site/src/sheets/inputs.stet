// All seven sheets, read together.
import ../rules/chips { Chips, Handover, before_the_race }
import ../rules/race { Race }
import ../rules/times { first_to_go }
import ./parse {
  parse_backups, parse_clocks, parse_course, parse_reads, parse_runners, parse_swaps, parse_waves,
}
import ./sheet { Header, Parsed, Problem, Sheet, Sheets }

// How one sheet fared. `rows` counts those that could be read.
pub data Report {
  key sheet: Sheet,
  rows: Int,
  problems: List<Problem>,
  headers: List<Header>,
  is_optional: Bool,
}

fn Report.of<T>(sheet: Sheet, parsed: Parsed<T>, rows: Int, is_optional: Bool = false) -> Report {
  Report { sheet, rows, problems: parsed.problems, headers: parsed.headers, is_optional }
}

pub fn Report.is_missing(self) -> Bool { @rows == 0 and @problems.is_empty() and not @is_optional }

pub fn Report.stops_results(self) -> Bool {
  if @problems.is_empty() { @is_missing() } else { @sheet.is_vital }
}

pub fn Report.unused_titles(self) -> List<Text> {
  Set.of(@headers.flat_map(it => it.unused)).into_list()
}

// The headers of Runners whose unused titles may have been meant for a gender, an age or a chip,
// with just those among their missing columns. A runner with no wave is refused, if it matters.
pub fn Report.doubtful_headers(self) -> List<Header> {
  if @sheet is not :runners { return [] }
  @headers
    .map(it => Header { ..it, missing: it.missing.filter(column => column != "wave") })
    .filter(it => not it.unused.is_empty() and not it.missing.is_empty())
}

// There's a race to time unless one of the reports stops it.
pub data Inputs { reports: List<Report>, race: Frozen<Race>? }

pub fn read_inputs(sheets: Sheets) -> Inputs {
  course = parse_course(sheets.course)
  waves = parse_waves(sheets.waves)
  first_gun = first_to_go(waves.value.map(it => it.gun))
  runners = parse_runners(sheets.runners, waves.value)
  reads = parse_reads(sheets.reads)
  swaps = parse_swaps(sheets.swaps, runners.value, first_gun)
  clocks = parse_clocks(sheets.clocks, course.value, first_gun)
  backups = parse_backups(sheets.backups, runners.value)
  checks = clocks.value.values().sum(clock => clock.checks.size)
  reports: List<Report> = [
    Report.of(:course, course, course.value?.checkpoints.size else 0),
    Report.of(:waves, waves, waves.value.size),
    Report.of(:runners, runners, runners.value.size),
    // A backup time can supply a finish with no reads at all.
    Report.of(:reads, reads, reads.value.size, is_optional: not backups.value.is_empty()),
    Report.of(:swaps, swaps, swaps.value.size, is_optional: true),
    Report.of(:clocks, clocks, checks, is_optional: true),
    Report.of(:backups, backups, backups.value.size, is_optional: true),
  ]
  if reports.any(it => it.stops_results()) { return Inputs { reports, race: none } }

  issued = runners.value.map(it => Handover { bib: it.bib, chip: it.chip, time: before_the_race })
  race = Race(
    course.value else panic("a course that can't be read stops the results"),
    first_gun,
    runners.value,
    Chips(issued + swaps.value),
    clocks.value,
    reads.value,
    backups.value,
  )

  Inputs { reports, race: Frozen.of(race) }
}
