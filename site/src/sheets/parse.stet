// Reads each of the seven sheets.
import unicode
import ../rules/chips { Handover, before_the_race }
import ../rules/clocks { Check, Clock }
import ../rules/course { Checkpoint, Course }
import ../rules/reads { Read, backup_timer }
import ../rules/runners { Age, Gender, Runner, Wave }
import ../rules/times { Millis, day, first_to_go, on_race_day }
import ./rows { BadRow, Row, for_each_row }
import ./sheet { Parsed, Problem }

fn refuse(message: Str) -> never fails BadRow { fail BadRow { message } }

pub fn parse_course(text: Str) -> Parsed<Course?> {
  var checkpoints = List<Checkpoint>()
  var (problems, headers) = for_each_row(:course, text, row => {
    next = Checkpoint { name: row.text(0, "name"), meters: meters_in(row), mat: row.code(2, "mat") }
    if checkpoints.last() is some(last) {
      if next.meters <= last.meters { refuse("It has to be further along than {last.name}.") }
    } else if next.meters != 0 {
      refuse("The first checkpoint is the start, so it has to be at 0 km.")
    }

    checkpoints.push(next)
  })

  if checkpoints.size == 1 {
    problems.push(Problem { line: none, message: "The course needs a finish as well as a start." })
  }

  Parsed { value: Course.of(checkpoints), problems, headers }
}

fn meters_in(row: Row) -> Int fails BadRow {
  text = row.text(1, "distance")
  if text.replace(",", ".").to_float() is some(km) and 0.0 <= km < 1000.0 {
    return (km * 1000.0).round().to_int() else panic("the distance is in range")
  }

  refuse("“{text}” isn't a distance in kilometers, like 42.195.")
}

pub fn parse_waves(text: Str) -> Parsed<List<Wave>> {
  var waves = List<Wave>()
  (problems, headers) = for_each_row(:waves, text, row => {
    (name, gun) = (row.text(0, "wave's name"), row.time(1))
    if wave_named(name, waves) is not none { refuse("There's already a wave {name}.") }
    waves.push(Wave { name, gun })
  })

  first_gun = first_to_go(waves.map(it => it.gun))
  for edit wave in waves { wave.gun = on_race_day(wave.gun, first_gun) }

  Parsed { value: waves, problems, headers }
}

fn wave_named(name: Str, waves: [Wave]) -> read Wave? {
  waves.first_where(wave => unicode.lower(wave.name) == unicode.lower(name))
}

pub fn parse_runners(text: Str, waves: [Wave]) -> Parsed<List<Runner>> {
  claim result.value.all_distinct(it => it.bib) and result.value.all_distinct(it => it.chip)

  var runners = List<Runner>(), bibs = Set<Text>(), bib_of_chip = Map<Text, Text>()
  (problems, headers) = for_each_row(:runners, text, row => {
    invariant every it in runners { bibs.has(it.bib) and bib_of_chip.has(it.chip) }

    runner = runner_in(row, waves)
    if bibs.has(runner.bib) { refuse("There's already a bib {runner.bib}.") }
    if bib_of_chip.get(runner.chip) is some(other) {
      refuse("Chip {runner.chip} already belongs to bib {other}.")
    }

    bibs.add(runner.bib)
    bib_of_chip[runner.chip] = runner.bib
    runners.push(runner)
  })

  Parsed { value: runners, problems, headers }
}

fn runner_in(row: Row, waves: [Wave]) -> Runner fails BadRow {
  bib = row.code(0, "bib")
  Runner {
    bib,
    name: row.text(1, "name"),
    gender: gender_in(row.cells[2]),
    age: age_in(row.cells[3]),
    wave: wave_in(row.cells[4], waves),
    chip: if row.cells[5].is_empty() { bib } else { row.code(5, "chip") },
  }
}

fn gender_in(cell: Str) -> Gender? fails BadRow {
  match cell.lower_ascii() {
    "" => none
    "f" | "w" | "female" | "woman" => Gender.women
    "m" | "male" | "man" => Gender.men
    "x" | "nb" | "nonbinary" | "non-binary" => Gender.nonbinary
    else => refuse("“{cell}” isn't F, M or X.")
  }
}

fn age_in(cell: Str) -> Age? fails BadRow {
  if cell.is_empty() { return none }
  if cell.parse_digits(10) is some(years) and Age.of(years) is some(age) { return age }
  refuse("“{cell}” isn't an age in years.")
}

fn wave_in(cell: Str, waves: [Wave]) -> Wave fails BadRow {
  if not cell.is_empty() {
    return wave_named(cell, waves) else refuse("There's no wave {cell}.")
  }

  if waves.size == 1 { waves[0] } else { refuse("The wave is missing.") }
}

pub fn parse_reads(text: Str) -> Parsed<List<Read>> {
  claim every it in result.value { not it.is_backup }

  var reads = List<Read>()
  (problems, headers) = for_each_row(:reads, text, row => {
    (mat, chip, shown) = (row.code(0, "mat"), row.code(1, "chip"), row.time(2))
    reads.push(Read { line: row.line, mat, chip, shown, time: shown })
  })

  Parsed { value: reads, problems, headers }
}

pub fn parse_swaps(text: Str, runners: [Runner], first_gun: Millis) -> Parsed<List<Handover>> {
  bibs = Set.of(runners.map(it => it.bib))
  var swaps = List<Handover>()
  (problems, headers) = for_each_row(:swaps, text, row => {
    (bib, chip) = (row.code(0, "bib"), row.code(1, "chip"))
    time = if row.cells[2].is_empty() {
      before_the_race
    } else {
      on_race_day(row.time(2), first_gun)
    }

    if not bibs.has(bib) { refuse("There's no bib {bib} among the runners.") }
    if swaps.first_where(it => it.time == time and (it.bib == bib or it.chip == chip)) is some(it) {
      refuse("Bib {it.bib} was given chip {it.chip} at the same time.")
    }

    swaps.push(Handover { bib, chip, time })
  })

  Parsed { value: swaps, problems, headers }
}

// The mats can only be checked once there's a course.
pub fn parse_clocks(text: Str, course: Course?, first_gun: Millis) -> Parsed<Map<Text, Clock>> {
  var clocks = Map<Text, Clock>(), listed = Set<(Text, Millis, Millis)>()
  (problems, headers) = for_each_row(:clocks, text, row => {
    (mat, shown, actual) = (row.code(0, "mat"), row.time(1), row.time(2))
    if mat != backup_timer and course?.has_mat(mat) == false {
      refuse("There's no mat {mat} on the course.")
    }

    // A repeat is known by its line, since a clock that has gained checks may put it on another
    // day.
    line = (mat, on_race_day(shown, first_gun), on_race_day(actual, first_gun))
    if listed.has(line) { return }
    listed.add(line)

    edit clock = clocks.get_or_insert(mat, Clock())
    check = Check { shown: clock.unwrap(shown, first_gun), actual: on_race_day(actual, first_gun) }
    if not clock.add(check) { refuse("This contradicts another check of {mat}'s clock.") }
  })

  Parsed { value: clocks, problems, headers }
}

pub fn parse_backups(text: Str, runners: [Runner]) -> Parsed<List<Read>> {
  claim every it in result.value { it.is_backup and it.mat == backup_timer }

  bibs = Set.of(runners.map(it => it.bib))
  var backups = List<Read>(), listed = Set<(Text, Millis)>()
  (problems, headers) = for_each_row(:backups, text, row => {
    // 24:30:00 repeats 0:30:00, and a strike has to name it whichever comes first.
    (bib, shown) = (row.code(0, "bib"), row.time(1) % day)
    if not bibs.has(bib) { refuse("There's no bib {bib} among the runners.") }
    if listed.has((bib, shown)) { return }
    listed.add((bib, shown))
    backups.push(Read.backup(row.line, bib, shown))
  })

  Parsed { value: backups, problems, headers }
}
