import random
import ../rules/race { Policy }
import ../rules/times { clock_text, hour, parse_time }
import ../rules/tracking { track_race }

const small = Sheets {
  course: "Start,0,A\n5K,5,B\nFinish,10,A",
  waves: "All,9:00:00",
  runners: "1,Ada",
  reads: "A,1,9:00:00",
}

fn stoppers(sheets: Sheets) -> List<Sheet> {
  inputs = read_inputs(sheets)
  found = inputs.reports.filter(it => it.stops_results()).map(it => it.sheet)
  expect found.is_empty() == (inputs.race is not none)
  found
}

expect stoppers(small).is_empty()
expect stoppers(Sheets {}) == [:course, :waves, :runners, :reads]

test "a typo in the finish's line doesn't turn the checkpoint before it into the finish" {
  expect stoppers(Sheets { ..small, course: "Start,0,A\n5K,5,B\nFinish,1o,A" }) == [:course]
}

test "a bad clock check stops the results, but a bad read is only left out" {
  expect stoppers(Sheets { ..small, clocks: "A,9:00:00" }) == [:clocks]
  expect stoppers(Sheets { ..small, reads: "{small.reads}\nA,1,noon" }).is_empty()
}

type Mat = a | b
type Time = Int where 0 <= it < 86_400_000

test "the route's rules hold for any reads and clocks, however absurd" (
  gun: Time,
  reads: List<(Mat, Time)>,
  checks: List<(Mat, Time, Time)>,
) {
  sheets = Sheets {
    course: "Start,0,A\nStep,0.001,B\nBack,500,B\nFinish,999,A",
    waves: "All,{clock_text(gun, 3)}",
    runners: small.runners,
    reads: reads.map(((mat, time)) => "{mat.name},1,{clock_text(time, 3)}").join("\n"),
    clocks: checks.first_items(2)
      .map(((mat, shown, actual)) => "{mat.name},{clock_text(shown, 3)},{clock_text(actual, 3)}")
      .join("\n"),
  }

  race = read_inputs(sheets).race else return
  crossings = track_race(race.value, Policy { gap: 20_000 }).tracks[0].route.crossings
  lines = crossings.flat_map(it => it.passage.reads.map(one => one.line))
  expect Set.of(lines).size == lines.size
  for at in 1..crossings.size { expect crossings[at - 1].time() < crossings[at].time() }
}

fn rows_of(sheets: Sheets, sheet: Sheet) -> Int {
  read_inputs(sheets).reports.first_where(it => it.sheet == sheet)?.rows
    else panic("every sheet has a report")
}

test "a checkpoint, a bib or a mat can have a number sign" {
  sheets = Sheets {
    ..small,
    course: "Start,0,A\n#1,5,#2\nFinish,10,A",
    runners: "#7,Ada",
    reads: "#2,#7,9:20:00",
    clocks: "#2,8:01:00,8:00:00",
  }

  expect rows_of(sheets, :course) == 3
  expect rows_of(sheets, each(Sheet.runners, Sheet.reads, Sheet.clocks)) == 1
}

test "a file whose lines end with a carriage return isn't taken for one long header" {
  expect rows_of(Sheets { ..small, runners: "1,Ada\nbib,name,age\r2,Bo,41\r3,Cy,47" }, :runners)
    == 3
}

test "a semicolon in a name doesn't become the separator" {
  race = read_inputs(Sheets { ..small, runners: "1,Lee; Ann,F,30" }).race
  expect race?.runners.map(it => "{it.bib}|{it.name}") == ["1|Lee; Ann"]
}

test "a column with the sheet's own name for it wins over one with another name" {
  race = read_inputs(Sheets { ..small, waves: "wave,time,gun\nAll,8:50:00,9:00:00" }).race
  expect race?.first_gun == parse_time("9:00:00")
}

// The clock times of the first runner's route.
fn route_in(sheets: Sheets) -> List<Text> {
  race = read_inputs(sheets).race else panic("the sheets have no problems")
  track_race(race.value, Policy { gap: 20_000 }).tracks[0].route.crossings
    .map(it => clock_text(it.time()))
}

test "an afternoon wave that's listed first doesn't cut the morning's race short" {
  sheets = Sheets {
    ..small,
    waves: "Kids,16:00:00\nAll,9:00:00",
    runners: "1,Ada,F,30,All",
    reads: "A,1,9:01:00\nB,1,9:35:00\nA,1,10:10:00",
  }

  expect route_in(sheets) == ["09:01:00", "09:35:00", "10:10:00"]
}

type Delay = Int where 0 <= it < 12 * hour

test "a runner is timed in any of a day's waves, at any hour and in any order" (
  opening: Time,
  delays: List<Delay>,
) {
  guns = delays.first_items(4).map(it => opening + it)
  waves = List.filled_by(guns.size, at => "W{at},{clock_text(guns[at], 3)}").join("\n")
  for at, gun in guns {
    times = [gun, gun + hour, gun + 6 * hour]
    reads =
      [0, 1, 2].map(stop => "{["A", "B", "A"][stop]},1,{clock_text(times[stop], 3)}").join("\n")
    expect route_in(Sheets { ..small, waves, runners: "1,Ada,,,W{at}", reads })
      == times.map(it => clock_text(it))
  }
}

fn backups_in(text: Str) -> List<Text> {
  race = read_inputs(Sheets { ..small, runners: "a1,Ada,,,,X7\n2,Bo", backups: text }).race
    else panic("no backup line stops the results")
  race.backups.map(it => "{it.line}: {it.chip} {clock_text(it.shown, 1)}")
}

test "a backup line is left out if it's bad, or names a chip or an unknown bib" {
  expect backups_in("X7,9:40:00\n2,noon\n2\n3,9:40:00\n2,9:40:00,1\nA1,9:40:00.2")
    == ["6: A1 09:40:00.2"]
}

test "a repeated backup line counts once, however it's written" {
  expect backups_in("a1,0:40:00\n2,0:40:00\ntime;bib\n00:40:00,0;A1\n24:40:00;a1\n0:40:01;a1")
    == ["1: A1 00:40:00.0", "2: 2 00:40:00.0", "6: A1 00:40:01.0"]
}

test "the backup timer's clock is checked like a mat's" {
  expect stoppers(Sheets { ..small, clocks: "Backup,8:59:30,9:00:00" }).is_empty()
  expect stoppers(Sheets { ..small, clocks: "Backup,9:00:00,9:00:00\nbackup,9:00:00,9:00:05" })
    == [:clocks]
}

test "the reads may be empty only if there's a backup time" {
  expect stoppers(Sheets { ..small, reads: "", backups: "1,9:40:00" }).is_empty()
  expect stoppers(Sheets { ..small, reads: "", backups: each("", "2,9:40:00") }) == [:reads]
}

// Each sheet's titles, with a cell that suits each. Some are a second name for the same column.
table titled_cells(sheet: Sheet) -> Str {
  :course  => "checkpoint=Start km=0 mat=A distance=0 reader=A"
  :waves   => "wave=All gun=9:00:00 time=9:00:00"
  :runners => "bib=1 name=Ada gender=F age=30 wave=All chip=C1 sex=F tag=C1"
  :reads   => "mat=A chip=1 time=9:00:00 reader=A tag=1"
  :swaps   => "bib=1 chip=C2 time=9:10:00 tag=C2"
  :clocks  => "mat=A shown=9:00:00 actual=9:00:05 reader=A"
  :backups => "bib=1 time=9:40:00"
}

fn read_with(sheet: Sheet, titles: [Text], cells: [Text]) -> Inputs {
  rest = if sheet == :course { "\n{sheet.header}\nFinish,10,A" } else { "" }
  read_inputs(small.with_text(sheet, "{titles.join(",")}\n{cells.join(",")}{rest}"))
}

// This knows nothing of how titles are matched. A column is used if spoiling its cell matters.
test "every column of any sheet either counts, or has its title named as unused" (
  sheet: Sheet,
  seed: u32,
) {
  var rng = random.new(seed), columns = List<(Text, Text)>()
  for at, pair in "{titled_cells(sheet)} Club=x M/F=F Chip_ID=C3".words().list() {
    (title, some(cell)) = pair.cut('=') else panic("each title has a cell")
    for _ in 0..(if at < sheet.required { 1 + rng.below(2) } else { rng.below(3) }) {
      columns.push((if rng.chance(0.5) { title.upper_ascii() } else { title }, cell))
    }
  }

  rng.shuffle(edit columns)
  (titles, cells) = (columns.map(it => it.0), columns.map(it => it.1))
  inputs = read_with(sheet, titles, cells)
  expect inputs.race is not none and inputs.reports.all(it => it.problems.is_empty())

  var ignored = List<Text>()
  for at, title in titles {
    var spoiled = copy cells
    spoiled[at] = "?"
    if read_with(sheet, titles, spoiled) == inputs { ignored.push(title) }
  }

  expect inputs.reports[Int(sheet)].headers.flat_map(it => it.unused) == ignored
}

fn runners_report(text: Str) -> Report {
  read_inputs(Sheets { ..small, runners: text }).reports[Int(Sheet.runners)]
}

test "each header is judged by its own titles, and a repeated or blank one adds nothing" {
  whole = "bib,name,,sex,age,tag,Club"
  expect runners_report("bib,name\n1,Ada\n{whole}\n2,Bo").doubtful_headers().is_empty()
  report = runners_report("bib,name,Club,ID\n1,Ada\n{whole}\n2,Bo\nbib;name;Club;ID\n3;Cy")
  expect report.unused_titles() == ["Club", "ID"] and report.rows == 3
  expect report.doubtful_headers()
    == [Header { unused: ["Club", "ID"], missing: ["gender", "age", "chip"] }]
}
