// From the pasted text to the exported file, which takes in both ends that the proofs leave out.
// The expected rows come from what each runner really did, by none of the page's own code.
import random
import ./listing { list_everyone }
import ./rules/batches { Batch }
import ./rules/race { Policy }
import ./rules/rounding { Rounding }
import ./rules/settings { AgeBands, Basis }
import ./rules/standings { judge, standings_of }
import ./rules/status { Decision, Evidence }
import ./rules/tracking { track_race }
import ./sheets/inputs { read_inputs }
import ./sheets/sheet { Sheets }

const mats: List<Text> = ["S", "B", "T", "B", "F"]

// The finish mat misses someone who's `backed_up`, and the crew accepts their backup time.
table Story  | status: Str {
  ordinary   | "Official"
  warms_up   | "Official"
  swaps_chip | "Official"
  new_chip   | "Official"
  no_turn    | "Held"
  shortcut   | "Held"
  no_start   | "Held"
  no_finish  | "No finish"
  backed_up  | "Official"
  confirmed  | "Official"
  disputed   | "Held"
}

// `delay` runs from their gun to their start, and `span` from there to their finish.
data Entrant { bib: Int, story: Story, is_woman: Bool, age: Int, wave: Int, delay: Int, span: Int }

// The times are so close that each rounding makes its own ties.
fn field_for(seed: u32) -> List<Entrant> {
  var rng = random.new(seed)
  List.filled_by(16, bib => {
    story = Story.all[rng.below(Story.all.size)]
    Entrant {
      bib,
      story,
      is_woman: rng.below(2) == 0,
      age: [9, 19, 20, 24, 25, 29, 30][rng.below(7)],
      wave: rng.below(2),
      delay: rng.below(4) * 500,
      span: (if story == :shortcut { 1_200_000 } else { 3_599_000 })
        + rng.below(3) * 500
        + rng.below(2),
    }
  })
}

fn written(time: Int) -> Text {
  of_day = time.floor_mod(86_400_000)
  (minutes, seconds) = ((of_day / 60_000 % 60).zero_pad(2), (of_day / 1000 % 60).zero_pad(2))
  "{of_day / 3_600_000}:{minutes}:{seconds}.{(of_day % 1000).zero_pad(3)}"
}

// The finish mat's clock is fast by `error`, and the start mat's and the backup timer's are slow by
// as much.
fn sheets_for(field: [Entrant], gun: Int, error: Int, seed: u32) -> Sheets {
  var sheets = Sheets {
    course: "Start,0,S\nOut,2,B\nTurn,5,T\nBack,8,B\nFinish,10,F",
    waves: "W0,{written(gun)}\nW1,{written(gun + 600_000)}",
    clocks: "F,{written(gun + error)},{written(gun)}\nS,{written(gun - error)},{written(gun)}",
  }

  sheets.clocks += "\nBackup,{written(gun - error)},{written(gun)}"

  var lines = List<Text>()
  for it in field {
    began = gun + it.wave * 600_000 + it.delay
    gender = if it.is_woman { "F" } else { "M" }
    sheets.runners += "{it.bib},\"Runner, {it.bib}\",{gender},{it.age},W{it.wave},c{it.bib}\n"
    if it.story == :swaps_chip {
      sheets.swaps += "{it.bib},n{it.bib},{written(began + it.span / 3)}\n"
    }

    if it.story == :new_chip { sheets.swaps += "{it.bib},n{it.bib}\n" }
    for offset in backup_offsets(it.story) {
      sheets.backups += "{it.bib},{written(began + it.span + offset - error)}\n"
    }

    for (at, time) in reads_for(it, began) {
      is_new = it.story == :new_chip or (it.story == :swaps_chip and at >= 2)
      shown = time + [-error, 0, 0, 0, error][at]
      lines.push("{mats[at]},{if is_new { "N" } else { "C" }}{it.bib},{written(shown)}")
    }
  }

  var rng = random.new(seed)
  rng.shuffle(edit lines)
  Sheets { ..sheets, reads: lines.join("\n") }
}

// How far each of their backup times is from their true finish.
fn backup_offsets(story: Story) -> List<Int> {
  match story {
    :backed_up => [5000, 0, 0]
    :confirmed => [-5000, 5000]
    :disputed => [0, -5001]
    else => []
  }
}

// Each read's checkpoint and true time. A burst ends as they start, and begins as they reach a mat.
fn reads_for(it: Entrant, began: Int) -> List<(Int, Int)> {
  var reads = List<(Int, Int)>()
  for at, km in [0, 2, 5, 8, 10] {
    if (it.story, at) is (:no_start, 0)
        | (:no_turn, 2)
        | (:shortcut, 2)
        | (:no_finish | :backed_up, 4) {
      continue
    }

    time = began + it.span * km / 10
    reads.extend([(at, time), (at, if at == 0 { time - 3000 } else { time + 3000 })])
  }

  if it.story == :warms_up {
    reads.extend([(0, began - 900_000), (4, began - 600_000), (4, began + it.span + 120_000)])
  }

  reads
}

fn Entrant.time(self, settings: Settings) -> Int {
  exact = if settings.basis == :gun { @delay + @span } else { @span }
  match settings.rounding {
    :up_to_second => exact.ceil_div(1000) * 1000
    :nearest_second => exact - exact % 1000 + (if exact % 1000 < 500 { 0 } else { 1000 })
    :down_to_second => exact - exact % 1000
    :up_to_tenth => exact.ceil_div(100) * 100
  }
}

fn Entrant.band(self, settings: Settings) -> Int {
  if @age < 20 { 0 } else if settings.age_bands == :five_years { @age / 5 } else { @age / 10 }
}

// The overall place, the time, the gender place and the age group place.
fn expected_cells(me: Entrant, field: [Entrant], settings: Settings) -> List<Text> {
  if me.story.status != "Official" { return ["", "", "", ""] }
  faster =
    field.filter(it => it.story.status == "Official" and it.time(settings) < me.time(settings))
  rivals = faster.filter(it => it.is_woman == me.is_woman)
  [
    "{1 + faster.size}",
    written(me.time(settings)).first_bytes(if settings.rounding == :up_to_tenth { 9 } else { 7 }),
    "{1 + rivals.size}",
    "{1 + rivals.count(it => it.band(settings) == me.band(settings))}",
  ]
}

type Hour = Int where 0 <= it < 24

test "the export has the true places and times, at any hour and however far out the clocks are" (
  seed: u32,
  gun_hour: Hour,
  error_hours: Hour,
  basis: Basis,
  rounding: Rounding,
  age_bands: AgeBands,
) {
  (field, settings) = (field_for(seed), Settings { basis, rounding, age_bands })
  inputs = read_inputs(
    sheets_for(field, gun_hour * 3_600_000 + 3_300_000, error_hours * 3_600_000 + 1234, seed)
  )
  expect inputs.reports.all(it => it.problems.is_empty())
  race = inputs.race else panic("the sheets have no problems")
  tracks = track_race(race.value, Policy { gap: 20_000 }).tracks
  offered =
    judge(tracks, race.course, Map(), settings).filter(it => Batch.backups.takes(it, race.course))
  decisions = Map.of(
    offered,
    it => (it.track.runner.bib, Decision.accepted(Evidence.of(it.track.route, it.track.doubts))),
  )
  outcomes = judge(tracks, race.course, decisions, settings)
  entries = list_everyone(standings_of(outcomes, age_bands), outcomes, age_bands)
  rows = csv.rows(results_csv(entries, outcomes, race.course, settings), ',')

  expect rows.size == 1 + field.size
  for me in field {
    row = rows.first_where(it => it[1] == "{me.bib}") else panic("everyone is exported")
    expect row[2] == "Runner, {me.bib}" and row[9] == me.story.status
    expect [0, 3, 5, 7].map(at => row[at]) == expected_cells(me, field, settings)
    source = if me.story == :backed_up { "Backup" } else { "Mat" }
    expect row.last() == (if me.story.status == "Official" { source } else { "" })
    expect Batch.one_split.takes(outcomes[me.bib], race.course) == (me.story == :no_turn)
  }
}
