import ./chips { Chips, Handover, before_the_race }
import ./race { Policy, Race }
import ./reads { Read }
import ./runners { Gender, runner }
import ./stories { out_and_back }
import ./times { minute }
import ./tracking { track_race }

// Each runner starts at the gun, and finishes this many milliseconds after 100 minutes.
fn race_of(field: [(Runner, Millis)]) -> Race {
  var reads = List<Read>()
  for (entrant, extra) in field {
    for at, checkpoint in out_and_back().checkpoints {
      time = at * 25 * minute + (if at == 4 { extra } else { 0 })
      reads.push(Read {
        line: reads.size + 1,
        mat: checkpoint.mat,
        chip: entrant.chip,
        shown: time,
        time,
      })
    }
  }

  runners = field.map(it => it.0)
  chips = Chips(runners.map(it => Handover { bib: it.bib, chip: it.chip, time: before_the_race }))
  Race(out_and_back(), 0, runners, chips, Map(), reads, [])
}

fn places(settings: Settings) -> List<Text> {
  race = race_of([
    (runner("1", Gender.men, 44), 5000),
    (runner("2", Gender.women, 31), 1100),
    (runner("3", Gender.men, 47), 1900),
    (runner("4", Gender.men, 30), 0),
    (runner("slow", Gender.men, 30), 60 * minute),
  ])
  tracks = track_race(race, Policy { gap: 20_000 }).tracks
  standings_of(judge(tracks, race.course, Map(), settings), settings.age_bands)
    .map(it => "#{it.finisher.runner.bib} {it.overall}/{it.in_gender}/{it.in_group}")
}

test "the rounding decides who ties, and a held finish takes no place" {
  expect places(Settings {}) == ["#4 1/1/1", "#2 2/1/1", "#3 2/2/1", "#1 4/3/2"]
  expect places(Settings { rounding: :nearest_second, age_bands: :five_years })
    == ["#4 1/1/1", "#2 2/1/1", "#3 3/2/1", "#1 4/3/1"]
}
