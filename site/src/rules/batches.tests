import random
import ../sheets/inputs { read_inputs }
import ../sheets/sheet { Sheets }
import ./stories { laps, track_of }
import ./times { clock_text, hour, minute }

// Nobody looks at such a finish by itself before it's official.
fn needs_no_decision(track: Track, course: Course) -> Bool {
  outcome = judge([Frozen.of(track)], course, Map(), Settings {})[0]
  outcome.status is :official(_) or Batch.all.any(it => it.takes(outcome, course))
}

// The course's mats are drawn too, so it may be a loop or have laps.
test "whatever the mats miss, a time that needs no decision is from the real start" (seed: u32) {
  var rng = random.new(seed), checked = 0
  for _ in 0..200 {
    mats = List.filled_by(2 + rng.below(4), _ => Text(["A", "B", "C"][rng.below(3)]))
    course = laps(mats.join(" "))
    var story = "", times: List<Int> = [rng.below(20)]
    for at, mat in mats {
      if at > 0 { times.push(times[at - 1] + 13 + rng.below(30)) }
      if rng.chance(0.7) { story.add(" {mat}{times[at]}") }
    }

    track =
      track_of(story, course, backups: if rng.chance(0.3) { [times[mats.size - 1]] } else { [] })
    if not needs_no_decision(track, course) { continue }
    checked += 1
    expect track.route.started() == times[0] * minute
  }

  expect checked > 0
}

// The runner is entered in the second wave, and may go at any time from the first gun on.
test "on a loop, whichever wave someone goes with, a time that needs no decision is real" (
  seed: u32,
) {
  var rng = random.new(seed), checked = 0
  for _ in 0..50 {
    mats =
      [Text("L")] + List.filled_by(rng.below(3), _ => Text(["L", "M"][rng.below(2)])) + [Text("L")]
    var sheets = Sheets {
      waves: "A,9:00:00\nB,{clock_text(9 * hour + (1 + rng.below(40)) * minute)}",
      runners: "1,Ann,,,B",
    }

    var time = 9 * hour + rng.below(30) * minute, real = List<Int>()
    for at, mat in mats {
      sheets.course += "At {at},{at * 5},{mat}\n"
      sheets.reads += "{mat},1,{clock_text(time)}\n"
      real.push(time)
      time += (13 + rng.below(30)) * minute
    }

    for _ in 0..rng.below(4) {
      sheets.reads += "{mats[rng.below(mats.size)]},1,{clock_text(time)}\n"
      time += (6 + rng.below(30)) * minute
    }

    race = read_inputs(sheets).race else panic("the sheets have no problems")
    track = track_race(race.value, Policy { gap: 20_000 }).tracks[0]
    if not needs_no_decision(track.value, race.course) { continue }
    checked += 1
    expect track.route.crossings.map(it => it.time()) == real
  }

  expect checked > 0
}
