import random
import ./times { minute }
import ./tracking { laps, track_of }

// Nobody looks at such a finish by itself before it's official.
fn needs_no_decision(track: Track, course: Course) -> Bool {
  outcome = judge([Frozen.of(track)], course, Map(), Settings {})[0]
  outcome.status is :official(_) or Batch.all.any(it => it.takes(outcome, course))
}

// The course's mats are drawn too, so it may be a loop or have laps.
test "whatever the mats miss, a time that needs no decision is from the real start" (seed: u32) {
  var rng = random.new(seed), checked = 0
  for _ in 0..200 {
    mats = List.filled_by(2 + rng.below(4), _ => Text(["A", "B", "C"][rng.below(3)]))
    course = laps(mats.join(" "))
    var story = "", times: List<Int> = [rng.below(20)]
    for at, mat in mats {
      if at > 0 { times.push(times[at - 1] + 13 + rng.below(30)) }
      if rng.chance(0.7) { story.add(" {mat}{times[at]}") }
    }

    track =
      track_of(story, course, backups: if rng.chance(0.3) { [times[mats.size - 1]] } else { [] })
    if not needs_no_decision(track, course) { continue }
    checked += 1
    expect track.route.started() == times[0] * minute
  }

  expect checked > 0
}
