// The sample knows what really happened, so it checks the whole pipeline from text to status.
import ../rules/race { Policy }
import ../rules/settings { Settings }
import ../rules/standings { Outcome, judge }
import ../rules/tracking
import ../sheets/inputs { read_inputs }

fn outcomes_of(sample: Sample) -> List<Outcome> {
  inputs = read_inputs(sample.sheets)
  expect inputs.reports.all(it => it.problems.is_empty())
  race = inputs.race else panic("the sample has no problems")
  tracks = tracking.track_race(race.value, Policy { gap: 20 * second }).tracks
  judge(tracks, race.course, Map(), Settings {})
}

test "each runner in the sample gets the status that their story deserves" {
  sample = make_sample()
  for at, outcome in outcomes_of(sample) {
    expect match sample.field[at].story {
      :ordinary | :swaps_chip | :runs_with_a_friend => outcome.status is :official(_)
      :unread_at(:finish) | :drops_out_after(_) => outcome.status is :no_finish
      :stays_home => outcome.status is :not_seen
      else => outcome.status is :held(_)
    }
  }
}

test "every time behind an official finish is the true one, to the millisecond that drift can lose" {
  sample = make_sample(400)
  for at, outcome in outcomes_of(sample) {
    if outcome.status is not :official(_) { continue }
    for checkpoint, truth in sample.field[at].times {
      found = outcome.track.route.time_at(checkpoint) else panic("an official route is complete")
      expect (found - truth).abs() <= 1
    }
  }
}
