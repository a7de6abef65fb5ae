// Which held finishes can be accepted together, without a look at each.
import ./backups { disagrees }
import ./choose { choose_route }
import ./course { Course, start }
import ./doubts { is_believable, is_earlier_finish, keeps_pace }
import ./facts { Facts }
import ./fates { misfit_at }
import ./race { Policy, Race }
import ./settings { Settings }
import ./standings { Outcome, judge }
import ./starts { is_doubtful_start }
import ./status { Decision }
import ./track { Track }
import ./track_specs { has_right_doubts, is_chosen_or_recovered }
import ./tracking { mats_track, track_race }

pub type Batch = one_split | backups

pub fn Batch.takes(self, outcome: Outcome, course: Course) -> Bool {
  track = outcome.track.value
  outcome.status is :held(_) and match self {
    :one_split =>
      track.doubts[..] is [:missed(at)] and at != start and misfit_at(at, track, course) is none
    :backups => track.doubts[..] is [:backup_finish]
  }
}

// In any race, nothing else is wrong with a finish that the one-split button accepts.
pub proof fn one_split_hides_nothing(
  race: Race,
  policy: Policy,
  decisions: Map<Text, Decision>,
  settings: Settings,
  outcome: Outcome,
) {
  require judge(track_race(race, policy).tracks, race.course, decisions, settings).has(outcome)
  require Batch.one_split.takes(outcome, race.course)
  claim lacks_only_a_split(outcome.track.value, race, policy)
  claim outcome.track.source() is :mat and is_undisputed(outcome.track.value, race.course, policy)

  follows_from_doubts(outcome, race, policy)
}

proof fn follows_from_doubts(outcome: Outcome, race: Race, policy: Policy) {
  spec course = race.course

  require has_right_doubts(outcome.track.value, race, policy)
  require is_chosen_or_recovered(outcome.track.value, course, policy.limits)
  require Batch.one_split.takes(outcome, course)
    and outcome.track.route.time_at(course.finish()) is not none

  claim lacks_only_a_split(outcome.track.value, race, policy)

  if outcome.track.doubts[0] is :missed(missed) {
    prove every at in 0..course.checkpoints.size {
      (outcome.track.route.time_at(at) is none) == (at == missed)
    }
  }
}

// One checkpoint has no time, and it's neither the start nor the finish. Its mat really did miss
// them. Every pace is possible, the finish mat didn't see them earlier, their start isn't doubtful,
// and their finish wasn't recovered.
spec fn lacks_only_a_split(track: Track, race: Race, policy: Policy) -> Bool {
  facts = track.facts(race, policy)
  Facts { course, limits, route, .. } = facts
  (any missed in 1..course.finish() {
    every at in 0..course.checkpoints.size { (route.time_at(at) is none) == (at == missed) }
  })
    and (every at in 0..course.checkpoints.size {
      route.time_at(at) is not none or has_no_spare(course.checkpoints[at].mat, track, course)
    })
    and keeps_pace(course, route, limits)
    and (every it in track.passages { not is_earlier_finish(it, facts) })
    and (every it in route.crossings { not is_doubtful_start(it, facts) })
    and route == choose_route(course, track.runner.wave.gun, track.passages, limits)
}

// Each passage over this mat from their start to their finish was either used or struck out.
spec fn has_no_spare(mat: Str, track: Track, course: Course) -> Bool {
  began = track.route.time_at(start) else return false
  finished = track.route.time_at(course.finish()) else return false
  every passage in track.passages {
    passage.mat != mat
      or passage.first < began
      or passage.first > finished
      or any it in track.route.crossings { it.passage == passage }
  }
}

// In any race, nothing else is wrong with a finish that the button for backups accepts. They were
// read at every other checkpoint, at a possible pace, and no passage was given up.
pub proof fn backups_hide_nothing(
  race: Race,
  policy: Policy,
  decisions: Map<Text, Decision>,
  settings: Settings,
  outcome: Outcome,
) {
  spec track = outcome.track.value
  spec course = race.course
  spec facts = track.facts(race, policy)

  require judge(track_race(race, policy).tracks, course, decisions, settings).has(outcome)
  require Batch.backups.takes(outcome, course)

  claim track.source() is :backup and is_undisputed(track, course, policy)
  claim is_believable(course, track.route, policy.limits)
  claim every it in mats_track(track.runner, race, policy).route.crossings {
    track.route.crossings.has(it)
  }

  claim every it in track.passages { not is_earlier_finish(it, facts) }
  claim every it in track.route.crossings { not is_doubtful_start(it, facts) }

  prove track_race(race, policy).tracks.has(outcome.track)
}

spec fn is_undisputed(track: Track, course: Course, policy: Policy) -> Bool {
  every it in track.backups {
    not disagrees(it.time, course, track.route, policy.tolerance_seconds)
  }
}
