// A runner who ran the whole course isn't held for nothing, or timed by what they did afterwards.
// These claims don't mention how routes are ranked, so they'd catch a mistake in that order too.
import ./backups { disagreements, disagrees }
import ./best_route { Choice }
import ./choose { choose_route, is_drawn_from }
import ./course { Course, start }
import ./doubts { is_believable, is_earlier_finish }
import ./facts { is_in_reach }
import ./legs { meters_between }
import ./passages { Passage, is_unbroken }
import ./race { Policy, Race }
import ./reads { Read }
import ./route { Crossing, Route }
import ./settings { Settings }
import ./standings { Outcome, judge }
import ./starts { is_doubtful_start }
import ./status { Decision, Evidence }
import ./strikes { is_named }
import ./times { Millis }
import ./track { Track }
import ./track_specs {
  backups_of, has_best_route, has_right_doubts, holds_backups, loses_no_read, reads_of,
}
import ./tracking { mats_track, track_race }

part proofs/fair_play

// If there's any way through a runner's passages that takes in every checkpoint at a possible pace,
// they're given such a way, whatever else the mats heard. Only an earlier finish, a doubtful
// start or a backup time that disagrees can then hold them.
pub proof fn a_believable_route_is_found(
  race: Race,
  policy: Policy,
  track: Frozen<Track>,
  way: Route,
) {
  require track_race(race, policy).tracks.has(track)
  require way.gun == track.runner.wave.gun and is_believable(race.course, way, policy.limits)
  require every it in way.crossings { is_drawn_from(it, race.course, track.passages) }
  claim is_believable(race.course, track.route, policy.limits)
  claim every it in track.doubts {
    it is :earlier_finish(_) | :doubtful_start | :backup_disagrees(_)
  }

  track_is_believable(track.value, way, race, policy)
}

// Once a runner has been read at every checkpoint at a possible pace, no later crossing of the
// finish counts without a review, whichever mats the course shares and wherever they wander.
pub proof fn a_later_finish_is_doubted(
  race: Race,
  policy: Policy,
  track: Frozen<Track>,
  way: Route,
) {
  require track_race(race, policy).tracks.has(track)
  require way.gun == track.runner.wave.gun and is_believable(race.course, way, policy.limits)
  require every it in way.crossings { is_drawn_from(it, race.course, track.passages) }
  require ends_before(way, track.route, race.course)
  claim any it in track.doubts { it is :earlier_finish(_) }

  spec choice = choice_for(track.value, race.course, policy)
  track_is_believable(track.value, way, race, policy)
  believable_is_whole(way, choice)
  leads_to_earlier_finish(way, race.course.finish(), track.value, race, policy)
}

spec fn ends_before(a: Route, b: Route, course: Course) -> Bool {
  a.time_at(course.finish()) is some(first)
    and b.time_at(course.finish()) is some(second)
    and first < second
}

// A start that could have been the runner's finish, the end of a lap or a checkpoint that they
// missed gives an official time only if someone accepted it, whichever wave they went with.
pub proof fn a_doubtful_start_needs_accepting(
  race: Race,
  policy: Policy,
  decisions: Map<Text, Decision>,
  settings: Settings,
  outcome: Outcome,
  began: Crossing,
) {
  spec track = outcome.track.value

  require judge(track_race(race, policy).tracks, race.course, decisions, settings).has(outcome)
  require track.route.crossings.has(began) and began.checkpoint == start
  require could_be_back(began.passage.first - track.runner.wave.gun, race.course, policy)
    or could_be_missed(began, track, race.course, policy)
    or any it in track.passages {
      it.mat == began.passage.mat
        and it.last >= race.first_gun
        and could_be_back(began.passage.first - it.last, race.course, policy)
    }

  require outcome.status is :official(_)

  claim decisions.get(track.runner.bib) == some(:accepted(Evidence.of(track.route, track.doubts)))

  prove track_race(race, policy).tracks.has(outcome.track)
  prove is_doubtful_start(began, track.facts(race, policy))
  prove not track.doubts.is_empty()
}

// The start is on the finish's mat, and this is time enough to have run round to it again.
spec fn could_be_back(span: Millis, course: Course, policy: Policy) -> Bool {
  stops = course.checkpoints
  stops[start].mat == stops[stops.size - 1].mat and any at in 1..stops.size {
    stops[at].mat == stops[start].mat and span >= policy.limits.fastest * stops[at].meters
  }
}

// The start's mat has a checkpoint with no time, and they'd had time to run round to that mat
// again.
spec fn could_be_missed(began: Crossing, track: Track, course: Course, policy: Policy) -> Bool {
  (stops, span) = (course.checkpoints, began.passage.first - track.runner.wave.gun)
  (any at in 1..stops.size {
    stops[at].mat == stops[start].mat and track.route.time_at(at) is none
  })
    and any at in 1..stops.size {
      stops[at].mat == stops[start].mat and span >= policy.limits.fastest * stops[at].meters
    }
}

// Nobody is left with just a start that could be their finish. It becomes their finish, with every
// other checkpoint missed.
pub proof fn a_lone_start_can_be_a_finish(
  race: Race,
  policy: Policy,
  track: Frozen<Track>,
  only: Crossing,
) {
  spec course = race.course
  spec gun = track.runner.wave.gun
  spec finish = course.checkpoints[course.finish()]

  require track_race(race, policy).tracks.has(track)
  require choose_route(course, gun, track.passages, policy.limits).crossings == [only]
  require only.checkpoint == start and only.passage.mat == finish.mat
  require policy.limits.fastest * finish.meters
    <= only.passage.first - gun
    <= policy.limits.slowest * finish.meters

  claim track.route.time_at(course.finish()) == only.passage.first
  claim every at in 0..course.finish() { track.doubts.has(:missed(at)) }
}

// A runner who was read once at each checkpoint, at a possible pace, has no doubts, is timed by
// those reads, and is official unless they're disqualified. The reads may have been pasted in any
// order. The two exceptions are a start that could have been a finish, and a backup time that's
// beyond the tolerance. Such a run is timed the same way, but has that doubt.
pub proof fn a_clean_run_is_official(
  race: Race,
  policy: Policy,
  decisions: Map<Text, Decision>,
  settings: Settings,
  outcome: Outcome,
  run: [Read],
) {
  spec track = outcome.track.value

  require judge(track_race(race, policy).tracks, race.course, decisions, settings).has(outcome)
  require is_permutation(run, reads_of(track.runner, race))
  require is_clean(run, track.runner.wave.gun, race.course, policy)

  spec is_late = could_be_back(run[0].time - track.runner.wave.gun, race.course, policy)
  spec is_disputed = any it in backups_of(track.runner, race) {
    disputes(it, run[run.size - 1].time, policy)
  }

  claim every at, it in run { track.route.time_at(at) == it.time }
  claim every it in track.doubts {
    (is_late and it == :earlier_finish(run[0].time)) or (is_disputed and it is :backup_disagrees(_))
  }

  claim is_late
    or is_disputed
    or outcome.status is :official(_)
    or decisions.get(track.runner.bib) == some(:disqualified)

  prove track_race(race, policy).tracks.has(outcome.track)
  passages_are_the_reads(run, reads_of(track.runner, race), track, race.course, policy)
  track_is_the_run(run, track, race, policy)
  disputes_are_disagreements(
    backups_of(track.runner, race),
    track,
    run[run.size - 1].time,
    race.course,
    policy,
  )
  prove is_disputed or every it in track.backups {
    not disagrees(it.time, race.course, track.route, policy.tolerance_seconds)
  }

  prove is_disputed or every it in track.doubts { it is not :backup_disagrees(_) }
  prove is_late or is_disputed or track.doubts.first() is none
}

// There's one read for each checkpoint in turn, from the gun on, and none is struck out. Two on one
// mat are too far apart to be a burst.
spec fn is_clean(run: [Read], gun: Millis, course: Course, policy: Policy) -> Bool {
  (stops, limits) = (course.checkpoints, policy.limits)
  run.size == stops.size
    and run[0].time >= gun
    and (every at, it in run { it.mat == stops[at].mat and not is_named(it, policy.strikes) })
    and (every at in 1..run.size {
      meters = stops[at].meters - stops[at - 1].meters
      limits.fastest * meters <= run[at].time - run[at - 1].time <= limits.slowest * meters
    })
    and every later in 0..run.size {
      every earlier in 0..later {
        run[earlier].mat != run[later].mat or run[later].time - run[earlier].time > policy.gap
      }
    }
}

// The backup time isn't struck out, and is further than the tolerance from this finish.
spec fn disputes(backup: Read, finished: Millis, policy: Policy) -> Bool {
  not is_named(backup, policy.strikes)
    and max(backup.time - finished, finished - backup.time) > policy.tolerance_seconds * 1000
}

// Whatever the backup timer says, a runner whom the mats give a finish keeps their whole route. If
// none of their backup times is beyond the tolerance, they have just the same doubts too.
pub proof fn a_mats_finish_is_kept(
  race: Race,
  policy: Policy,
  track: Frozen<Track>,
  finished: Millis,
) {
  spec by_mats = mats_track(track.runner, race, policy)
  spec is_disputed = any it in backups_of(track.runner, race) { disputes(it, finished, policy) }

  require track_race(race, policy).tracks.has(track)
  require by_mats.route.time_at(race.course.finish()) == finished

  claim track.route == by_mats.route and track.source() is :mat
  claim is_disputed or track.doubts == by_mats.doubts

  disputes_are_disagreements(
    backups_of(track.runner, race),
    track.value,
    finished,
    race.course,
    policy,
  )
  prove is_disputed
    or disagreements(race.course, track.route, track.backups, policy.tolerance_seconds).first()
      is none
}

// A runner has just what the mats give them if they have no backup times, or all are struck out.
pub proof fn no_backup_changes_nothing(race: Race, policy: Policy, track: Frozen<Track>) {
  spec by_mats = mats_track(track.runner, race, policy)

  require track_race(race, policy).tracks.has(track)
  require every it in backups_of(track.runner, race) { is_named(it, policy.strikes) }

  claim track.route == by_mats.route and track.doubts == by_mats.doubts

  prove track.backups.first() is none
}

// An official time that the mats alone wouldn't give was accepted, and as a backup time.
pub proof fn a_backup_finish_needs_accepting(
  race: Race,
  policy: Policy,
  decisions: Map<Text, Decision>,
  settings: Settings,
  outcome: Outcome,
) {
  spec track = outcome.track.value

  require judge(track_race(race, policy).tracks, race.course, decisions, settings).has(outcome)
  require outcome.status is :official(_)
  require track.route != mats_track(track.runner, race, policy).route

  claim decisions.get(track.runner.bib) == some(:accepted(Evidence.of(track.route, track.doubts)))
  claim track.doubts.has(:backup_finish)

  prove track_race(race, policy).tracks.has(outcome.track)
}

// An official finish that a backup time disagrees with was accepted with that very doubt.
pub proof fn a_disagreement_needs_accepting(
  race: Race,
  policy: Policy,
  decisions: Map<Text, Decision>,
  settings: Settings,
  outcome: Outcome,
  backup: Read,
  finished: Millis,
) {
  spec track = outcome.track.value

  require judge(track_race(race, policy).tracks, race.course, decisions, settings).has(outcome)
  require outcome.status is :official(_) and backups_of(track.runner, race).has(backup)
  require track.route.time_at(race.course.finish()) == finished
    and disputes(backup, finished, policy)

  claim decisions.get(track.runner.bib) == some(:accepted(Evidence.of(track.route, track.doubts)))
  claim track.doubts.has(:backup_disagrees(backup.time))

  prove track_race(race, policy).tracks.has(outcome.track)
  disputes_are_disagreements(backups_of(track.runner, race), track, finished, race.course, policy)
  prove track.doubts.has(:backup_disagrees(backup.time))
  prove not track.doubts.is_empty()
}
