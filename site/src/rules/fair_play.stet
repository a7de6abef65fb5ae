// A runner who ran the whole course isn't held for nothing, or timed by what they did afterwards.
// These claims don't mention how routes are ranked, so they'd catch a mistake in that order too.
import ./best_route { Choice }
import ./choose { choose_route, is_drawn_from }
import ./course { Course, start }
import ./doubts { is_believable, is_doubtful_start, is_earlier_finish }
import ./legs { meters_between }
import ./passages { Passage, is_unbroken }
import ./reads { Read }
import ./route { Crossing, Route }
import ./settings { Settings }
import ./standings { Outcome, judge }
import ./status { Decision, Evidence }
import ./strikes { is_named }
import ./times { Millis }
import ./tracking {
  Policy, Race, Track, has_best_route, has_right_doubts, loses_no_read, reads_of, track_race,
}

part proofs/fair_play

// If there's any way through a runner's passages that takes in every checkpoint at a possible pace,
// they're given such a way, whatever else the mats heard. Only an earlier finish can then hold
// them.
pub proof fn a_believable_route_is_found(
  race: Race,
  policy: Policy,
  track: Frozen<Track>,
  way: Route,
) {
  require track_race(race, policy).tracks.has(track)
  require way.gun == track.runner.wave.gun and is_believable(race.course, way, policy.limits)
  require every it in way.crossings { is_drawn_from(it, race.course, track.passages) }
  claim is_believable(race.course, track.route, policy.limits)
  claim every it in track.doubts { it is :earlier_finish(_) }

  track_is_believable(track.value, way, choice_for(track.value, race.course, policy))
}

// Once a runner has been read at every checkpoint at a possible pace, no later crossing of the
// finish counts without a review, whichever mats the course shares and wherever they wander.
pub proof fn a_later_finish_is_doubted(
  race: Race,
  policy: Policy,
  track: Frozen<Track>,
  way: Route,
) {
  require track_race(race, policy).tracks.has(track)
  require way.gun == track.runner.wave.gun and is_believable(race.course, way, policy.limits)
  require every it in way.crossings { is_drawn_from(it, race.course, track.passages) }
  require ends_before(way, track.route, race.course)
  claim any it in track.doubts { it is :earlier_finish(_) }

  spec choice = choice_for(track.value, race.course, policy)
  track_is_believable(track.value, way, choice)
  believable_is_whole(way, choice)
  leads_to_earlier_finish(way, track.route, race.course.finish(), choice)
}

spec fn ends_before(a: Route, b: Route, course: Course) -> Bool {
  a.time_at(course.finish()) is some(first)
    and b.time_at(course.finish()) is some(second)
    and first < second
}

// A start that could have been the runner's finish, or the end of a lap, gives an official time
// only if someone accepted it.
pub proof fn a_doubtful_start_needs_accepting(
  race: Race,
  policy: Policy,
  decisions: Map<Text, Decision>,
  settings: Settings,
  outcome: Outcome,
  began: Crossing,
) {
  spec track = outcome.track.value

  require judge(track_race(race, policy).tracks, race.course, decisions, settings).has(outcome)
  require track.route.crossings.has(began) and began.checkpoint == start
  require could_be_back(began.passage.first - track.runner.wave.gun, race.course, policy)
  require outcome.status is :official(_)

  claim decisions.get(track.runner.bib) == some(:accepted(Evidence.of(track.route, track.doubts)))

  prove track_race(race, policy).tracks.has(outcome.track)
  prove is_doubtful_start(began, race.course, track.route, policy.limits)
  prove not track.doubts.is_empty()
}

// The start is on the finish's mat, and this is time enough to have run round to it again.
spec fn could_be_back(span: Millis, course: Course, policy: Policy) -> Bool {
  stops = course.checkpoints
  stops[start].mat == stops[stops.size - 1].mat and any at in 1..stops.size {
    stops[at].mat == stops[start].mat and span >= policy.limits.fastest * stops[at].meters
  }
}

// Nobody is left with just a start that could be their finish. It becomes their finish, with every
// other checkpoint missed.
pub proof fn a_lone_start_can_be_a_finish(
  race: Race,
  policy: Policy,
  track: Frozen<Track>,
  only: Crossing,
) {
  spec course = race.course
  spec gun = track.runner.wave.gun
  spec finish = course.checkpoints[course.finish()]

  require track_race(race, policy).tracks.has(track)
  require choose_route(course, gun, track.passages, policy.limits).crossings == [only]
  require only.checkpoint == start and only.passage.mat == finish.mat
  require policy.limits.fastest * finish.meters
    <= only.passage.first - gun
    <= policy.limits.slowest * finish.meters

  claim track.route.time_at(course.finish()) == only.passage.first
  claim every at in 0..course.finish() { track.doubts.has(:missed(at)) }
}

// A runner who was read once at each checkpoint, at a possible pace, has no doubts, is timed by
// those reads, and is official unless they're disqualified. The reads may have been pasted in any
// order. The one exception is a start that could have been a finish, which is timed the same way
// but has that doubt.
pub proof fn a_clean_run_is_official(
  race: Race,
  policy: Policy,
  decisions: Map<Text, Decision>,
  settings: Settings,
  outcome: Outcome,
  run: [Read],
) {
  spec track = outcome.track.value

  require judge(track_race(race, policy).tracks, race.course, decisions, settings).has(outcome)
  require is_permutation(run, reads_of(track.runner, race))
  require is_clean(run, track.runner.wave.gun, race.course, policy)

  spec is_late = could_be_back(run[0].time - track.runner.wave.gun, race.course, policy)
  claim every at, it in run { track.route.time_at(at) == it.time }
  claim every it in track.doubts { is_late and it == :earlier_finish(run[0].time) }
  claim is_late
    or outcome.status is :official(_)
    or decisions.get(track.runner.bib) == some(:disqualified)

  prove track_race(race, policy).tracks.has(outcome.track)
  passages_are_the_reads(run, reads_of(track.runner, race), track, race.course, policy)
  track_is_the_run(run, track, race.course, policy)
}

// There's one read for each checkpoint in turn, from the gun on, and none is struck out. Two on one
// mat are too far apart to be a burst.
spec fn is_clean(run: [Read], gun: Millis, course: Course, policy: Policy) -> Bool {
  (stops, limits) = (course.checkpoints, policy.limits)
  run.size == stops.size
    and run[0].time >= gun
    and (every at, it in run { it.mat == stops[at].mat and not is_named(it, policy.strikes) })
    and (every at in 1..run.size {
      meters = stops[at].meters - stops[at - 1].meters
      limits.fastest * meters <= run[at].time - run[at - 1].time <= limits.slowest * meters
    })
    and every later in 0..run.size {
      every earlier in 0..later {
        run[earlier].mat != run[later].mat or run[later].time - run[earlier].time > policy.gap
      }
    }
}
