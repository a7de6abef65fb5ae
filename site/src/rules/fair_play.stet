// A runner who ran the whole course isn't held. Nothing here depends on how routes are ranked, so
// these claims would catch a mistake in that too.
import ./best_route { Choice, merit_of_step }
import ./choose { choose_route, is_drawn_from }
import ./course { Course }
import ./doubts { is_believable, is_earlier_finish, is_true, keeps_pace }
import ./legs { is_leg_of, meters_between }
import ./route { Crossing, Route }
import ./settings { Settings }
import ./standings { Outcome, judge }
import ./status { Decision }
import ./tracking {
  Policy, Race, Track, has_right_doubts, holds_all_of, has_best_route, reads_of, track_race,
}

part proofs/fair_play

// If there's any way through a runner's passages that takes in every checkpoint at a possible pace,
// they're given such a way, whatever else the mats heard. Only an earlier finish can then hold
// them.
pub proof fn a_believable_route_is_found(
  race: Race,
  policy: Policy,
  track: Frozen<Track>,
  way: Route,
) {
  require track_race(race, policy).tracks.has(track)
  require way.gun == track.runner.wave.gun and is_believable(race.course, way, policy.limits)
  require every it in way.crossings { is_drawn_from(it, race.course, track.passages) }
  claim is_believable(race.course, track.route, policy.limits)
  claim every it in track.doubts { it is :earlier_finish(_) }

  track_is_believable(track.value, way, choice_for(track.value, race.course, policy))
}
