// What it means for a track to be right. This is for the claims in tracking.stet, and never runs.
import ./backups { disagreements, disagrees, ends_at_backup, is_backup_finish }
import ./best_route { Choice }
import ./choose { choose_route, is_drawn_from }
import ./clocks { correct_reads, is_corrected }
import ./course { Course, start }
import ./doubts { are_complete, is_believable, is_true }
import ./legs { Limits }
import ./passages { are_bursts, collapse }
import ./race { Policy, Race }
import ./reads { Read }
import ./recover { could_be_finish, ends_at_earliest, is_lone_start, is_moved }
import ./route { Route }
import ./runners { Runner }
import ./starts { are_the_reasons }
import ./strikes { is_named, is_struck }
import ./track { Track }

pub spec fn uses_own_reads(track: Track, race: Race) -> Bool {
  every crossing in track.route.crossings {
    every it in crossing.passage.reads { is_own_read(it, track.runner, race) }
  }
}

pub spec fn is_own_read(it: Read, runner: Runner, race: Race) -> Bool {
  if it.is_backup {
    return it.chip == runner.bib
      and any pasted in race.backups { is_corrected(it, pasted, race.clocks, race.first_gun) }
  }

  race.chips.wearer(it) == runner.bib
    and any pasted in race.reads { is_corrected(it, pasted, race.clocks, race.first_gun) }
}

// The reads of any chip while this runner was wearing it, with their times corrected.
pub spec fn reads_of(runner: Runner, race: Race) -> [Read] {
  correct_reads(race.reads, race.clocks, race.first_gun)
    .filter(it => race.chips.wearer(it) == runner.bib)
}

// The backup times for this runner's bib, corrected.
pub spec fn backups_of(runner: Runner, race: Race) -> [Read] {
  correct_reads(race.backups, race.clocks, race.first_gun).filter(it => it.chip == runner.bib)
}

// Each backup time counts unless it was struck out.
pub spec fn holds_backups(backups: [Read], track: Track, policy: Policy) -> Bool {
  track.backups == backups.filter(it => not is_named(it, policy.strikes))
    and track.struck_backups == backups.filter(it => is_named(it, policy.strikes))
}

// A backup time supplies a finish just when the mats give none, and there's one after the gun.
// Otherwise all that it can do is disagree.
pub spec fn builds_on(by_mats: Track, track: Track, course: Course, policy: Policy) -> Bool {
  is_supplied = by_mats.route.time_at(course.finish()) is none
    and any it in track.backups { it.time > track.runner.wave.gun }
  (track.source() is :backup) == is_supplied
    and if is_supplied {
      ends_at_backup(track.route, course, by_mats.route, track.backups)
        and ((every it in by_mats.route.crossings { track.route.crossings.has(it) })
          or any it in track.doubts { it is :seen_after_finish(_, _) })
    } else {
      track.route == by_mats.route
        and track.doubts
          == by_mats.doubts
            + disagreements(course, track.route, track.backups, policy.tolerance_seconds)
    }
}

// The doubts say so if the route has a backup time, and name each one that disagrees.
pub spec fn has_all_backup_doubts(track: Track, course: Course, policy: Policy) -> Bool {
  (track.doubts.has(:backup_finish)
      or every it in track.route.crossings { not it.passage.reads[0].is_backup })
    and every it in track.backups {
      track.doubts.has(:backup_disagrees(it.time))
        or not disagrees(it.time, course, track.route, policy.tolerance_seconds)
    }
}

// The passages are the bursts of these reads, and one is set aside only if it was struck out.
pub spec fn holds_all_of(reads: [Read], track: Track, policy: Policy) -> Bool {
  bursts = collapse(reads, policy.gap)
  track.passages == bursts.filter(it => not is_struck(it, policy.strikes))
    and track.struck == bursts.filter(it => is_struck(it, policy.strikes))
}

// Each read is in a passage, and the passages that count are bursts of those reads alone.
pub spec fn loses_no_read(reads: [Read], track: Track, policy: Policy) -> Bool {
  (every it in reads {
    (any passage in track.passages { passage.reads.has(it) })
      or any passage in track.struck { passage.reads.has(it) }
  })
    and are_bursts(track.passages, policy.gap)
    and (every passage in track.passages {
      every it in passage.reads { reads.has(it) }
    })
    and every passage in track.struck {
      any it in passage.reads { reads.has(it) and is_named(it, policy.strikes) }
    }
}

// The route begins at the runner's own gun. It has the right mat at each checkpoint, unless that's
// a backup finish, and nothing that was struck out. If it ends in a finish that isn't believable,
// there's a doubt about it.
pub spec fn is_sound(track: Track, course: Course, policy: Policy) -> Bool {
  route = track.route
  is_unquestioned = track.doubts.is_empty() and route.time_at(course.finish()) is not none
  route.gun == track.runner.wave.gun
    and (every it in route.crossings {
      is_drawn_from(it, course, track.passages) or is_backup_finish(it, course, track.backups)
    })
    and (every it in route.crossings { not is_struck(it.passage, policy.strikes) })
    and (not is_unquestioned or is_believable(course, route, policy.limits))
}

// Every doubt is true, and none that a finish's route and passages show is left out. The card has
// the right reasons to doubt the start.
pub spec fn has_right_doubts(track: Track, race: Race, policy: Policy) -> Bool {
  facts = track.facts(race, policy)
  (every it in track.doubts { is_true(it, facts) })
    and are_complete(track.doubts, facts)
    and are_the_reasons(track.start_reasons, facts)
}

// No other route through the passages is better, unless the best had no finish. Only then can a
// backup time have supplied one.
pub spec fn has_best_route(track: Track, course: Course, limits: Limits) -> Bool {
  choice = Choice { course, gun: track.runner.wave.gun, passages: track.passages, limits }
  any best: Route {
    choice.is_best(best)
      and ((track.route == best and track.source() is :mat)
        or best.time_at(course.finish()) is none)
  }
}

// A runner is left with no finish only if none of their spare passages could be one.
pub spec fn loses_no_finish(track: Track, course: Course, limits: Limits) -> Bool {
  track.route.time_at(course.finish()) is not none
    or every it in track.passages { not could_be_finish(it, course, track.route, limits) }
}

// The route is the one that was chosen, unless that had no finish. One that's found has a doubt.
// `builds_on` says more of one that a backup time supplies.
pub spec fn is_chosen_or_recovered(track: Track, course: Course, limits: Limits) -> Bool {
  chosen = choose_route(course, track.runner.wave.gun, track.passages, limits)
  if is_lone_start(chosen, course, limits) {
    return is_moved(track.route, course, chosen) and track.doubts.has(:missed(start))
  }

  if track.source() is :backup { return chosen.time_at(course.finish()) is none }
  track.route == chosen
    or (chosen.time_at(course.finish()) is none
      and ends_at_earliest(track.route, course, chosen, track.passages, limits)
      and any it in track.doubts { it is :seen_after_finish(_, _) })
}

// No backup time has had any part in it.
pub spec fn is_by_mats(track: Track, course: Course) -> Bool {
  track.backups.is_empty()
    and (every it in track.route.crossings { is_drawn_from(it, course, track.passages) })
    and every it in track.doubts { it is not :backup_finish | :backup_disagrees(_) }
}
