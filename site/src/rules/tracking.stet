// Steps 1 to 6 together, from a race's raw reads to each runner's route and the doubts about it.
import ./backups { disagreements, disagrees, ends_at_backup, is_backup_finish, supply_finish }
import ./best_route { Choice }
import ./chips { Chips }
import ./choose { choose_route, is_drawn_from }
import ./clocks { Clock, correct_reads, is_corrected }
import ./course { Course, start }
import ./doubts { Doubt, are_complete, doubts_about, is_believable, is_true }
import ./legs { Limits }
import ./passages { Passage, are_bursts, collapse }
import ./reads { Read }
import ./recover {
  could_be_finish, ends_at_earliest, is_lone_start, is_moved, recover_finish, start_as_finish,
}
import ./route { Route }
import ./runners { Runner }
import ./settings { ToleranceSeconds, usual_tolerance }
import ./strikes { Strike, is_named, is_struck }
import ./times { Millis }

pub type Race {
  pub readonly course: Course,
  // The gun of the first wave to go, which says where the race's day begins.
  pub readonly first_gun: Millis,
  pub readonly runners: List<Runner>,
  pub readonly chips: Chips,
  pub readonly clocks: Map<Text, Clock>,
  pub readonly reads: List<Read>,
  pub readonly backups: List<Read>,
}
  // Reads and decisions go by bib, so two runners with one bib would share them.
  claim @runners.all_distinct(it => it.bib)
  claim are_apart(@reads, @backups)

spec fn are_apart(reads: [Read], backups: [Read]) -> Bool {
  (every it in reads { not it.is_backup }) and every it in backups { it.is_backup }
}

pub fn Race.new(
  take course: Course,
  first_gun: Millis,
  take runners: List<Runner>,
  take chips: Chips,
  take clocks: Map<Text, Clock>,
  take reads: List<Read>,
  take backups: List<Read>,
) -> Race {
  proved require runners.all_distinct(it => it.bib) and are_apart(reads, backups)

  Race { course, first_gun, runners, chips, clocks, reads, backups }
}

// All that the crew has said about how to treat the reads.
pub data Policy {
  gap: Millis,
  limits: Limits = Limits {},
  strikes: List<Strike> = [],
  tolerance_seconds: ToleranceSeconds = usual_tolerance,
} where gap >= 0

// `passages` are those that the route was chosen from, which leaves out the `struck` ones.
// `backups` are the runner's backup times, by the race clock, apart from the `struck_backups`.
// `first_gun` is the race's, since they may have gone with a wave before their own.
pub data Track {
  runner: Runner,
  first_gun: Millis,
  passages: List<Passage>,
  struck: List<Passage>,
  backups: List<Read>,
  struck_backups: List<Read>,
  route: Route,
  doubts: List<Doubt>,
}

pub fn Track.all_passages(self) -> List<Passage> { @passages + @struck }

pub table Source | label: Str {
  mat            | "Mat"
  backup         | "Backup"
}

// Where the finish came from, if there is one.
pub fn Track.source(self) -> Source {
  if @doubts.has(:backup_finish) { :backup } else { :mat }
}

// A track is shared by every list that mentions its runner, so it's frozen and not copied.
pub data Tracking { tracks: List<Frozen<Track>>, unclaimed: List<Read> }

pub fn track_race(race: Race, policy: Policy) -> Tracking {
  claim result.tracks.map(track => track.runner) == race.runners
  claim every track in result.tracks { track.first_gun == race.first_gun }
  claim every track in result.tracks { is_sound(track.value, race.course, policy) }
  claim every track in result.tracks { has_right_doubts(track.value, race.course, policy.limits) }
  claim every track in result.tracks { has_best_route(track.value, race.course, policy.limits) }
  claim every track in result.tracks { loses_no_finish(track.value, race.course, policy.limits) }
  claim every track in result.tracks {
    is_chosen_or_recovered(track.value, race.course, policy.limits)
  }

  claim every track in result.tracks {
    builds_on(mats_track(track.runner, race, policy), track.value, race.course, policy)
  }

  claim every track in result.tracks { has_right_backup_doubts(track.value, race.course, policy) }
  claim every track in result.tracks {
    holds_backups(backups_of(track.runner, race), track.value, policy)
  }

  // Runners are only ever timed by reads that were pasted, of a chip that they were wearing, or by
  // backup times that were pasted for their bib.
  claim every track in result.tracks { uses_own_reads(track.value, race) }

  // No read of a chip that they were wearing is lost on the way to their passages.
  claim every track in result.tracks {
    holds_all_of(reads_of(track.runner, race), track.value, policy)
  }

  claim every track in result.tracks {
    loses_no_read(reads_of(track.runner, race), track.value, policy)
  }

  dealt = race.chips.deal(correct_reads(race.reads, race.clocks, race.first_gun))
  backups_by_bib = correct_reads(race.backups, race.clocks, race.first_gun).group_by(it => it.chip)
  var tracks = List<Frozen<Track>>()
  for runner in race.runners {
    invariant every track in tracks { uses_own_reads(track.value, race) }
    invariant every track in tracks {
      builds_on(mats_track(track.runner, race, policy), track.value, race.course, policy)
    }

    reads = dealt.by_bib.get(runner.bib) else []
    backups = backups_by_bib.get(runner.bib) else []

    // Each was dealt to this bib from the corrected reads.
    prove every it in reads { is_own_read(it, runner, race) }
    prove reads == reads_of(runner, race) and backups == backups_of(runner, race)
    prove every it in backups { is_own_read(it, runner, race) and it.is_backup }
    tracks.push(
      Frozen.of(track_runner(runner, reads, backups, race.course, policy, race.first_gun))
    )
  }

  Tracking { tracks, unclaimed: dealt.unclaimed }
}

// No read is in the routes of two runners.
pub proof fn no_read_serves_two_runners(race: Race, policy: Policy, a: Int, b: Int) {
  spec tracks = track_race(race, policy).tracks

  require 0 <= a < b < tracks.size

  claim every mine in tracks[a].route.crossings {
    every theirs in tracks[b].route.crossings {
      every it in mine.passage.reads { not theirs.passage.reads.has(it) }
    }
  }

  prove tracks[a].runner.bib != tracks[b].runner.bib
}

spec fn uses_own_reads(track: Track, race: Race) -> Bool {
  every crossing in track.route.crossings {
    every it in crossing.passage.reads { is_own_read(it, track.runner, race) }
  }
}

spec fn is_own_read(it: Read, runner: Runner, race: Race) -> Bool {
  if it.is_backup {
    return it.chip == runner.bib
      and any pasted in race.backups { is_corrected(it, pasted, race.clocks, race.first_gun) }
  }

  race.chips.wearer(it) == runner.bib
    and any pasted in race.reads { is_corrected(it, pasted, race.clocks, race.first_gun) }
}

// The reads of any chip while this runner was wearing it, with their times corrected.
pub spec fn reads_of(runner: Runner, race: Race) -> [Read] {
  correct_reads(race.reads, race.clocks, race.first_gun)
    .filter(it => race.chips.wearer(it) == runner.bib)
}

// The backup times for this runner's bib, corrected.
pub spec fn backups_of(runner: Runner, race: Race) -> [Read] {
  correct_reads(race.backups, race.clocks, race.first_gun).filter(it => it.chip == runner.bib)
}

// Each backup time counts unless it was struck out.
pub spec fn holds_backups(backups: [Read], track: Track, policy: Policy) -> Bool {
  track.backups == backups.filter(it => not is_named(it, policy.strikes))
    and track.struck_backups == backups.filter(it => is_named(it, policy.strikes))
}

// The runner's track as it would be if there were no such thing as a backup time.
pub spec fn mats_track(runner: Runner, race: Race, policy: Policy) -> Track {
  track_by_mats(runner, reads_of(runner, race), race.course, policy, race.first_gun)
}

// A backup time supplies a finish just when the mats give none, and there's one after the gun.
// Otherwise all that it can do is disagree.
pub spec fn builds_on(by_mats: Track, track: Track, course: Course, policy: Policy) -> Bool {
  is_supplied = by_mats.route.time_at(course.finish()) is none
    and any it in track.backups { it.time > track.runner.wave.gun }
  (track.source() is :backup) == is_supplied
    and if is_supplied {
      ends_at_backup(track.route, course, by_mats.route, track.backups)
        and ((every it in by_mats.route.crossings { track.route.crossings.has(it) })
          or any it in track.doubts { it is :seen_after_finish(_, _) })
    } else {
      track.route == by_mats.route
        and track.doubts
          == by_mats.doubts
            + disagreements(course, track.route, track.backups, policy.tolerance_seconds)
    }
}

// The doubts say so just when the route has a backup time, and name just those that disagree.
pub spec fn has_right_backup_doubts(track: Track, course: Course, policy: Policy) -> Bool {
  (route, tolerance) = (track.route, policy.tolerance_seconds)
  track.doubts.has(:backup_finish) == (any it in route.crossings { it.passage.reads[0].is_backup })
    and (every it in track.backups {
      track.doubts.has(:backup_disagrees(it.time))
        or not disagrees(it.time, course, route, tolerance)
    })
    and every doubt in track.doubts {
      doubt is not :backup_disagrees(_) or any it in track.backups {
        doubt == :backup_disagrees(it.time) and disagrees(it.time, course, route, tolerance)
      }
    }
}

// The passages are the bursts of these reads, and one is set aside only if it was struck out.
spec fn holds_all_of(reads: [Read], track: Track, policy: Policy) -> Bool {
  bursts = collapse(reads, policy.gap)
  track.passages == bursts.filter(it => not is_struck(it, policy.strikes))
    and track.struck == bursts.filter(it => is_struck(it, policy.strikes))
}

// Each read is in a passage, and the passages that count are bursts of those reads alone.
pub spec fn loses_no_read(reads: [Read], track: Track, policy: Policy) -> Bool {
  (every it in reads {
    (any passage in track.passages { passage.reads.has(it) })
      or any passage in track.struck { passage.reads.has(it) }
  })
    and are_bursts(track.passages, policy.gap)
    and (every passage in track.passages {
      every it in passage.reads { reads.has(it) }
    })
    and every passage in track.struck {
      any it in passage.reads { reads.has(it) and is_named(it, policy.strikes) }
    }
}

// The route begins at the runner's own gun. It has the right mat at each checkpoint, unless that's
// a backup finish, and nothing that was struck out. If it ends in a finish that isn't believable,
// there's a doubt about it.
spec fn is_sound(track: Track, course: Course, policy: Policy) -> Bool {
  route = track.route
  is_unquestioned = track.doubts.is_empty() and route.time_at(course.finish()) is not none
  route.gun == track.runner.wave.gun
    and (every it in route.crossings {
      is_drawn_from(it, course, track.passages) or is_backup_finish(it, course, track.backups)
    })
    and (every it in route.crossings { not is_struck(it.passage, policy.strikes) })
    and (not is_unquestioned or is_believable(course, route, policy.limits))
}

// Every doubt is true, and none about a finish is left out. Those about backup times are left to
// `has_right_backup_doubts`.
pub spec fn has_right_doubts(track: Track, course: Course, limits: Limits) -> Bool {
  (every it in track.doubts {
    it is :backup_finish | :backup_disagrees(_)
      or is_true(it, course, track.route, track.passages, limits, track.first_gun)
  }) and are_complete(track.doubts, course, track.route, track.passages, limits, track.first_gun)
}

// No other route through the passages is better, unless the best had no finish. Only then can a
// backup time have supplied one.
pub spec fn has_best_route(track: Track, course: Course, limits: Limits) -> Bool {
  choice = Choice { course, gun: track.runner.wave.gun, passages: track.passages, limits }
  any best: Route {
    choice.is_best(best)
      and ((track.route == best and track.source() is :mat)
        or best.time_at(course.finish()) is none)
  }
}

// A runner is left with no finish only if none of their spare passages could be one.
spec fn loses_no_finish(track: Track, course: Course, limits: Limits) -> Bool {
  track.route.time_at(course.finish()) is not none
    or every it in track.passages { not could_be_finish(it, course, track.route, limits) }
}

// The route is the one that was chosen, unless that had no finish. One that's found has a doubt.
// `builds_on` says more of one that a backup time supplies.
pub spec fn is_chosen_or_recovered(track: Track, course: Course, limits: Limits) -> Bool {
  chosen = choose_route(course, track.runner.wave.gun, track.passages, limits)
  if is_lone_start(chosen, course, limits) {
    return is_moved(track.route, course, chosen) and track.doubts.has(:missed(start))
  }

  if track.source() is :backup { return chosen.time_at(course.finish()) is none }
  track.route == chosen
    or (chosen.time_at(course.finish()) is none
      and ends_at_earliest(track.route, course, chosen, track.passages, limits)
      and any it in track.doubts { it is :seen_after_finish(_, _) })
}

fn track_runner(
  runner: Runner,
  reads: [Read],
  backups: [Read],
  course: Course,
  policy: Policy,
  first_gun: Millis,
) -> Track {
  proved require are_apart(reads, backups)
  claim result.runner == runner
    and result.first_gun == first_gun
    and is_sound(result, course, policy)
  claim holds_all_of(reads, result, policy)
  claim loses_no_read(reads, result, policy)
  claim has_right_doubts(result, course, policy.limits)
  claim has_best_route(result, course, policy.limits)
  claim loses_no_finish(result, course, policy.limits)
  claim is_chosen_or_recovered(result, course, policy.limits)
  claim builds_on(track_by_mats(runner, reads, course, policy, first_gun), result, course, policy)
  claim has_right_backup_doubts(result, course, policy) and holds_backups(backups, result, policy)
  claim every crossing in result.route.crossings {
    every it in crossing.passage.reads { reads.has(it) or backups.has(it) }
  }

  with_backups(track_by_mats(runner, reads, course, policy, first_gun), backups, course, policy)
}

// All that the mats say of a runner, before any backup time is looked at.
fn track_by_mats(
  runner: Runner,
  reads: [Read],
  course: Course,
  policy: Policy,
  first_gun: Millis,
) -> Track {
  claim result.runner == runner
    and result.first_gun == first_gun
    and is_sound(result, course, policy)
  claim holds_all_of(reads, result, policy)
  claim loses_no_read(reads, result, policy)
  claim has_right_doubts(result, course, policy.limits)
  claim has_best_route(result, course, policy.limits)
  claim loses_no_finish(result, course, policy.limits)
  claim is_chosen_or_recovered(result, course, policy.limits)
  claim is_by_mats(result, course, policy.limits)
  claim every crossing in result.route.crossings {
    every it in crossing.passage.reads { reads.has(it) }
  }

  found = collapse(reads, policy.gap)
  prove every passage in found {
    every it in passage.reads { reads.has(it) }
  }

  passages = found.filter(it => not is_struck(it, policy.strikes))
  struck = found.filter(it => is_struck(it, policy.strikes))
  chosen = choose_route(course, runner.wave.gun, passages, policy.limits)
  so_far = start_as_finish(course, chosen, policy.limits) else chosen
  recovery = recover_finish(course, so_far, passages, policy.limits)
  route = recovery?.route else so_far
  prove every it in route.crossings { is_drawn_from(it, course, passages) }
  var doubts = doubts_about(course, route, passages, policy.limits, first_gun)
  if recovery is some(it) { doubts.push(it.doubt) }
  Track { runner, first_gun, passages, struck, backups: [], struck_backups: [], route, doubts }
}

spec fn is_by_mats(track: Track, course: Course, limits: Limits) -> Bool {
  track.backups.is_empty()
    and (every it in track.route.crossings { is_drawn_from(it, course, track.passages) })
    and every it in track.doubts {
      is_true(it, course, track.route, track.passages, limits, track.first_gun)
    }
}

// `backups` has all of the runner's backup times, even those that are struck out.
fn with_backups(take track: Track, backups: [Read], course: Course, policy: Policy) -> Track {
  proved require is_by_mats(track, course, policy.limits) and is_sound(track, course, policy)
  proved require has_right_doubts(track, course, policy.limits)
  proved require every passage in track.passages { are_apart(passage.reads, backups) }
  proved require every it in backups { it.is_backup }
  claim result.runner == old track.runner
    and result.first_gun == old track.first_gun
    and result.passages == old track.passages
    and result.struck == old track.struck
  claim holds_backups(backups, result, policy)
  claim builds_on(old track, result, course, policy)
  claim is_sound(result, course, policy)
  claim has_right_doubts(result, course, policy.limits)
  claim has_right_backup_doubts(result, course, policy)

  track.backups = backups.filter(it => not is_struck(Passage(it), policy.strikes))
  track.struck_backups = backups.filter(it => is_struck(Passage(it), policy.strikes))
  supply = supply_finish(
    course, track.route, track.passages, track.backups, policy.limits, track.first_gun,
  )
  if supply is some(it) { (track.route, track.doubts) = (it.route, it.doubts) }
  track.doubts += disagreements(course, track.route, track.backups, policy.tolerance_seconds)
  track
}
