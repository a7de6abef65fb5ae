// Steps 1 to 6 together, from a race's raw reads to each runner's route and the doubts about it.
// The terms of their claims are defined in track_specs.stet.
import ./backups { disagreements, supply_finish }
import ./choose { choose_route, is_drawn_from }
import ./clocks { correct_reads }
import ./passages { Passage, collapse }
import ./race { Policy, Race, are_apart }
import ./reads { Read }
import ./recover { recover_finish, start_as_finish }
import ./runners { Runner }
import ./strikes { is_struck }
import ./track { Track }
import ./track_specs {
  backups_of, builds_on, has_all_backup_doubts, has_best_route, has_right_doubts, holds_all_of,
  holds_backups, is_by_mats, is_chosen_or_recovered, is_own_read, is_sound, loses_no_finish,
  loses_no_read, reads_of, uses_own_reads,
}

// A track is shared by every list that mentions its runner, so it's frozen and not copied.
pub data Tracking { tracks: List<Frozen<Track>>, unclaimed: List<Read> }

pub fn track_race(race: Race, policy: Policy) -> Tracking {
  claim result.tracks.map(track => track.runner) == race.runners
  claim every track in result.tracks { is_sound(track.value, race.course, policy) }
  claim every track in result.tracks { has_right_doubts(track.value, race, policy) }
  claim every track in result.tracks { has_best_route(track.value, race.course, policy.limits) }
  claim every track in result.tracks { loses_no_finish(track.value, race.course, policy.limits) }
  claim every track in result.tracks {
    is_chosen_or_recovered(track.value, race.course, policy.limits)
  }

  claim every track in result.tracks {
    builds_on(mats_track(track.runner, race, policy), track.value, race.course, policy)
  }

  claim every track in result.tracks { has_all_backup_doubts(track.value, race.course, policy) }
  claim every track in result.tracks {
    holds_backups(backups_of(track.runner, race), track.value, policy)
  }

  // Runners are only ever timed by reads that were pasted, of a chip that they were wearing, or by
  // backup times that were pasted for their bib.
  claim every track in result.tracks { uses_own_reads(track.value, race) }

  // No read of a chip that they were wearing is lost on the way to their passages.
  claim every track in result.tracks {
    holds_all_of(reads_of(track.runner, race), track.value, policy)
  }

  claim every track in result.tracks {
    loses_no_read(reads_of(track.runner, race), track.value, policy)
  }

  dealt = race.chips.deal(correct_reads(race.reads, race.clocks, race.first_gun))
  backups_by_bib = correct_reads(race.backups, race.clocks, race.first_gun).group_by(it => it.chip)
  var tracks = List<Frozen<Track>>()
  for runner in race.runners {
    invariant every track in tracks { uses_own_reads(track.value, race) }
    invariant every track in tracks {
      builds_on(mats_track(track.runner, race, policy), track.value, race.course, policy)
    }

    reads = dealt.by_bib.get(runner.bib) else []
    backups = backups_by_bib.get(runner.bib) else []

    // Each was dealt to this bib from the corrected reads.
    prove every it in reads { is_own_read(it, runner, race) }
    prove reads == reads_of(runner, race) and backups == backups_of(runner, race)
    prove every it in backups { is_own_read(it, runner, race) and it.is_backup }
    tracks.push(Frozen.of(track_runner(runner, reads, backups, race, policy)))
  }

  Tracking { tracks, unclaimed: dealt.unclaimed }
}

// No read is in the routes of two runners.
pub proof fn no_read_serves_two_runners(race: Race, policy: Policy, a: Int, b: Int) {
  spec tracks = track_race(race, policy).tracks

  require 0 <= a < b < tracks.size

  claim every mine in tracks[a].route.crossings {
    every theirs in tracks[b].route.crossings {
      every it in mine.passage.reads { not theirs.passage.reads.has(it) }
    }
  }

  prove tracks[a].runner.bib != tracks[b].runner.bib
}

fn track_runner(
  runner: Runner,
  reads: [Read],
  backups: [Read],
  race: Race,
  policy: Policy,
) -> Track {
  proved require are_apart(reads, backups)
  claim result.runner == runner and is_sound(result, race.course, policy)
  claim holds_all_of(reads, result, policy)
  claim loses_no_read(reads, result, policy)
  claim has_right_doubts(result, race, policy)
  claim has_best_route(result, race.course, policy.limits)
  claim loses_no_finish(result, race.course, policy.limits)
  claim is_chosen_or_recovered(result, race.course, policy.limits)
  claim builds_on(track_by_mats(runner, reads, race, policy), result, race.course, policy)
  claim has_all_backup_doubts(result, race.course, policy)
    and holds_backups(backups, result, policy)
  claim every crossing in result.route.crossings {
    every it in crossing.passage.reads { reads.has(it) or backups.has(it) }
  }

  with_backups(track_by_mats(runner, reads, race, policy), backups, race, policy)
}

// All that the mats say of a runner, before any backup time is looked at.
fn track_by_mats(runner: Runner, reads: [Read], race: Race, policy: Policy) -> Track {
  claim result.runner == runner and is_sound(result, race.course, policy)
  claim holds_all_of(reads, result, policy)
  claim loses_no_read(reads, result, policy)
  claim has_right_doubts(result, race, policy)
  claim has_best_route(result, race.course, policy.limits)
  claim loses_no_finish(result, race.course, policy.limits)
  claim is_chosen_or_recovered(result, race.course, policy.limits)
  claim is_by_mats(result, race.course)
  claim every crossing in result.route.crossings {
    every it in crossing.passage.reads { reads.has(it) }
  }

  found = collapse(reads, policy.gap)
  prove every passage in found {
    every it in passage.reads { reads.has(it) }
  }

  passages = found.filter(it => not is_struck(it, policy.strikes))
  struck = found.filter(it => is_struck(it, policy.strikes))
  chosen = choose_route(race.course, runner.wave.gun, passages, policy.limits)
  so_far = start_as_finish(race.course, chosen, policy.limits) else chosen
  recovery = recover_finish(race.course, so_far, passages, policy.limits)
  route = recovery?.route else so_far
  prove every it in route.crossings { is_drawn_from(it, race.course, passages) }
  var track = Track { runner, passages, struck, route }
  track.find_doubts(race, policy)
  if recovery is some(it) { track.doubts.push(it.doubt) }
  track
}

// The runner's track as it would be if there were no such thing as a backup time.
pub spec fn mats_track(runner: Runner, race: Race, policy: Policy) -> Track {
  track_by_mats(runner, reads_of(runner, race), race, policy)
}

// `backups` has all of the runner's backup times, even those that are struck out.
fn with_backups(take track: Track, backups: [Read], race: Race, policy: Policy) -> Track {
  proved require is_by_mats(track, race.course) and is_sound(track, race.course, policy)
  proved require has_right_doubts(track, race, policy)
  proved require every passage in track.passages { are_apart(passage.reads, backups) }
  proved require every it in backups { it.is_backup }
  claim result.runner == old track.runner
    and result.passages == old track.passages
    and result.struck == old track.struck
  claim holds_backups(backups, result, policy)
  claim builds_on(old track, result, race.course, policy)
  claim is_sound(result, race.course, policy)
  claim has_right_doubts(result, race, policy)
  claim has_all_backup_doubts(result, race.course, policy)

  track.backups = backups.filter(it => not is_struck(Passage(it), policy.strikes))
  track.struck_backups = backups.filter(it => is_struck(Passage(it), policy.strikes))
  if supply_finish(race.course, track.route, track.passages, track.backups) is some(supply) {
    track.route = supply.route
    track.find_doubts(race, policy)
    track.doubts.insert(0, :backup_finish)
    if supply.doubt is some(it) { track.doubts.push(it) }
  }

  track.doubts += disagreements(race.course, track.route, track.backups, policy.tolerance_seconds)
  track
}
