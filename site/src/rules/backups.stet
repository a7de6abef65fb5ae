// Step 5: use the backup timer's times, to supply a finish that the mats missed and to check any
// other.
import ./choose { is_drawn_from }
import ./course { Course }
import ./doubts { Doubt, is_seen_after_finish }
import ./passages { Passage }
import ./reads { Read }
import ./recover { first_seen_after }
import ./route { Crossing, Route }
import ./settings { ToleranceSeconds }
import ./times { Millis, second }

// If a passage was given up, there's the doubt that a recovered finish would have.
pub data Supply { route: Route, doubt: Doubt? }

// Returns the mats' route with a backup time as its finish, if it had none of its own.
pub fn supply_finish(
  course: Course,
  by_mats: Route,
  passages: [Passage],
  backups: [Read],
) -> Supply? {
  proved require every it in by_mats.crossings { is_drawn_from(it, course, passages) }
  proved require every passage in passages {
    every it in backups { not passage.reads.has(it) }
  }

  spec has_candidate = any it in backups { it.time > by_mats.gun }
  claim (result is not none) == (by_mats.time_at(course.finish()) is none and has_candidate)
  claim if result is some(found) { ends_at_backup(found.route, course, by_mats, backups) }
  claim if result is some(found) {
    match found.doubt {
      some(it) => is_seen_after_finish(it, course, found.route, passages)
      none => every it in by_mats.crossings { found.route.crossings.has(it) }
    }
  }

  if by_mats.time_at(course.finish()) is not none { return none }
  backup = try backups.filter(it => it.time > by_mats.gun).min_by(it => it.time)
  finish = Crossing { checkpoint: course.finish(), passage: Passage(backup) }
  route = by_mats.before(backup.time).followed_by(finish)
  if by_mats.crossings.all(it => it.passage.last < backup.time) {
    return Supply { route, doubt: none }
  }

  prove every given_up in by_mats.crossings {
    if given_up.passage.last >= backup.time {
      route.time_at(given_up.checkpoint) is none
        and every it in route.crossings { it.passage != given_up.passage }
    }
  }

  Supply { route, doubt: first_seen_after(backup.time, by_mats) }
}

// The finish is the earliest backup time after the gun, and just the passages that had ended before
// it stay.
pub spec fn ends_at_backup(route: Route, course: Course, by_mats: Route, backups: [Read]) -> Bool {
  finish = route.crossings.last() else return false
  time = finish.passage.first
  route.gun == by_mats.gun
    and is_backup_finish(finish, course, backups)
    and time > route.gun
    and (every it in backups { it.time <= route.gun or it.time >= time })
    and route.crossings == by_mats.crossings.filter(it => it.passage.last < time) + [finish]
}

// The crossing is the finish, and is just one of these backup times.
pub spec fn is_backup_finish(crossing: Crossing, course: Course, backups: [Read]) -> Bool {
  crossing.checkpoint == course.checkpoints.size - 1
    and crossing.passage.reads.size == 1
    and backups.has(crossing.passage.reads[0])
}

// These are in order of time, so that moving a line of the sheet doesn't make an acceptance lapse.
pub fn disagreements(
  course: Course,
  route: Route,
  backups: [Read],
  tolerance: ToleranceSeconds,
) -> List<Doubt> {
  claim every doubt in result {
    any it in backups {
      doubt == :backup_disagrees(it.time) and disagrees(it.time, course, route, tolerance)
    }
  }

  claim every it in backups {
    result.has(:backup_disagrees(it.time)) or not disagrees(it.time, course, route, tolerance)
  }

  finished = route.time_at(course.finish()) else return []

  // This compares seconds, since a huge tolerance wouldn't fit in milliseconds.
  backups
    .filter(it => (it.time - finished).abs().ceil_div(second) > tolerance)
    .sorted_by(it => it.time)
    .map(it => Doubt.backup_disagrees(it.time))
}

// The route has a finish, and the time is more than the tolerance before or after it.
pub spec fn disagrees(time: Millis, course: Course, route: Route, tolerance: Int) -> Bool {
  finished = route.time_at(course.finish()) else return false
  time < finished - tolerance * 1000 or time > finished + tolerance * 1000
}
