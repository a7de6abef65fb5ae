// Step 6: find the reasons to doubt a route.
import json { Json }
import ./backups { disagrees }
import ./course { Course, start }
import ./facts { Facts, is_in_reach }
import ./legs { Leg, Limits, is_leg_of, legs_of, meters_between }
import ./passages { Passage }
import ./route { Route }
import ./starts {
  StartReasons, are_the_reasons, is_doubtful_start, is_earlier_wave, is_late_start, is_missed_lap,
}
import ./times { Millis }

pub type Doubt =
  | missed(checkpoint: Int)
  | too_fast(leg: Leg)
  | too_slow(leg: Leg)
  // The finish mat saw the runner before the finish that was chosen, which may be a cool-down.
  | earlier_finish(time: Millis)
  // The finish was recovered or supplied by giving up later passages, so it may be a stray read.
  | seen_after_finish(checkpoint: Int, time: Millis)
  // The mats gave no finish, so it's a backup time, whose bib may have been mistyped.
  | backup_finish
  // This backup time is further from the finish than the tolerance.
  | backup_disagrees(time: Millis)
  // Their race may have begun before this start.
  | doubtful_start

pub Doubt is Json

// A doubt about the start has two shapes. It's an `earlier_finish`, at or before the start, if the
// runner could by then have run to the finish mat, as at any late start. Otherwise it's
// `doubtful_start`. Both have to stay, since an acceptance is saved with its doubts and lapses if
// they change. For the same reason a start gets just one doubt, however many reasons there are, and
// those are kept beside it in `Track.start_reasons`.
fn start_doubt(reasons: StartReasons) -> Doubt? {
  if reasons.late_start is some(time) { return :earlier_finish(time) }
  if reasons.missed_lap is none and reasons.earlier_wave is none { none } else { :doubtful_start }
}

// Any other `earlier_finish` is a read in the middle of their race.
pub fn Doubt.is_about_start(self, route: Route) -> Bool {
  claim result == doubts_the_start(self, route)

  match self {
    :earlier_finish(time) => time <= route.started()
    else => self is :doubtful_start
  }
}

spec fn doubts_the_start(doubt: Doubt, route: Route) -> Bool {
  doubt is :doubtful_start or (doubt is :earlier_finish(time) and time <= route.started())
}

// These are the doubts that the route and its passages show, whatever gave it its finish.
pub fn doubts_about(facts: Facts, reasons: StartReasons) -> List<Doubt> {
  proved require are_the_reasons(reasons, facts)
  claim if result.is_empty() and facts.route.time_at(facts.course.finish()) is not none {
    is_believable(facts.course, facts.route, facts.limits)
  }

  claim every it in result {
    is_true(it, facts) and it is not :backup_finish | :backup_disagrees(_)
  }

  claim are_complete(result, facts)

  Facts { course, limits, route, .. } = facts
  var doubts = missed_checkpoints(course, route).map(at => Doubt.missed(at))
  doubts += impossible_legs(course, route, limits)
  if earlier_finish(facts) is some(time) { doubts.push(:earlier_finish(time)) }
  if start_doubt(reasons) is some(doubt) and not doubts.any(it => it.is_about_start(route)) {
    doubts.push(doubt)
  }

  doubts
}

// What a doubt tells the reviewer really is so, and the facts show it.
pub spec fn is_true(doubt: Doubt, facts: Facts) -> Bool {
  Facts { course, limits, route, passages, .. } = facts
  match doubt {
    :missed(at) => was_missed(at, course, route)
    :too_fast(leg) => is_leg_of(leg, course, route) and leg.span < limits.fastest * leg.meters
    :too_slow(leg) => is_leg_of(leg, course, route) and leg.span > limits.slowest * leg.meters
    :earlier_finish(time) => (any it in passages {
      it.first == time and is_earlier_finish(it, facts)
    }) or any it in route.crossings { it.passage.first == time and is_late_start(it, facts) }
    :doubtful_start => any it in route.crossings {
      is_missed_lap(it, facts) or is_earlier_wave(it, facts)
    }
    :seen_after_finish(_, _) => is_seen_after_finish(doubt, course, route, passages)
    :backup_finish => any it in route.crossings { it.passage.reads[0].is_backup }
    :backup_disagrees(time) => (any it in facts.backups { it.time == time })
      and disagrees(time, course, route, facts.tolerance_seconds)
  }
}

// Nothing that the route and its passages show to be wrong with a finish goes unmentioned, whatever
// other doubts there are.
pub spec fn are_complete(doubts: [Doubt], facts: Facts) -> Bool {
  Facts { course, limits, route, passages, .. } = facts
  if route.time_at(course.finish()) is none { return true }
  (every at in 0..course.checkpoints.size {
    route.time_at(at) is not none or doubts.has(:missed(at))
  })
    and (every leg: Leg {
      not is_leg_of(leg, course, route) or covers(doubts, leg, limits)
    })
    and (keeps_pace(course, route, limits)
      or any it in doubts { it is :too_fast(_) | :too_slow(_) })
    and ((every it in passages { not is_earlier_finish(it, facts) })
      or any it in doubts { it is :earlier_finish(_) })
    and ((every it in route.crossings { not is_late_start(it, facts) })
      or any it in doubts { it is :earlier_finish(_) and doubts_the_start(it, route) })
    and ((every it in route.crossings { not is_doubtful_start(it, facts) })
      or any it in doubts { doubts_the_start(it, route) })
}

spec fn covers(doubts: [Doubt], leg: Leg, limits: Limits) -> Bool {
  (leg.span >= limits.fastest * leg.meters or doubts.has(:too_fast(leg)))
    and (leg.span <= limits.slowest * leg.meters or doubts.has(:too_slow(leg)))
}

// The runner has no time there, though they got further, or reached the checkpoint before the
// finish.
spec fn was_missed(at: Int, course: Course, route: Route) -> Bool {
  0 <= at < course.checkpoints.size and route.time_at(at) is none and any it in route.crossings {
    it.checkpoint > at or (it.checkpoint != start and it.checkpoint == course.checkpoints.size - 2)
  }
}

// It's a passage over the finish mat, and is one of these.
// - Unused, and in the middle of the runner's race.
// - Unused, and before their start, but late enough that they could have run there from the gun.
// - Taken for their start, though they could have run there from an earlier start.
pub spec fn is_earlier_finish(passage: Passage, facts: Facts) -> Bool {
  Facts { course, route, passages, .. } = facts
  finished = route.time_at(course.finish()) else return false
  is_unused = every it in route.crossings { it.passage != passage }
  if passage.mat != course.finish_mat() { return false }
  if passage.first > (route.time_at(start) else route.gun) {
    return is_unused and passage.first < finished
  }

  if is_unused { return is_in_reach(passage, route.gun, facts) }
  any it in passages {
    it.mat == course.checkpoints[start].mat
      and it.last >= route.gun
      and is_in_reach(passage, it.last, facts)
  }
}

// The doubt names a read that isn't before the finish, in an unused passage over the mat of a
// checkpoint that has no time.
pub spec fn is_seen_after_finish(
  doubt: Doubt,
  course: Course,
  route: Route,
  passages: [Passage],
) -> Bool {
  :seen_after_finish(at, time) = doubt else return false
  finished = route.time_at(course.finish()) else return false
  checkpoint = course.checkpoints.get(at) else return false
  route.time_at(at) is none and time >= finished and any passage in passages {
    passage.mat == checkpoint.mat
      and (any it in passage.reads { it.time == time })
      and every it in route.crossings { it.passage != passage }
  }
}

// The runner was seen at every checkpoint, and went from each to the next at a possible pace.
pub spec fn is_believable(course: Course, route: Route, limits: Limits) -> Bool {
  (every at in 0..course.checkpoints.size { route.time_at(at) is not none })
    and keeps_pace(course, route, limits)
}

pub spec fn keeps_pace(course: Course, route: Route, limits: Limits) -> Bool {
  every i in 1..route.crossings.size {
    (from, to) = (route.crossings[i - 1], route.crossings[i])
    meters = meters_between(course, from, to)
    limits.fastest * meters <= to.time() - from.time() <= limits.slowest * meters
  }
}

fn impossible_legs(course: Course, route: Route, limits: Limits) -> List<Doubt> {
  claim keeps_pace(course, route, limits) or result.first() is some(:too_fast(_) | :too_slow(_))
  claim every leg: Leg {
    not is_leg_of(leg, course, route) or covers(result, leg, limits)
  }

  legs_of(course, route)
    .filter(leg => not leg.is_possible(limits))
    .map(leg => if leg.is_too_fast(limits) { Doubt.too_fast(leg) } else { Doubt.too_slow(leg) })
}

// A runner who stops doesn't miss the rest of the course. But one who reached the last checkpoint
// before the finish probably did finish, so the crew is told that it's missing.
fn missed_checkpoints(course: Course, route: Route) -> List<Int> {
  claim every at in result { was_missed(at, course, route) }
  claim every at in 0..course.checkpoints.size {
    result.has(at) or not was_missed(at, course, route)
  }

  reached = route.crossings.last()?.checkpoint else start
  is_nearly_home = reached > start and reached + 1 >= course.finish()
  var missed = List<Int>()
  for at in 0..(if is_nearly_home { course.checkpoints.size } else { reached }) {
    if route.time_at(at) is none { missed.push(at) }
  }

  missed
}

fn earlier_finish(facts: Facts) -> Millis? {
  claim (result is none) == every it in facts.passages { not is_earlier_finish(it, facts) }
  claim result is none
    or any it in facts.passages { it.first == result and is_earlier_finish(it, facts) }

  Facts { course, route, passages, .. } = facts
  finished = try route.time_at(course.finish())
  (start_mat, mat) = (course.checkpoints[start].mat, course.finish_mat())
  fastest_lap = facts.fastest_lap()
  passages.first_where(passage => {
    if passage.mat != mat or passage.first >= finished { return false }
    is_unused = route.use_of(passage) is none
    if passage.first > route.started() { return is_unused }
    if is_unused { return passage.first - route.gun >= fastest_lap }
    passages.any(it => it.mat == start_mat and route.gun <= it.last <= passage.first - fastest_lap)
  })?.first
}
