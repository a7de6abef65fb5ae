// Step 6: find the reasons to doubt a route.
import json { Json }
import ./backups { disagrees }
import ./course { Course, start }
import ./facts { Facts }
import ./legs { Leg, Limits, is_leg_of, legs_of, meters_between }
import ./passages { Passage }
import ./route { Crossing, Route }
import ./times { Millis }

pub type Doubt =
  | missed(checkpoint: Int)
  | too_fast(leg: Leg)
  | too_slow(leg: Leg)
  // The finish mat saw the runner during their race, or in one that began before the chosen start.
  // So the finish that was chosen may be a cool-down.
  | earlier_finish(time: Millis)
  // The finish was recovered or supplied by giving up later passages, so it may be a stray read.
  | seen_after_finish(checkpoint: Int, time: Millis)
  // The mats gave no finish, so it's a backup time, whose bib may have been mistyped.
  | backup_finish
  // This backup time is further from the finish than the tolerance.
  | backup_disagrees(time: Millis)
  // Their race may have begun before this start, and no `earlier_finish` says so already.
  | doubtful_start

pub Doubt is Json

// These are the doubts that the route and its passages show, whatever gave it its finish.
pub fn doubts_about(facts: Facts) -> List<Doubt> {
  claim if result.is_empty() and facts.route.time_at(facts.course.finish()) is not none {
    is_believable(facts.course, facts.route, facts.limits)
  }

  claim every it in result {
    is_true(it, facts) and it is not :backup_finish | :backup_disagrees(_)
  }

  claim are_complete(result, facts)

  Facts { course, first_gun, limits, route, passages, .. } = facts
  var doubts = missed_checkpoints(course, route).map(at => Doubt.missed(at))
  doubts += impossible_legs(course, route, limits)
  earlier = earlier_finish(facts)
  if earlier is some(time) { doubts.push(:earlier_finish(time)) }

  // A start gets one doubt, however many reasons there are, so that another reason doesn't make its
  // acceptance lapse. The card gives them all.
  if earlier is some(time) and time <= route.started() { return doubts }
  if late_start(course, route, limits) is some(time) {
    doubts.push(:earlier_finish(time))
  } else if lap_taken_for_start(course, route, limits) is not none
      or start_before_gun(course, route, passages, limits, first_gun) is not none {
    doubts.push(:doubtful_start)
  }

  doubts
}

// What a doubt tells the reviewer really is so, and the facts show it.
pub spec fn is_true(doubt: Doubt, facts: Facts) -> Bool {
  Facts { course, first_gun, limits, route, passages, .. } = facts
  match doubt {
    :missed(at) => was_missed(at, course, route)
    :too_fast(leg) => is_leg_of(leg, course, route) and leg.span < limits.fastest * leg.meters
    :too_slow(leg) => is_leg_of(leg, course, route) and leg.span > limits.slowest * leg.meters
    :earlier_finish(time) => (any it in passages {
      it.first == time and is_earlier_finish(it, facts)
    })
      or any it in route.crossings {
        it.passage.first == time and is_late_start(it, course, route, limits)
      }
    :doubtful_start => any it in route.crossings {
      may_be_missed_lap(it, course, route, limits) or any earlier in passages {
        first_gun <= earlier.last < route.gun and is_a_lap_after(it, earlier, course, route, limits)
      }
    }
    :seen_after_finish(_, _) => is_seen_after_finish(doubt, course, route, passages)
    :backup_finish => any it in route.crossings { it.passage.reads[0].is_backup }
    :backup_disagrees(time) => (any it in facts.backups { it.time == time })
      and disagrees(time, course, route, facts.tolerance_seconds)
  }
}

// Nothing that the route and its passages show to be wrong with a finish goes unmentioned, whatever
// other doubts there are.
pub spec fn are_complete(doubts: [Doubt], facts: Facts) -> Bool {
  Facts { course, limits, route, passages, .. } = facts
  if route.time_at(course.finish()) is none { return true }
  (every at in 0..course.checkpoints.size {
    route.time_at(at) is not none or doubts.has(:missed(at))
  })
    and (every leg: Leg {
      not is_leg_of(leg, course, route) or covers(doubts, leg, limits)
    })
    and (keeps_pace(course, route, limits)
      or any it in doubts { it is :too_fast(_) | :too_slow(_) })
    and ((every it in passages { not is_earlier_finish(it, facts) })
      or any it in doubts { it is :earlier_finish(_) })
    and ((every it in route.crossings { not is_late_start(it, course, route, limits) })
      or any it in doubts { it is :earlier_finish(time) and time <= route.started() })
    and ((every it in route.crossings { not is_doubtful_start(it, facts) }) or any it in doubts {
      it is :doubtful_start or (it is :earlier_finish(time) and time <= route.started())
    })
}

spec fn covers(doubts: [Doubt], leg: Leg, limits: Limits) -> Bool {
  (leg.span >= limits.fastest * leg.meters or doubts.has(:too_fast(leg)))
    and (leg.span <= limits.slowest * leg.meters or doubts.has(:too_slow(leg)))
}

// The runner has no time there, though they got further, or reached the checkpoint before the
// finish.
spec fn was_missed(at: Int, course: Course, route: Route) -> Bool {
  0 <= at < course.checkpoints.size and route.time_at(at) is none and any it in route.crossings {
    it.checkpoint > at or (it.checkpoint != start and it.checkpoint == course.checkpoints.size - 2)
  }
}

// It's a passage over the finish mat, and is one of these.
// - Unused, and in the middle of the runner's race.
// - Unused, and before their start, but late enough that they could have run there from the gun.
// - Taken for their start, though they could have run there from an earlier start.
pub spec fn is_earlier_finish(passage: Passage, facts: Facts) -> Bool {
  Facts { course, limits, route, passages, .. } = facts
  finished = route.time_at(course.finish()) else return false
  is_unused = every it in route.crossings { it.passage != passage }
  if passage.mat != course.checkpoints[course.finish()].mat { return false }
  if passage.first > (route.time_at(start) else route.gun) {
    return is_unused and passage.first < finished
  }

  if is_unused { return is_in_reach(passage, route.gun, course, limits) }
  any it in passages {
    it.mat == course.checkpoints[start].mat
      and it.last >= route.gun
      and is_in_reach(passage, it.last, course, limits)
  }
}

pub spec fn is_doubtful_start(it: Crossing, facts: Facts) -> Bool {
  Facts { course, first_gun, limits, route, passages, .. } = facts
  is_late_start(it, course, route, limits)
    or may_be_missed_lap(it, course, route, limits)
    or any earlier in passages {
      earlier.last >= first_gun and is_a_lap_after(it, earlier, course, route, limits)
    }
}

// It's a finisher's start, on the finish's mat, and so long after their gun that it may have been
// their finish or the end of a lap.
spec fn is_late_start(it: Crossing, course: Course, route: Route, limits: Limits) -> Bool {
  it.checkpoint == start
    and route.time_at(course.finish()) is not none
    and it.passage.mat == course.checkpoints[course.finish()].mat
    and is_in_reach(it.passage, route.gun, course, limits)
}

// It's a finisher's start, on the mat of a checkpoint that they missed, and so long after their gun
// that it may have been that mat's next checkpoint.
spec fn may_be_missed_lap(it: Crossing, course: Course, route: Route, limits: Limits) -> Bool {
  it.checkpoint == start
    and route.time_at(course.finish()) is not none
    and (any at, missed in course.checkpoints {
      missed.mat == it.passage.mat and route.time_at(at) is none
    })
    and is_in_reach(it.passage, route.gun, course, limits)
}

// It's a finisher's start, on the finish's mat, and they could have run to it from this earlier
// passage over that mat.
spec fn is_a_lap_after(
  it: Crossing,
  earlier: Passage,
  course: Course,
  route: Route,
  limits: Limits,
) -> Bool {
  it.checkpoint == start
    and route.time_at(course.finish()) is not none
    and it.passage.mat == course.checkpoints[course.finish()].mat
    and earlier.mat == it.passage.mat
    and is_in_reach(it.passage, earlier.last, course, limits)
}

// Someone who left the start at that time could have got to a later checkpoint on this mat.
pub spec fn is_in_reach(passage: Passage, left: Millis, course: Course, limits: Limits) -> Bool {
  any it in course.checkpoints {
    it.mat == passage.mat and 0 < limits.fastest * it.meters <= passage.first - left
  }
}

// The doubt names a read that isn't before the finish, in an unused passage over the mat of a
// checkpoint that has no time.
pub spec fn is_seen_after_finish(
  doubt: Doubt,
  course: Course,
  route: Route,
  passages: [Passage],
) -> Bool {
  :seen_after_finish(at, time) = doubt else return false
  finished = route.time_at(course.finish()) else return false
  checkpoint = course.checkpoints.get(at) else return false
  route.time_at(at) is none and time >= finished and any passage in passages {
    passage.mat == checkpoint.mat
      and (any it in passage.reads { it.time == time })
      and every it in route.crossings { it.passage != passage }
  }
}

// The runner was seen at every checkpoint, and went from each to the next at a possible pace.
pub spec fn is_believable(course: Course, route: Route, limits: Limits) -> Bool {
  (every at in 0..course.checkpoints.size { route.time_at(at) is not none })
    and keeps_pace(course, route, limits)
}

pub spec fn keeps_pace(course: Course, route: Route, limits: Limits) -> Bool {
  every i in 1..route.crossings.size {
    (from, to) = (route.crossings[i - 1], route.crossings[i])
    meters = meters_between(course, from, to)
    limits.fastest * meters <= to.time() - from.time() <= limits.slowest * meters
  }
}

fn impossible_legs(course: Course, route: Route, limits: Limits) -> List<Doubt> {
  claim keeps_pace(course, route, limits) or result.first() is some(:too_fast(_) | :too_slow(_))
  claim every leg: Leg {
    not is_leg_of(leg, course, route) or covers(result, leg, limits)
  }

  legs_of(course, route)
    .filter(leg => not leg.is_possible(limits))
    .map(leg => if leg.is_too_fast(limits) { Doubt.too_fast(leg) } else { Doubt.too_slow(leg) })
}

// A runner who stops doesn't miss the rest of the course. But one who reached the last checkpoint
// before the finish probably did finish, so the crew is told that it's missing.
fn missed_checkpoints(course: Course, route: Route) -> List<Int> {
  claim every at in result { was_missed(at, course, route) }
  claim every at in 0..course.checkpoints.size {
    result.has(at) or not was_missed(at, course, route)
  }

  reached = route.crossings.last()?.checkpoint else start
  is_nearly_home = reached > start and reached + 1 >= course.finish()
  var missed = List<Int>()
  for at in 0..(if is_nearly_home { course.checkpoints.size } else { reached }) {
    if route.time_at(at) is none { missed.push(at) }
  }

  missed
}

fn earlier_finish(facts: Facts) -> Millis? {
  claim (result is none) == every it in facts.passages { not is_earlier_finish(it, facts) }
  claim result is none
    or any it in facts.passages { it.first == result and is_earlier_finish(it, facts) }

  Facts { course, limits, route, passages, .. } = facts
  finished = try route.time_at(course.finish())
  (start_mat, mat) = (course.checkpoints[start].mat, course.checkpoints[course.finish()].mat)
  fastest_lap = fastest_lap_of(course, limits)
  passages.first_where(passage => {
    if passage.mat != mat or passage.first >= finished { return false }
    is_unused = route.use_of(passage) is none
    if passage.first > route.started() { return is_unused }
    if is_unused { return passage.first - route.gun >= fastest_lap }
    passages.any(it => it.mat == start_mat and route.gun <= it.last <= passage.first - fastest_lap)
  })?.first
}

fn late_start(course: Course, route: Route, limits: Limits) -> Millis? {
  claim (result is none)
    == every it in route.crossings { not is_late_start(it, course, route, limits) }
  claim result is none or any it in route.crossings {
    it.passage.first == result and is_late_start(it, course, route, limits)
  }

  began = try finishers_start(course, route)
  if began.mat != course.checkpoints[course.finish()].mat { return none }
  if began.first - route.gun < fastest_lap_of(course, limits) { return none }
  began.first
}

// The checkpoint that a finisher's start may really have been, if that mat missed them once.
pub fn lap_taken_for_start(course: Course, route: Route, limits: Limits) -> Int? {
  claim (result is none)
    == every it in route.crossings { not may_be_missed_lap(it, course, route, limits) }

  began = try finishers_start(course, route)
  lap = try course.checkpoints.find_where(it => it.mat == began.mat and it.meters > 0)
  if began.first - route.gun < limits.fastest * course.meters(lap) { return none }
  for at, checkpoint in course.checkpoints {
    if checkpoint.mat == began.mat and route.time_at(at) is none { return lap }
  }

  none
}

// When a finisher may really have started, if they went with an earlier wave. A lap after any later
// passage would be a late start.
pub fn start_before_gun(
  course: Course,
  route: Route,
  passages: [Passage],
  limits: Limits,
  first_gun: Millis,
) -> Millis? {
  claim (result is none) == every it in route.crossings {
    every earlier in passages {
      not (first_gun <= earlier.last < route.gun
        and is_a_lap_after(it, earlier, course, route, limits))
    }
  }

  began = try finishers_start(course, route)
  if began.mat != course.checkpoints[course.finish()].mat { return none }
  latest = began.first - fastest_lap_of(course, limits)
  passages.last_where(
    it => it.mat == began.mat and first_gun <= it.last < route.gun and it.last <= latest
  )?.last
}

fn finishers_start(course: Course, route: Route) -> read Passage? {
  began = try route.crossings.first()
  if began.checkpoint != start or route.time_at(course.finish()) is none { return none }
  began.passage
}

// The least time that it takes to run from the start to the finish mat's next checkpoint.
fn fastest_lap_of(course: Course, limits: Limits) -> Millis {
  mat = course.checkpoints[course.finish()].mat
  lap = course.checkpoints.first_where(it => it.mat == mat and it.meters > 0)
    else panic("the finish is on its own mat")
  limits.fastest * lap.meters
}
