// Step 5: find the reasons to doubt a route.
import json { Json }
import ./course { Course, start }
import ./legs { Leg, Limits, legs_of, meters_between }
import ./passages { Passage }
import ./route { Route }
import ./times { Millis }

pub type Doubt =
  | missed(checkpoint: Int)
  | too_fast(leg: Leg)
  | too_slow(leg: Leg)
  // The finish mat saw the runner during their race, so the finish that was chosen may be a
  // cool-down.
  | earlier_finish(time: Millis)
  // The finish was recovered by giving up later passages, so it may be a stray read.
  | seen_after_finish(checkpoint: Int, time: Millis)

pub Doubt is Json

pub fn doubts_about(
  course: Course,
  route: Route,
  passages: [Passage],
  limits: Limits,
) -> List<Doubt> {
  claim if result.is_empty() and route.time_at(course.finish()) is not none {
    is_believable(course, route, limits)
  }

  var doubts = missed_checkpoints(course, route).map(at => Doubt.missed(at))
  doubts += impossible_legs(course, route, limits)
  if earlier_finish(course, route, passages) is some(time) { doubts.push(:earlier_finish(time)) }
  doubts
}

// The runner was seen at every checkpoint, and went from each to the next at a possible pace.
pub spec fn is_believable(course: Course, route: Route, limits: Limits) -> Bool {
  (every at in 0..course.checkpoints.size { route.time_at(at) is not none })
    and keeps_pace(course, route, limits)
}

spec fn keeps_pace(course: Course, route: Route, limits: Limits) -> Bool {
  every i in 1..route.crossings.size {
    (from, to) = (route.crossings[i - 1], route.crossings[i])
    meters = meters_between(course, from, to)
    limits.fastest * meters <= to.time() - from.time() <= limits.slowest * meters
  }
}

fn impossible_legs(course: Course, route: Route, limits: Limits) -> List<Doubt> {
  claim if result.is_empty() { keeps_pace(course, route, limits) }

  legs_of(course, route)
    .filter(leg => not leg.is_possible(limits))
    .map(leg => if leg.is_too_fast(limits) { Doubt.too_fast(leg) } else { Doubt.too_slow(leg) })
}

// A runner who stops doesn't miss the rest of the course. But one who reached the last checkpoint
// before the finish probably did finish, so the crew is told that it's missing.
fn missed_checkpoints(course: Course, route: Route) -> List<Int> {
  claim every at in result { route.time_at(at) is none }
  claim if result.is_empty() and route.time_at(course.finish()) is not none {
    every at in 0..course.checkpoints.size { route.time_at(at) is not none }
  }

  reached = route.crossings.last()?.checkpoint else start
  is_nearly_home = reached > start and reached + 1 >= course.finish()
  var missed = List<Int>()
  for at in 0..(if is_nearly_home { course.checkpoints.size } else { reached }) {
    if route.time_at(at) is none { missed.push(at) }
  }

  missed
}

fn earlier_finish(course: Course, route: Route, passages: [Passage]) -> Millis? {
  finished = try route.time_at(course.finish())
  mat = course.checkpoints[course.finish()].mat
  passages.first_where(
    it => it.mat == mat and route.started() < it.first < finished and route.use_of(it) is none
  )?.first
}
