// Step 4, for a route with no finish: look for one that was taken for the start, or that lost out
// to later passages.
import ./choose { is_drawn_from }
import ./course { Course, start }
import ./doubts { Doubt, is_seen_after_finish }
import ./legs { Limits, leg_to }
import ./passages { Passage }
import ./route { Crossing, Route }
import ./times { Millis }

// If a mat that's both start and finish misses someone's start, their finish is chosen as a start.
// This returns the route with that passage as the finish, whose missed start then holds it.
pub fn start_as_finish(course: Course, chosen: Route, limits: Limits) -> Route? {
  claim (result is not none) == is_lone_start(chosen, course, limits)
  claim if result is some(route) { route.gun == chosen.gun and is_moved(route, course, chosen) }

  [only] = chosen.crossings[..] else return none
  if only.checkpoint != start { return none }
  if only.passage.mat != course.finish_mat() { return none }
  finish = Crossing { checkpoint: course.finish(), passage: only.passage }
  if not leg_to(course, chosen.gun, [], finish).is_possible(limits) { return none }
  Route(chosen.gun).followed_by(finish)
}

// The route is just a start, on the finish's mat, whose first read is at a possible pace from the
// gun to the finish.
pub spec fn is_lone_start(route: Route, course: Course, limits: Limits) -> Bool {
  finish = course.checkpoints[course.checkpoints.size - 1]
  route.crossings.size == 1 and every it in route.crossings {
    span = it.passage.first - route.gun
    it.checkpoint == start
      and it.passage.mat == finish.mat
      and limits.fastest * finish.meters <= span <= limits.slowest * finish.meters
  }
}

// The route is just a finish, by the passage that was chosen first.
pub spec fn is_moved(route: Route, course: Course, chosen: Route) -> Bool {
  first = chosen.crossings.first() else return false
  route.crossings == [Crossing { checkpoint: course.checkpoints.size - 1, passage: first.passage }]
}

// Someone who finishes and then walks back over a mat that had missed them fits as many passages
// without their finish as with it. A stray read can look the same, so such a finish always comes
// with a doubt.
pub data Recovery { route: Route, doubt: Doubt }

pub fn recover_finish(
  course: Course,
  chosen: Route,
  passages: [Passage],
  limits: Limits,
) -> Recovery? {
  spec has_candidate = any it in passages { could_be_finish(it, course, chosen, limits) }
  claim (result is not none) == (chosen.time_at(course.finish()) is none and has_candidate)
  claim if result is some(found) {
    ends_at_earliest(found.route, course, chosen, passages, limits)
      and found.route.gun == chosen.gun
      and found.doubt is :seen_after_finish(_, _)
  }

  spec is_theirs = every it in chosen.crossings { is_drawn_from(it, course, passages) }
  claim if is_theirs and result is some(found) {
    is_seen_after_finish(found.doubt, course, found.route, passages)
  }

  if chosen.time_at(course.finish()) is not none { return none }
  passage =
    try passages.filter(it => is_possible_finish(it, course, chosen, limits)).min_by(it => it.first)
  finish = Crossing { checkpoint: course.finish(), passage }
  route = chosen.before(passage.first).followed_by(finish)
  doubt = first_seen_after(passage.first, chosen)
  prove route.time_at(course.finish()) == passage.first
  prove every given_up in chosen.crossings {
    if given_up.passage.last >= passage.first {
      route.time_at(given_up.checkpoint) is none
        and every it in route.crossings { it.passage != given_up.passage }
    }
  }

  Recovery { route, doubt }
}

// The finish is the earliest that it could be, and just the passages that had ended before it stay.
pub spec fn ends_at_earliest(
  route: Route,
  course: Course,
  chosen: Route,
  passages: [Passage],
  limits: Limits,
) -> Bool {
  finish = route.crossings.last() else return false
  time = finish.passage.first
  finish.checkpoint == course.checkpoints.size - 1
    and passages.has(finish.passage)
    and could_be_finish(finish.passage, course, chosen, limits)
    and (every it in passages {
      it.first >= time or not could_be_finish(it, course, chosen, limits)
    })
    and route.crossings == chosen.crossings.filter(it => it.passage.last < time) + [finish]
}

// The passage is over the finish mat and isn't used. It was reached at a possible pace from the
// last checkpoint whose passage had ended by then, or else from the gun.
pub spec fn could_be_finish(
  passage: Passage,
  course: Course,
  route: Route,
  limits: Limits,
) -> Bool {
  finish = course.checkpoints[course.checkpoints.size - 1]
  (meters, span) = match route.crossings.last_where(it => it.passage.last < passage.first) {
    some(from) => (finish.meters - course.meters(from.checkpoint), passage.first - from.time())
    none => (finish.meters, passage.first - route.gun)
  }

  passage.mat == finish.mat
    and (every it in route.crossings { it.passage != passage })
    and limits.fastest * meters <= span <= limits.slowest * meters
}

fn is_possible_finish(passage: Passage, course: Course, route: Route, limits: Limits) -> Bool {
  claim result == could_be_finish(passage, course, route, limits)

  if passage.mat != course.finish_mat() { return false }
  if route.use_of(passage) is not none { return false }
  finish = Crossing { checkpoint: course.finish(), passage }
  leg_to(course, route.gun, route.before(passage.first).crossings, finish).is_possible(limits)
}

// A burst may begin before the finish, so this goes by its reads. If none is later, one came at the
// very instant of the finish.
pub fn first_seen_after(finished: Millis, chosen: Route) -> Doubt {
  claim result is :seen_after_finish(at, seen_at)
    and seen_at >= finished
    and any crossing in chosen.crossings {
      crossing.checkpoint == at and any it in crossing.passage.reads { it.time == seen_at }
    }

  seen = chosen.crossings.flat_map(
    crossing => crossing.passage.reads.map(it => (crossing.checkpoint, it.time))
  )
  (checkpoint, time) = seen.first_where(it => it.1 > finished)
    else seen.first_where(it => it.1 == finished)
    else panic("a finish that gives up nothing would have been chosen")
  :seen_after_finish(checkpoint, time)
}
