part of fair_play

spec fn choice_for(track: Track, course: Course, policy: Policy) -> Choice {
  Choice { course, gun: track.runner.wave.gun, passages: track.passages, limits: policy.limits }
}

// A crossing leaves room on the course for those before it and those after it.
proof fn leaves_room_before(route: Route, i: Int) {
  require 0 <= i < route.crossings.size
  claim route.crossings[i].checkpoint >= i

  if i > 0 { leaves_room_before(route, i - 1) }
}

proof fn leaves_room_after(route: Route, i: Int, count: Int) {
  require 0 <= i < route.crossings.size and every it in route.crossings { it.checkpoint < count }
  decreases route.crossings.size - i
  claim count - route.crossings[i].checkpoint >= route.crossings.size - i

  if i + 1 < route.crossings.size { leaves_room_after(route, i + 1, count) }
}

proof fn fills_in_order(route: Route, count: Int) {
  require 0 <= count <= Int.max_value() and every at in 0..count { route.time_at(at) is not none }
  claim route.crossings.size >= count and every i in 0..count { route.crossings[i].checkpoint == i }

  if count > 0 {
    fills_in_order(route, count - 1)
    prove route.time_at(count - 1) is not none
  }
}

spec fn is_whole(route: Route, course: Course) -> Bool {
  route.crossings.size == course.checkpoints.size
    and every i, it in route.crossings { it.checkpoint == i }
}

proof fn counts_impossible_legs(route: Route, size: Int, choice: Choice) {
  require is_whole(route, choice.course) and 0 <= size <= route.crossings.size
  claim (choice.merit(route.crossings[..size]).impossible_legs == 0) == every i in 1..size {
    (from, to) = (route.crossings[i - 1], route.crossings[i])
    meters = meters_between(choice.course, from, to)
    choice.limits.fastest * meters <= to.time() - from.time() <= choice.limits.slowest * meters
  }

  if size > 0 { counts_impossible_legs(route, size - 1, choice) }
}

proof fn best_is_believable(best: Route, way: Route, choice: Choice) {
  require choice.is_best(best) and choice.allows(way)
  require is_believable(choice.course, way, choice.limits)
  claim is_whole(best, choice.course) and is_believable(choice.course, best, choice.limits)

  spec count = choice.course.checkpoints.size
  fills_in_order(way, count)
  leaves_room_after(way, 0, count)
  prove is_whole(way, choice.course)
  prove choice.merit(best.crossings).is_no_worse_than(choice.merit(way.crossings))
  leaves_room_after(best, 0, count)
  prove every i, it in best.crossings { it.checkpoint == i } by {
    leaves_room_before(best, i)
    leaves_room_after(best, i, count)
  }

  counts_impossible_legs(way, count, choice)
  counts_impossible_legs(best, count, choice)
  prove keeps_pace(choice.course, best, choice.limits)
  prove every at in 0..count { best.time_at(at) == best.crossings[at].time() }
}

proof fn track_is_believable(track: Track, way: Route, choice: Choice) {
  require choice.passages == track.passages and choice.gun == track.runner.wave.gun
  require has_best_route(track, choice.course, choice.limits)
  require has_right_doubts(track, choice.course, choice.limits)
  require choice.allows(way) and is_believable(choice.course, way, choice.limits)
  claim choice.allows(track.route) and is_whole(track.route, choice.course)
  claim is_believable(choice.course, track.route, choice.limits)
  claim every it in track.doubts { it is :earlier_finish(_) }

  prove every best: Route {
    if choice.is_best(best) {
      is_whole(best, choice.course) and is_believable(choice.course, best, choice.limits)
    }
  } by {
    best_is_believable(best, way, choice)
  }

  prove choice.is_best(track.route)
}
