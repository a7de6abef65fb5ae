// Why keeping one best route for each crossing is enough to find the best of all.
part of choose

// The search has tried every passage at the checkpoints before `at`, and the first `done` there.
spec fn has_reached(at: Int, done: Int, candidates: [Candidate], choice: Choice) -> Bool {
  are_sound(candidates, choice) and every it: Crossing {
    is_tried = it.checkpoint < at
      or (it.checkpoint == at
        and any i, passage in choice.passages { i < done and passage == it.passage })
    if is_tried and is_drawn_from(it, choice.course, choice.passages) {
      is_settled(it, candidates, choice)
    }
  }
}

// The first is the empty route, and each one's cost is its route's merit.
spec fn are_sound(candidates: [Candidate], choice: Choice) -> Bool {
  candidates.size > 0 and candidates[0].route.crossings.is_empty() and every it in candidates {
    choice.allows(it.route)
      and merit_in(it.cost, choice.passages.size) == choice.merit(it.route.crossings)
  }
}

// For comparing one runner's costs, any `passage_count` will do.
spec fn merit_in(cost: Cost, passage_count: Int) -> Merit {
  Merit {
    used: passage_count - cost.unused_passages,
    impossible_legs: cost.impossible_legs,
    skipped: cost.skipped_checkpoints,
    strain: cost.strain,
  }
}

// However a candidate is extended to `next`, one that already ends there is no worse.
spec fn is_settled(next: Crossing, candidates: [Candidate], choice: Choice) -> Bool {
  every it in candidates {
    if it.route.can_take(next) {
      any best in candidates { beats(best.route, it.route, next, choice) }
    }
  }
}

spec fn beats(best: Route, route: Route, next: Crossing, choice: Choice) -> Bool {
  step = merit_of_step(route.crossings.last(), next, choice.course, choice.gun, choice.limits)
  best.crossings.last() == next
    and choice.merit(best.crossings).is_no_worse_than(choice.merit(route.crossings).plus(step))
}

spec fn counts_its_skips(it: Candidate) -> Bool {
  crossings = it.route.crossings
  it.cost.skipped_checkpoints == (crossings.last()?.checkpoint else -1) + 1 - crossings.size
}

spec fn merit_with(it: Candidate, next: Crossing, course: Course, limits: Limits) -> Merit {
  merit_in(it.cost, 0)
    .plus(merit_of_step(it.route.crossings.last(), next, course, it.route.gun, limits))
}

// `best` is the cheapest way to extend one of the candidates to `next`.
spec fn is_best_ending_at(
  best: Candidate,
  next: Crossing,
  earlier: [Candidate],
  course: Course,
  limits: Limits,
) -> Bool {
  (any it in earlier {
    it.route.can_take(next)
      and best.route.gun == it.route.gun
      and best.route.crossings == it.route.crossings + [next]
      and merit_in(best.cost, 0) == merit_with(it, next, course, limits)
  })
    and every it in earlier {
      not it.route.can_take(next)
        or merit_in(best.cost, 0).is_no_worse_than(merit_with(it, next, course, limits))
    }
}

proof fn best_settles_its_crossing(
  best: Candidate,
  next: Crossing,
  earlier: [Candidate],
  choice: Choice,
) {
  require are_sound(earlier, choice) and is_drawn_from(next, choice.course, choice.passages)
  require is_best_ending_at(best, next, earlier, choice.course, choice.limits)
  claim are_sound(earlier + [best], choice) and is_settled(next, earlier + [best], choice)

  prove merit_in(best.cost, choice.passages.size) == choice.merit(best.route.crossings)
  prove every it in earlier {
    if it.route.can_take(next) { beats(best.route, it.route, next, choice) }
  }
}

// A new candidate ends too far along to be extended to any crossing that has been tried.
proof fn best_advances(
  at: Int,
  done: Int,
  best: Candidate,
  next: Crossing,
  earlier: [Candidate],
  choice: Choice,
) {
  require has_reached(at, done, earlier, choice)
  require next.checkpoint == at and choice.passages.get(done) == next.passage
  require is_drawn_from(next, choice.course, choice.passages)
  require is_best_ending_at(best, next, earlier, choice.course, choice.limits)
  claim has_reached(at, done + 1, earlier + [best], choice)

  best_settles_its_crossing(best, next, earlier, choice)
}

// Once every crossing is settled, some candidate ends where the first `size` crossings of `other`
// do, and is no worse.
proof fn is_matched(other: Route, size: Int, candidates: [Candidate], choice: Choice) {
  require 0 <= size <= other.crossings.size and other.gun == choice.gun
  require every it in candidates { it.route.gun == choice.gun }
  require any it in candidates { it.route.crossings.is_empty() }
  require every it in other.crossings { is_settled(it, candidates, choice) }

  spec so_far = other.crossings[..size]
  claim any it in candidates {
    it.route.crossings.last() == so_far.last()
      and choice.merit(it.route.crossings).is_no_worse_than(choice.merit(so_far))
  }

  if size > 0 { is_matched(other, size - 1, candidates, choice) }
}

proof fn cheapest_is_best(candidates: [Candidate], choice: Choice) {
  require has_reached(choice.course.checkpoints.size, 0, candidates, choice)
  claim every cheapest in candidates {
    if every it in candidates { cheapest.cost <= it.cost } { choice.is_best(cheapest.route) }
  }

  prove every other: Route {
    if choice.allows(other) {
      any it in candidates {
        merit_in(it.cost, choice.passages.size).is_no_worse_than(choice.merit(other.crossings))
      }
    }
  } by {
    is_matched(other, other.crossings.size, candidates, choice)
  }
}
