// Step 4: choose the most believable route through a runner's passages.
//
// For each way to take a passage as a checkpoint, this finds the best route that ends there, by
// extending one of those that end at an earlier checkpoint.
import ./best_route { Choice, Merit, merit_of_step }
import ./course { Course, start }
import ./legs { Limits, leg_to }
import ./passages { Passage }
import ./route { Crossing, Route }
import ./times { Millis }

part proofs/choose

// Routes are compared by these fields in order, and less is better.
data Cost {
  // This comes first so that a checkpoint is never given up just to hide an impossible pace.
  unused_passages: Int,
  impossible_legs: Int = 0,
  skipped_checkpoints: Int = 0,
  // The sum of each leg's time squared over its length. It's least for the latest start, the
  // earliest finish and an even pace between them, which also tells the two crossings of one mat
  // apart.
  strain: Int = 0,
}

Cost is Ordered

data Candidate { route: Route, cost: Cost }

pub fn choose_route(course: Course, gun: Millis, passages: [Passage], limits: Limits) -> Route {
  claim result.gun == gun
  claim every it in result.crossings { is_drawn_from(it, course, passages) }
  spec choice = Choice { course, gun, passages, limits }
  claim choice.is_best(result)

  var candidates =
    [Candidate { route: Route(gun), cost: Cost { unused_passages: passages.size } }].list()
  for at, checkpoint in course.checkpoints {
    for done, passage in passages {
      // The proof can find this by itself, but it's the idea of the search.
      invariant has_reached(at, done, candidates, choice)

      if passage.mat != checkpoint.mat { continue }
      next = Crossing { checkpoint: at, passage }
      best = best_ending_at(next, candidates, course, limits) else continue
      proof best_advances(at, done, best, next, candidates, choice)
      candidates.push(best)
    }
  }

  proof cheapest_is_best(candidates, choice)
  candidates.min_by(it => it.cost)?.route else panic("the empty route is always a candidate")
}

// The crossing is one of the runner's own passages, over the mat that lies at its checkpoint.
pub spec fn is_drawn_from(crossing: Crossing, course: Course, passages: [Passage]) -> Bool {
  0 <= crossing.checkpoint < course.checkpoints.size
    and passages.has(crossing.passage)
    and course.checkpoints[crossing.checkpoint].mat == crossing.passage.mat
}

fn best_ending_at(
  next: Crossing,
  earlier: [Candidate],
  course: Course,
  limits: Limits,
) -> Candidate? {
  proved require every it in earlier { counts_its_skips(it) }
  claim (result is none) == every it in earlier { not it.route.can_take(next) }
  claim if result is some(found) { is_best_ending_at(found, next, earlier, course, limits) }

  // The longest routes come last, and once one is found the shorter ones needn't be costed. On a
  // course of many laps, that's nearly all of them.
  var best: (Cost, Int)? = none
  for at, candidate in reverse earlier {
    if best is some((least, _)) and candidate.cost.unused_passages - 1 > least.unused_passages {
      continue
    }

    if not candidate.route.can_take(next) { continue }
    cost = candidate.cost_with(next, course, limits)
    if best is none or best is some((least, _)) and cost <= least { best = (cost, at) }
  }

  (least, chosen) = try best
  Candidate { route: earlier[chosen].route.followed_by(next), cost: least }
}

fn Candidate.cost_with(self, next: Crossing, course: Course, limits: Limits) -> Cost {
  claim if counts_its_skips(self) {
    merit_in(result, 0) == merit_with(self, next, course, limits)
  }

  var cost = Cost { ..@cost, unused_passages: @cost.unused_passages - 1 }
  cost.skipped_checkpoints = next.checkpoint - @route.crossings.size
  if next.checkpoint == start { return cost }

  leg = leg_to(course, @route.gun, @route.crossings, next)
  if not leg.is_possible(limits) { cost.impossible_legs += 1 }
  cost.strain += leg.span * leg.span / leg.meters
  cost
}
