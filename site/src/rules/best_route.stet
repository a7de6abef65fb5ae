// What makes one route better than another. This is for the claims of `choose_route`, and never
// runs.
import ./choose { is_drawn_from }
import ./course { Course, start }
import ./legs { Limits }
import ./passages { Passage }
import ./route { Crossing, Route }
import ./times { Millis }

// All that one runner's route is chosen from.
pub spec data Choice { course: Course, gun: Millis, passages: [Passage], limits: Limits }

pub spec fn Choice.allows(self, route: Route) -> Bool {
  route.gun == @gun and every it in route.crossings { is_drawn_from(it, @course, @passages) }
}

pub spec fn Choice.is_best(self, route: Route) -> Bool {
  @allows(route) and every other: Route {
    not @allows(other) or @merit(route.crossings).is_no_worse_than(@merit(other.crossings))
  }
}

pub spec data Merit { used: Int = 0, impossible_legs: Int = 0, skipped: Int = 0, strain: Int = 0 }

// The most passages win, then the fewest impossible legs, the fewest skips and the least strain.
pub spec fn Merit.is_no_worse_than(self, other: Merit) -> Bool {
  if @used != other.used { return @used > other.used }
  if @impossible_legs != other.impossible_legs { return @impossible_legs < other.impossible_legs }
  if @skipped != other.skipped { return @skipped < other.skipped }
  @strain <= other.strain
}

pub spec fn Merit.plus(self, other: Merit) -> Merit {
  Merit {
    used: @used + other.used,
    impossible_legs: @impossible_legs + other.impossible_legs,
    skipped: @skipped + other.skipped,
    strain: @strain + other.strain,
  }
}

pub spec fn Choice.merit(self, crossings: [Crossing]) -> Merit {
  claim result.used == crossings.size and result.impossible_legs >= 0
  claim result.skipped == (crossings.last()?.checkpoint else -1) + 1 - crossings.size

  last = crossings.last() else return Merit {}
  before = crossings[..crossings.size - 1]
  @merit(before).plus(merit_of_step(before.last(), last, @course, @gun, @limits))
}

// What it adds to go on to `to`, from a crossing or else from the gun.
pub spec fn merit_of_step(
  from: Crossing?,
  to: Crossing,
  course: Course,
  gun: Millis,
  limits: Limits,
) -> Merit {
  skipped = to.checkpoint - (from?.checkpoint else -1) - 1
  if to.checkpoint == start { return Merit { used: 1, skipped } }

  meters = meters_at(to.checkpoint, course) - meters_at(from?.checkpoint else start, course)
  span = to.time() - (from?.time() else gun)
  is_possible = limits.fastest * meters <= span <= limits.slowest * meters
  Merit {
    used: 1,
    impossible_legs: if is_possible { 0 } else { 1 },
    skipped,
    strain: if meters == 0 { 0 } else { span * span / meters },
  }
}

spec fn meters_at(checkpoint: Int, course: Course) -> Int {
  course.checkpoints.get(checkpoint)?.meters else 0
}
