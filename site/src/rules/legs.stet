// A leg runs from one accepted crossing to the next, past any checkpoints that were missed.
import json { Json }
import ./course { Course, start }
import ./route { Crossing, Route }
import ./times { Millis }

pub data Leg { from: Int, to: Int, meters: Int, span: Millis }
pub Leg is Json

// A pace is in seconds for each kilometer, which is the same as milliseconds for each meter.
pub type Pace = Int where 30 <= it < 3600

pub data Limits { fastest: Pace = 150, slowest: Pace = 900 } where fastest < slowest
pub Limits is Json

pub fn Leg.is_too_fast(self, limits: Limits) -> Bool { @span < limits.fastest * @meters }

pub fn Leg.is_too_slow(self, limits: Limits) -> Bool { @span > limits.slowest * @meters }

pub fn Leg.is_possible(self, limits: Limits) -> Bool {
  not @is_too_fast(limits) and not @is_too_slow(limits)
}

// The time for each kilometer, to the nearest second.
pub fn Leg.pace(self) -> Millis { (@span + @meters / 2) / @meters * 1000 }

// The leg that ends at `next`. With no crossing before it, that begins at the gun.
pub fn leg_to(course: Course, gun: Millis, before: [Crossing], next: Crossing) -> Leg {
  from = before.last()?.checkpoint else start
  Leg {
    from,
    to: next.checkpoint,
    meters: course.meters(next.checkpoint) - course.meters(from),
    span: next.time() - (before.last()?.time() else gun),
  }
}

pub fn legs_of(course: Course, route: Route) -> List<Leg> {
  claim every i in 1..route.crossings.size {
    (from, to) = (route.crossings[i - 1], route.crossings[i])
    any leg in result {
      leg.meters == meters_between(course, from, to) and leg.span == to.time() - from.time()
    }
  }

  claim every leg in result { is_leg_of(leg, course, route) and leg.meters > 0 }
  claim every leg: Leg { result.has(leg) or not is_leg_of(leg, course, route) }

  var legs = List<Leg>()
  for at, crossing in route.crossings {
    if crossing.checkpoint == start { continue }
    legs.push(leg_to(course, route.gun, route.crossings[..at], crossing))
  }

  legs
}

pub spec fn meters_between(course: Course, from: Crossing, to: Crossing) -> Int {
  (course.checkpoints.get(to.checkpoint)?.meters else 0)
    - (course.checkpoints.get(from.checkpoint)?.meters else 0)
}

pub spec fn is_leg_of(leg: Leg, course: Course, route: Route) -> Bool {
  leg.to != start and any i in 0..route.crossings.size { is_leg_to(leg, i, course, route) }
}

// The leg ends at the route's crossing `i`, and begins at the one before or else at the gun.
spec fn is_leg_to(leg: Leg, i: Int, course: Course, route: Route) -> Bool {
  to = route.crossings.get(i) else return false
  leg.to == to.checkpoint and match route.crossings.get(i - 1) {
    some(from) => leg.from == from.checkpoint
      and leg.meters == meters_between(course, from, to)
      and leg.span == to.time() - from.time()
    none => leg.from == start
      and leg.meters == course.checkpoints.get(to.checkpoint)?.meters
      and leg.span == to.time() - route.gun
  }
}
