// A runner's time at each checkpoint, for display. Nothing that decides a result imports this file.
import ./course { Course, start }
import ./route { Route }
import ./times { Millis }

pub type Split = measured(Millis) | estimated(Millis) | unknown

pub fn split_at(course: Course, route: Route, checkpoint: Int) -> Split {
  claim match result {
    :measured(time) => route.time_at(checkpoint) == time
    else => route.time_at(checkpoint) is none
  }

  if route.time_at(checkpoint) is some(time) { return :measured(time) }
  if estimate(course, route, checkpoint) is some(time) { :estimated(time) } else { :unknown }
}

data Point { meters: Int, time: Millis }

// A missed checkpoint assumes an even pace between its neighbors. A missed finish, straight after a
// checkpoint that was reached, assumes the pace so far.
fn estimate(course: Course, route: Route, checkpoint: Int) -> Millis? {
  if checkpoint == start { return none }
  origin = Point { meters: 0, time: route.started() }
  points =
    route.crossings.map(it => Point { meters: course.meters(it.checkpoint), time: it.time() })
  meters = course.meters(checkpoint)
  behind = points.last_where(point => point.meters < meters) else origin
  if points.first_where(point => point.meters > meters) is some(ahead) {
    return along(behind, ahead, meters)
  }

  is_last_stretch = checkpoint == course.finish() and behind.meters == course.meters(checkpoint - 1)
  if is_last_stretch and behind.meters > 0 { along(origin, behind, meters) } else { none }
}

fn along(a: Point, b: Point, meters: Int) -> Millis {
  a.time + (b.time - a.time) * (meters - a.meters) / (b.meters - a.meters)
}
