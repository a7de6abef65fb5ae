// The geometry of the charts, which have the time of day across and the distance up. Positions are
// percentages, so that a chart can take any shape while its text stays one size.
import ./rules/course { Course, start }
import ./rules/route { Route }
import ./rules/splits { split_at }
import ./rules/times { Millis, minute }
import ./rules/track { Track }

pub data Scale { from: Millis, to: Millis, meters: Int }

const margin = 2 * minute

// A scale that has room for these runners' guns, passages over the course and finishes, even
// those that are estimated or from a backup time.
pub fn scale_for(tracks: [Frozen<Track>], course: Course) -> Scale {
  var times = tracks.map(track => track.route.gun)
  for track in tracks {
    if split_at(course, track.route, course.finish()) is :measured(time) | :estimated(time) {
      times.push(time)
    }

    for passage in track.all_passages() {
      if course.has_mat(passage.mat) { times.extend([passage.first, passage.last]) }
    }
  }

  Scale {
    from: (times.min() else 0) - margin,
    to: (times.max() else 0) + margin,
    meters: course.meters(course.finish()),
  }
}

pub fn Scale.x(self, time: Millis) -> F64 { percent(time - @from, @to - @from) }

pub fn Scale.y(self, meters: Int) -> F64 { percent(@meters - meters, @meters) }

fn percent(part: Int, whole: Int) -> F64 { (F64(part) * 10_000.0 / F64(whole)).round() / 100.0 }

// Round times of day to label, of which there are at most `most`.
pub fn Scale.ticks(self, most: Int) -> List<Millis> {
  steps = [1, 5, 10, 15, 30, 60, 120, 240].map(minutes => minutes * minute)
  step = steps.first_where(it => @to - @from < it * most) else (720 * minute)
  first = @from.ceil_div(step)
  List.filled_by(@to.floor_div(step) - first + 1, at => (first + at) * step)
}

// The checkpoints whose names fit when they have to be `spacing` percent apart. Both ends always
// do.
pub fn Scale.labeled(self, course: Course, spacing: F64) -> List<Int> {
  var kept: List<Int> = [start], below = 100.0
  for at in 1..course.finish() {
    y = @y(course.meters(at))
    if below - y >= spacing and y >= spacing {
      kept.push(at)
      below = y
    }
  }

  kept + [course.finish()]
}

// The points of a line through a route's crossings, for an SVG polyline.
pub fn Scale.points(self, route: Route, course: Course) -> Text {
  route.crossings.map(it => "{@x(it.time())},{@y(course.meters(it.checkpoint))}").join(" ")
}

// The times and distances of the passages that weren't used. One on a mat that's crossed twice
// could have been at either distance, so it's at both.
pub fn unused_spots(track: Track, course: Course) -> List<(Millis, Int)> {
  track.all_passages()
    .filter(passage => track.route.use_of(passage) is none)
    .flat_map(
      passage => course.checkpoints
        .filter(it => it.mat == passage.mat)
        .map(it => (passage.first, it.meters))
    )
}

// At most `most` of the items, evenly spread.
pub fn thinned<T: Copy>(items: [T], most: Int) -> List<T> {
  count = min(items.size, most)
  List.filled_by(count, at => items[at * items.size / count])
}
