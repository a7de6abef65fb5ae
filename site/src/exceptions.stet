// The missed checkpoints and the impossible paces, as two lists.
import fields
import ./listing { status_label }
import ./rules/course { Course }
import ./rules/splits { split_at }
import ./rules/standings { Outcome }
import ./rules/times { Millis }
import ./wording { leg_name }

// The estimate counts from the runner's own start.
pub data Miss {
  bib: Text,
  name: Text,
  checkpoint: Text,
  meters: Int,
  estimate: Millis?,
  status: Text,
}

pub Miss is fields.Fields

pub data OddPace {
  bib: Text,
  name: Text,
  leg: Text,
  to: Int,
  meters: Int,
  span: Millis,
  pace: Millis,
  fault: Text,
  status: Text,
}

pub OddPace is fields.Fields

// These are in the order of the course, so that a mat that failed stands out.
pub fn misses(outcomes: [Outcome], course: Course) -> List<Miss> {
  var found = List<Miss>()
  for outcome in outcomes {
    (runner, route) = (outcome.track.runner, outcome.track.route)
    for doubt in outcome.track.doubts {
      :missed(at) = doubt else continue
      found.push(Miss {
        bib: runner.bib,
        name: runner.name,
        checkpoint: course.name(at),
        meters: course.meters(at),
        estimate: if split_at(course, route, at) is :estimated(time) {
          time - route.started()
        } else {
          none
        },
        status: status_label(outcome.status).1,
      })
    }
  }

  found.sorted_by(it => it.meters)
}

// The fastest come first.
pub fn odd_paces(outcomes: [Outcome], course: Course) -> List<OddPace> {
  var found = List<OddPace>()
  for outcome in outcomes {
    for doubt in outcome.track.doubts {
      (leg, fault) = match doubt {
        :too_fast(fast) => (fast, "Too fast")
        :too_slow(slow) => (slow, "Too slow")
        else => continue
      }

      found.push(OddPace {
        bib: outcome.track.runner.bib,
        name: outcome.track.runner.name,
        leg: leg_name(leg, course),
        to: leg.to,
        meters: leg.meters,
        span: leg.span,
        pace: leg.pace(),
        fault,
        status: status_label(outcome.status).1,
      })
    }
  }

  found.sorted_by(it => it.pace)
}
