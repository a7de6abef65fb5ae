// The missed checkpoints and the impossible paces, as two lists.
import fields
import ./rules/course { Course }
import ./rules/doubts { Doubt }
import ./rules/splits { split_at }
import ./rules/standings { Outcome }
import ./rules/status { StatusKind }
import ./rules/times { Millis }
import ./wording { leg_name }

// The estimate counts from the runner's own start. In both lists, `status` and `kind` are as in a
// `listing.Entry`.
pub data Miss {
  bib: Text,
  name: Text,
  checkpoint: Text,
  meters: Int,
  estimate: Millis?,
  status: Text,
  kind: StatusKind,
}

pub Miss is fields.Fields

pub data OddPace {
  bib: Text,
  name: Text,
  leg: Text,
  to: Int,
  meters: Int,
  span: Millis,
  pace: Millis,
  fault: Text,
  status: Text,
  kind: StatusKind,
}

pub OddPace is fields.Fields

// These are in the order of the course, so that a mat that failed stands out.
pub fn misses(outcomes: [Outcome], course: Course) -> List<Miss> {
  claim result.size == outcomes.sum(it => it.track.doubts.count(doubt => doubt is :missed(_)))
  claim every outcome in outcomes {
    every doubt in outcome.track.doubts {
      doubt is not :missed(_) or any it in result { it.reports(doubt, outcome, course) }
    }
  }

  claim every it in result {
    any outcome in outcomes {
      any doubt in outcome.track.doubts { it.reports(doubt, outcome, course) }
    }
  }

  var found = List<Miss>()
  for outcome in outcomes {
    (runner, route) = (outcome.track.runner, outcome.track.route)
    for doubt in outcome.track.doubts {
      :missed(at) = doubt else continue
      found.push(Miss {
        bib: runner.bib,
        name: runner.name,
        checkpoint: course.name(at),
        meters: course.meters(at),
        estimate: if split_at(course, route, at) is :estimated(time) {
          time - route.started()
        } else {
          none
        },
        status: outcome.status.kind().label,
        kind: outcome.status.kind(),
      })
    }
  }

  found.sorted_by(it => it.meters)
}

spec fn Miss.reports(self, doubt: Doubt, outcome: Outcome, course: Course) -> Bool {
  :missed(at) = doubt else return false
  @bib == outcome.track.runner.bib and course.checkpoints.get(at)?.name == @checkpoint
}

// The fastest come first.
pub fn odd_paces(outcomes: [Outcome], course: Course) -> List<OddPace> {
  claim result.size
    == outcomes.sum(it => it.track.doubts.count(doubt => doubt is :too_fast(_) | :too_slow(_)))
  claim every outcome in outcomes {
    every doubt in outcome.track.doubts {
      doubt is not :too_fast(_) | :too_slow(_) or any it in result { it.reports(doubt, outcome) }
    }
  }

  claim every it in result {
    any outcome in outcomes {
      any doubt in outcome.track.doubts { it.reports(doubt, outcome) }
    }
  }

  var found = List<OddPace>()
  for outcome in outcomes {
    for doubt in outcome.track.doubts {
      (leg, fault) = match doubt {
        :too_fast(fast) => (fast, "Too fast")
        :too_slow(slow) => (slow, "Too slow")
        else => continue
      }

      found.push(OddPace {
        bib: outcome.track.runner.bib,
        name: outcome.track.runner.name,
        leg: leg_name(leg, course),
        to: leg.to,
        meters: leg.meters,
        span: leg.span,
        pace: leg.pace(),
        fault,
        status: outcome.status.kind().label,
        kind: outcome.status.kind(),
      })
    }
  }

  found.sorted_by(it => it.pace)
}

spec fn OddPace.reports(self, doubt: Doubt, outcome: Outcome) -> Bool {
  (leg, fault) = match doubt {
    :too_fast(fast) => (fast, "Too fast")
    :too_slow(slow) => (slow, "Too slow")
    else => return false
  }

  @bib == outcome.track.runner.bib
    and @fault == fault
    and (@to, @meters, @span) == (leg.to, leg.meters, leg.span)
}
