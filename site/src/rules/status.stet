// Whether a finish is official. One with any doubt is held until someone decides.
import json { Json }
import ./course { Course }
import ./doubts { Doubt }
import ./route { Route }
import ./settings { Settings }
import ./times { Millis }

// What a reviewer saw: the gun, the time that was accepted at each checkpoint, and the doubts.
pub data Evidence { gun: Millis, times: List<(Int, Millis)>, doubts: List<Doubt> }
pub Evidence is Json

pub fn Evidence.of(route: Route, doubts: [Doubt]) -> Evidence {
  claim result.gun == route.gun and result.doubts == doubts
  claim result.times.size == route.crossings.size
  claim every at, it in route.crossings { result.times[at] == (it.checkpoint, it.time()) }

  times = route.crossings.map(it => (it.checkpoint, it.time()))
  Evidence { gun: route.gun, times, doubts: doubts.list() }
}

// An acceptance lapses if the evidence changes. A disqualification stands until it's withdrawn.
pub type Decision = accepted(Evidence) | disqualified
pub Decision is Json

pub type Status = official(Millis) | held(Millis) | disqualified | no_finish | not_seen

// A status without its time. Runners are listed in this order.
pub table StatusKind | label: Str {
  official           | "Official"
  held               | "Held"
  no_finish          | "No finish"
  disqualified       | "Disqualified"
  not_seen           | "Not seen"
}

pub fn Status.kind(self) -> StatusKind {
  match self {
    :official(_) => :official
    :held(_) => :held
    :no_finish => :no_finish
    :disqualified => :disqualified
    :not_seen => :not_seen
  }
}

pub fn status_of(
  course: Course,
  route: Route,
  doubts: [Doubt],
  decision: read Decision?,
  settings: Settings,
) -> Status {
  spec is_cleared = doubts.is_empty() or decision == some(:accepted(Evidence.of(route, doubts)))
  spec has_finished = route.time_at(course.finish()) is not none and decision != some(:disqualified)
  claim (result is :official(_)) == (has_finished and is_cleared)
  claim (result is :held(_)) == (has_finished and not is_cleared)
  claim (result is :disqualified) == (decision == some(:disqualified))
  claim (result is :not_seen) == (route.crossings.is_empty() and decision != some(:disqualified))
  claim if result is :official(time) | :held(time) {
    time >= 0 and is_measured(time, course, route, settings)
  }

  if decision is some(:disqualified) { return :disqualified }
  if route.crossings.is_empty() { return :not_seen }
  finished = route.time_at(course.finish()) else return :no_finish
  began = if settings.basis == :chip { route.started() } else { route.gun }
  time = settings.rounding.apply(finished - began)
  is_accepted = decision is some(:accepted(seen)) and seen == Evidence.of(route, doubts)
  if doubts.is_empty() or is_accepted { :official(time) } else { :held(time) }
}

// The time ends at a real read in the passage that was accepted for the finish, and not an
// estimate.
pub spec fn is_measured(time: Millis, course: Course, route: Route, settings: Settings) -> Bool {
  began = match settings.basis {
    :chip => route.time_at(0) else route.gun
    :gun => route.gun
  }

  any finish in route.crossings {
    finish.checkpoint == course.checkpoints.size - 1
      and time == settings.rounding.apply(finish.passage.reads[0].time - began)
  }
}
