// Steps 1 to 5 together, from a race's raw reads to each runner's route and the doubts about it.
import ./chips { Chips }
import ./choose { choose_route, is_drawn_from }
import ./clocks { Clock, correct_reads }
import ./course { Course }
import ./doubts { Doubt, doubts_about, is_believable }
import ./legs { Limits }
import ./passages { Passage, collapse }
import ./reads { Read }
import ./route { Route }
import ./runners { Runner }
import ./times { Millis }

pub data Race {
  course: Course,
  // The gun of the first wave that's listed, which says where the race's day begins.
  gun: Millis,
  runners: List<Runner>,
  chips: Chips,
  clocks: Map<Text, Clock>,
  reads: List<Read>,
}

pub data Track { runner: Runner, passages: List<Passage>, route: Route, doubts: List<Doubt> }

// A track is shared by every list that mentions its runner, so it's frozen and not copied.
pub data Tracking { tracks: List<Frozen<Track>>, unclaimed: List<Read> }

pub fn track_race(race: Race, gap: Millis, limits: Limits) -> Tracking {
  claim result.tracks.size == race.runners.size

  // Runners are only ever timed by reads of a chip that they were wearing.
  claim every track in result.tracks {
    every crossing in track.route.crossings {
      every it in crossing.passage.reads { race.chips.wearer(it) == track.runner.bib }
    }
  }

  dealt = race.chips.deal(correct_reads(race.reads, race.clocks, race.gun))
  var tracks = List<Frozen<Track>>()
  for runner in race.runners {
    reads = dealt.by_bib.get(runner.bib) else []
    tracks.push(Frozen.of(track_runner(runner, reads, race.course, gap, limits)))
  }

  Tracking { tracks, unclaimed: dealt.unclaimed }
}

fn track_runner(
  runner: Runner,
  reads: [Read],
  course: Course,
  gap: Millis,
  limits: Limits,
) -> Track {
  claim result.runner == runner and result.route.gun == runner.wave.gun
  claim every crossing in result.route.crossings {
    is_drawn_from(crossing, course, result.passages)
      and every it in crossing.passage.reads { reads.has(it) }
  }

  claim if result.doubts.is_empty() and result.route.time_at(course.finish()) is not none {
    is_believable(course, result.route, limits)
  }

  passages = collapse(reads, gap)
  route = choose_route(course, runner.wave.gun, passages, limits)
  Track { runner, doubts: doubts_about(course, route, passages, limits), passages, route }
}
