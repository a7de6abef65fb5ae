// Why the best route is believable if any is, and why a clean run is such a route.
part of fair_play

spec fn choice_for(track: Track, course: Course, policy: Policy) -> Choice {
  Choice { course, gun: track.runner.wave.gun, passages: track.passages, limits: policy.limits }
}

// A crossing leaves room on the course for those after it.
proof fn leaves_room_after(route: Route, i: Int, count: Int) {
  require 0 <= i < route.crossings.size and every it in route.crossings { it.checkpoint < count }
  decreases route.crossings.size - i
  claim count - route.crossings[i].checkpoint >= route.crossings.size - i

  if i + 1 < route.crossings.size { leaves_room_after(route, i + 1, count) }
}

proof fn fills_in_order(route: Route, count: Int) {
  require 0 <= count <= Int.max_value() and every at in 0..count { route.time_at(at) is not none }
  claim route.crossings.size >= count and every i in 0..count { route.crossings[i].checkpoint == i }

  if count > 0 { fills_in_order(route, count - 1) }
}

spec fn is_whole(route: Route, course: Course) -> Bool {
  route.crossings.size == course.checkpoints.size
    and every i, it in route.crossings { it.checkpoint == i }
}

proof fn counts_impossible_legs(route: Route, size: Int, choice: Choice) {
  require is_whole(route, choice.course) and 0 <= size <= route.crossings.size
  claim (choice.merit(route.crossings[..size]).impossible_legs == 0) == every i in 1..size {
    (from, to) = (route.crossings[i - 1], route.crossings[i])
    meters = meters_between(choice.course, from, to)
    choice.limits.fastest * meters <= to.time() - from.time() <= choice.limits.slowest * meters
  }

  if size > 0 { counts_impossible_legs(route, size - 1, choice) }
}

// The best route uses as many passages as `way`, so it's whole, and has no more impossible legs.
proof fn best_is_believable(best: Route, way: Route, choice: Choice) {
  require choice.is_best(best) and choice.allows(way)
  require is_believable(choice.course, way, choice.limits)
  claim is_whole(best, choice.course) and is_believable(choice.course, best, choice.limits)

  spec count = choice.course.checkpoints.size
  fills_in_order(way, count)
  prove choice.merit(best.crossings).is_no_worse_than(choice.merit(way.crossings))
  prove every i, it in best.crossings { it.checkpoint == i } by {
    leaves_room_after(best, i, count)
  }

  counts_impossible_legs(way, count, choice)
  counts_impossible_legs(best, count, choice)
}

proof fn track_is_believable(track: Track, way: Route, race: Race, policy: Policy) {
  spec choice = choice_for(track, race.course, policy)

  require has_best_route(track, choice.course, choice.limits)
  require has_right_doubts(track, race, policy)
  require choice.allows(way) and is_believable(choice.course, way, choice.limits)

  claim choice.allows(track.route) and is_whole(track.route, choice.course)
  claim is_believable(choice.course, track.route, choice.limits)
  claim every it in track.doubts {
    it is :earlier_finish(_) | :doubtful_start | :backup_disagrees(_)
  }

  prove every best: Route {
    if choice.is_best(best) {
      is_whole(best, choice.course) and is_believable(choice.course, best, choice.limits)
    }
  } by {
    best_is_believable(best, way, choice)
  }
}

proof fn believable_is_whole(way: Route, choice: Choice) {
  require choice.allows(way) and is_believable(choice.course, way, choice.limits)
  claim is_whole(way, choice.course)

  fills_in_order(way, choice.course.checkpoints.size)
}

proof fn takes_its_time(way: Route, at: Int, choice: Choice) {
  require is_whole(way, choice.course) and is_believable(choice.course, way, choice.limits)
  require 0 <= at < way.crossings.size
  claim way.crossings[at].time() - way.crossings[0].time()
    >= choice.limits.fastest * choice.course.checkpoints[at].meters

  if at > 0 { takes_its_time(way, at - 1, choice) }
}

// `way` is ahead of `route` at a checkpoint on the finish mat. If the route has that passage for an
// earlier lap, then `way` is ahead there too. So this ends at one that's unused, or by the start.
proof fn leads_to_earlier_finish(way: Route, at: Int, track: Track, race: Race, policy: Policy) {
  spec course = race.course
  spec route = track.route
  spec choice = choice_for(track, course, policy)
  spec facts = track.facts(race, policy)

  require choice.allows(way) and is_whole(way, course) and is_believable(course, way, choice.limits)
  require choice.allows(route) and is_whole(route, course)
  require 0 < at < course.checkpoints.size
  require course.checkpoints[at].mat == course.finish_mat()
  require way.crossings[at].time() < route.crossings[at].time()
  decreases at

  claim any it in track.passages { is_earlier_finish(it, facts) }

  spec passage = way.crossings[at].passage
  if route.use_of(passage) is some(lap) and lap > 0 {
    leads_to_earlier_finish(way, lap, track, race, policy)
  } else {
    takes_its_time(way, at, choice)
    prove route.time_at(start) == route.crossings[0].time()
    prove route.time_at(course.finish()) is some(finished) and passage.first < finished
    prove is_in_reach(passage, way.crossings[0].time(), facts)
    prove is_earlier_finish(passage, facts)
  }
}

spec fn is_in_order(run: [Read]) -> Bool {
  every later in 0..run.size {
    every earlier in 0..later { run[earlier].time < run[later].time }
  }
}

spec fn is_just(passage: Passage, it: Read) -> Bool {
  passage.mat == it.mat and passage.first == it.time and passage.last == it.time
}

// Each read has a passage to itself, and there are no others.
spec fn pair_up(passages: [Passage], run: [Read]) -> Bool {
  (every passage in passages {
    any it in run { is_just(passage, it) }
  })
    and (every it in run {
      any passage in passages { is_just(passage, it) }
    })
    and every a in passages {
      every b in passages { a.mat != b.mat or a.first != b.first or a == b }
    }
}

proof fn is_one_instant(passage: Passage, i: Int, gap: Millis) {
  require 0 <= i < passage.reads.size and is_unbroken(passage, gap)
  require every a in passage.reads {
    every b in passage.reads { a.time >= b.time or b.time - a.time > gap }
  }

  claim passage.reads[i].time == passage.first

  if i > 0 { is_one_instant(passage, i - 1, gap) }
}

proof fn passages_are_the_reads(
  run: [Read],
  reads: [Read],
  track: Track,
  course: Course,
  policy: Policy,
) {
  require is_permutation(run, reads) and loses_no_read(reads, track, policy)
  require is_clean(run, track.runner.wave.gun, course, policy)
  claim is_in_order(run) and pair_up(track.passages, run)

  prove every later in 0..run.size {
    every earlier in 0..later { run[earlier].time < run[later].time }
  }

  prove track.struck.first() is none

  prove every passage in track.passages { passage.first == passage.last } by {
    is_one_instant(passage, passage.reads.size - 1, policy.gap)
  }

  prove every passage in track.passages {
    every it in passage.reads { run.has(it) and is_just(passage, it) }
  }
}

spec fn follows(route: Route, run: [Read]) -> Bool {
  route.crossings.size <= run.size
    and every i, it in route.crossings { it.checkpoint == i and is_just(it.passage, run[i]) }
}

proof fn run_is_a_route(run: [Read], size: Int, choice: Choice) {
  require 0 <= size <= run.size and run.size == choice.course.checkpoints.size
  require Int.min_value() <= choice.gun <= run[0].time
  require is_in_order(run) and pair_up(choice.passages, run)
  require every at, it in run { it.mat == choice.course.checkpoints[at].mat }
  claim any way: Route {
    way.crossings.size == size and choice.allows(way) and follows(way, run)
  }

  if size == 0 {
    prove choice.allows(Route(choice.gun))
  } else {
    run_is_a_route(run, size - 1, choice)
    if choice.passages.first_where(it => is_just(it, run[size - 1])) is some(passage) {
      spec next = Crossing { checkpoint: size - 1, passage }
      prove every before: Route {
        if before.crossings.size == size - 1 and choice.allows(before) and follows(before, run) {
          any way: Route {
            way.crossings.size == size and choice.allows(way) and follows(way, run)
          }
        }
      } by {
        prove choice.allows(before.followed_by(next)) and follows(before.followed_by(next), run)
      }
    }
  }
}

// Times that increase, and are as many as the run's, can only be the run's own in order.
proof fn is_no_later(route: Route, run: [Read], i: Int) {
  require 0 <= i < run.size and route.crossings.size == run.size and is_in_order(run)
  require every crossing in route.crossings {
    any it in run { is_just(crossing.passage, it) }
  }

  decreases run.size - i
  claim route.crossings[i].passage.first <= run[i].time

  if i + 1 < run.size { is_no_later(route, run, i + 1) }
}

proof fn run_is_believable(way: Route, run: [Read], course: Course, policy: Policy) {
  require is_clean(run, way.gun, course, policy)
    and way.crossings.size == run.size
    and follows(way, run)
  claim is_believable(course, way, policy.limits)

  prove every at, it in way.crossings { it.checkpoint == at and it.time() == run[at].time }
  prove every at in 0..run.size { way.time_at(at) == way.crossings[at].time() }
}

proof fn track_is_the_run(run: [Read], track: Track, race: Race, policy: Policy) {
  spec course = race.course

  require is_clean(run, track.runner.wave.gun, course, policy)
  require is_in_order(run) and pair_up(track.passages, run)
  require has_best_route(track, course, policy.limits)
  require has_right_doubts(track, race, policy)

  claim every at, it in run { track.route.time_at(at) == it.time }
  claim every it in track.doubts {
    it is :backup_disagrees(_)
      or (could_be_back(run[0].time - track.runner.wave.gun, course, policy)
        and it == :earlier_finish(run[0].time))
  }

  spec choice = choice_for(track, course, policy)
  spec route = track.route
  spec is_found = choice.allows(route) and is_whole(route, course) and every it in track.doubts {
    it is :earlier_finish(_) | :doubtful_start | :backup_disagrees(_)
  }

  run_is_a_route(run, run.size, choice)
  prove every way: Route {
    if way.crossings.size == run.size and choice.allows(way) and follows(way, run) { is_found }
  } by {
    run_is_believable(way, run, course, policy)
    track_is_believable(track, way, race, policy)
  }

  uses_every_passage(route, run, choice)
}

proof fn uses_every_passage(route: Route, run: [Read], choice: Choice) {
  require choice.allows(route)
    and is_whole(route, choice.course)
    and run.size == route.crossings.size
  require is_in_order(run) and pair_up(choice.passages, run)
  claim every at, it in run { route.time_at(at) == it.time }
  claim every passage in choice.passages {
    any it in route.crossings { it.passage == passage }
  }

  prove every i, it in run { is_just(route.crossings[i].passage, it) } by {
    is_no_later(route, run, i)
  }
}

proof fn disputes_are_disagreements(
  backups: [Read],
  track: Track,
  finished: Millis,
  course: Course,
  policy: Policy,
) {
  require holds_backups(backups, track, policy) and track.route.time_at(course.finish()) == finished
  claim every it in backups {
    not disputes(it, finished, policy)
      or (track.backups.has(it)
        and disagrees(it.time, course, track.route, policy.tolerance_seconds))
  }

  claim every it in track.backups {
    not disagrees(it.time, course, track.route, policy.tolerance_seconds)
      or (backups.has(it) and disputes(it, finished, policy))
  }
}
