// The three kinds of doubtful start, by the names that README.md gives them. Each is found by one
// function, and defined by the spec function after it.
import ./course { start }
import ./facts { Facts, is_in_reach }
import ./passages { Passage }
import ./route { Crossing }
import ./times { Millis }

// Any number of these may apply to one start. Each has what the runner's card says of it.
pub data StartReasons {
  // The start's first read.
  late_start: Millis? = none,
  // The checkpoint that the start may really have been.
  missed_lap: Int? = none,
  // When they may really have started.
  earlier_wave: Millis? = none,
}

pub fn reasons_to_doubt_start(facts: Facts) -> StartReasons {
  claim are_the_reasons(result, facts)

  StartReasons {
    late_start: late_start(facts),
    missed_lap: missed_lap(facts),
    earlier_wave: earlier_wave(facts),
  }
}

// Each reason is given just when it applies.
pub spec fn are_the_reasons(reasons: StartReasons, facts: Facts) -> Bool {
  crossings = facts.route.crossings
  (reasons.late_start is none) == (every it in crossings { not is_late_start(it, facts) })
    and (reasons.missed_lap is none) == (every it in crossings { not is_missed_lap(it, facts) })
    and (reasons.earlier_wave is none) == (every it in crossings { not is_earlier_wave(it, facts) })
    and (reasons.late_start is none or any it in crossings {
      it.passage.first == reasons.late_start and is_late_start(it, facts)
    })
}

pub spec fn is_doubtful_start(it: Crossing, facts: Facts) -> Bool {
  is_late_start(it, facts) or is_missed_lap(it, facts) or is_earlier_wave(it, facts)
}

fn late_start(facts: Facts) -> Millis? {
  claim (result is none) == every it in facts.route.crossings { not is_late_start(it, facts) }
  claim result is none
    or any it in facts.route.crossings { it.passage.first == result and is_late_start(it, facts) }

  began = try finishers_start(facts)
  if began.mat != facts.course.finish_mat() { return none }
  if began.first - facts.route.gun < facts.fastest_lap() { return none }
  began.first
}

// It's on the finish's mat, and so long after their gun that it may have been their finish or the
// end of a lap.
pub spec fn is_late_start(it: Crossing, facts: Facts) -> Bool {
  is_finishers_start(it, facts)
    and it.passage.mat == facts.course.finish_mat()
    and is_in_reach(it.passage, facts.route.gun, facts)
}

fn missed_lap(facts: Facts) -> Int? {
  claim (result is none) == every it in facts.route.crossings { not is_missed_lap(it, facts) }

  Facts { course, limits, route, .. } = facts
  began = try finishers_start(facts)
  lap = try course.checkpoints.find_where(it => it.mat == began.mat and it.meters > 0)
  if began.first - route.gun < limits.fastest * course.meters(lap) { return none }
  for at, checkpoint in course.checkpoints {
    if checkpoint.mat == began.mat and route.time_at(at) is none { return lap }
  }

  none
}

// It's on the mat of a checkpoint that they missed, and so long after their gun that it may have
// been that mat's next checkpoint.
pub spec fn is_missed_lap(it: Crossing, facts: Facts) -> Bool {
  is_finishers_start(it, facts)
    and (any at, missed in facts.course.checkpoints {
      missed.mat == it.passage.mat and facts.route.time_at(at) is none
    })
    and is_in_reach(it.passage, facts.route.gun, facts)
}

fn earlier_wave(facts: Facts) -> Millis? {
  claim (result is none) == every it in facts.route.crossings { not is_earlier_wave(it, facts) }

  Facts { course, first_gun, route, passages, .. } = facts
  began = try finishers_start(facts)
  if began.mat != course.finish_mat() { return none }
  latest = began.first - facts.fastest_lap()
  passages.last_where(
    it => it.mat == began.mat and first_gun <= it.last < route.gun and it.last <= latest
  )?.last
}

// It's on the finish's mat, and they could have run to it from a passage there between the first
// gun and their own. A lap after any later passage would be a late start.
pub spec fn is_earlier_wave(it: Crossing, facts: Facts) -> Bool {
  is_finishers_start(it, facts)
    and it.passage.mat == facts.course.finish_mat()
    and any earlier in facts.passages {
      earlier.mat == it.passage.mat
        and facts.first_gun <= earlier.last < facts.route.gun
        and is_in_reach(it.passage, earlier.last, facts)
    }
}

fn finishers_start(facts: Facts) -> read Passage? {
  began = try facts.route.crossings.first()
  if began.checkpoint != start or facts.route.time_at(facts.course.finish()) is none { return none }
  began.passage
}

spec fn is_finishers_start(it: Crossing, facts: Facts) -> Bool {
  it.checkpoint == start and facts.route.time_at(facts.course.finish()) is not none
}
