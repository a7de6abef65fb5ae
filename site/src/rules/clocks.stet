// Step 1: correct each mat's clock from the times that the crew compared it with the race clock.
import ./reads { Read }
import ./times { Millis, day, hour, on_race_day }

// The mat's clock said `shown` when the race clock said `actual`.
pub data Check { shown: Millis, actual: Millis }

// A clock never stands still or runs backward.
pub type Clock { pub readonly checks: List<Check> }
  claim every later in 0..@checks.size {
    every earlier in 0..later { precedes(@checks[earlier], @checks[later]) }
  }

fn precedes(a: Check, b: Check) -> Bool { a.shown < b.shown and a.actual < b.actual }

pub fn Clock.new() -> Clock { Clock { checks: [] } }

// Returns false if the check contradicts one that the clock already has.
pub fn Clock.add(edit self, check: Check) -> Bool {
  claim result == (old @checks).all(other => precedes(other, check) or precedes(check, other))
  claim if result { @checks.has(check) } else { identical(self, old self) }
  claim if result { is_permutation(@checks, old @checks + [check]) }

  if not @checks.all(other => precedes(other, check) or precedes(check, other)) { return false }
  @checks.insert(@checks_by(check.shown), check)
  true
}

// The number of checks that had been made when the clock said `shown`.
fn Clock.checks_by(self, shown: Millis) -> Int {
  @checks.find_where(check => check.shown > shown) else @checks.size
}

// Between two checks the clock is taken to drift evenly. Beyond them it keeps the nearest one's
// error.
pub fn Clock.correct(self, shown: Millis) -> Millis {
  claim result == actual_time(shown, @checks)
  claim if @checks.is_empty() { result == shown }

  // A time that's corrected stays on the same side of every check, and a check's own time is exact.
  claim every check in @checks {
    (shown > check.shown or result <= check.actual)
      and (shown < check.shown or result >= check.actual)
  }

  if @checks.is_empty() { return shown }
  made = @checks_by(shown)
  if made == 0 or made == @checks.size {
    nearest = @checks[max(made - 1, 0)]
    return shown + nearest.actual - nearest.shown
  }

  (from, to) = (@checks[made - 1], @checks[made])
  from.actual + (shown - from.shown) * (to.actual - from.actual) / (to.shown - from.shown)
}

// Correcting never swaps two reads of one mat.
pub proof fn keeps_order(clock: Clock, earlier: Millis, later: Millis) {
  claim if earlier <= later {
    actual_time(earlier, clock.checks) <= actual_time(later, clock.checks)
  }
}

// Places a time that this clock showed on the race's day, even if the clock is hours out.
pub fn Clock.unwrap(self, shown: Millis, first_gun: Millis) -> Millis {
  error = @checks.first().map(check => check.shown - check.actual) else 0
  on_race_day(shown, first_gun + error)
}

// A mat that has no checks is trusted.
pub fn correct_reads(reads: [Read], clocks: Map<Text, Clock>, first_gun: Millis) -> List<Read> {
  claim result.size == reads.size
  claim every at, it in result { is_corrected(it, reads[at], clocks, first_gun) }

  reads.map(it => {
    time = match clocks.get(it.mat) {
      some(clock) => clock.correct(clock.unwrap(it.shown, first_gun))
      none => on_race_day(it.shown, first_gun)
    }

    Read { ..it, time }
  })
}

// It's the pasted read, with nothing changed but that it has its time by the race clock.
pub spec fn is_corrected(
  it: Read,
  pasted: Read,
  clocks: Map<Text, Clock>,
  first_gun: Millis,
) -> Bool {
  it == Read { ..pasted, time: it.time } and it.time == race_time(pasted, clocks, first_gun)
}

// When a pasted read happened. That follows from the time of day that its mat showed, and the
// checks of that mat alone. The race's day begins six hours before the first gun.
pub spec fn race_time(pasted: Read, clocks: Map<Text, Clock>, first_gun: Millis) -> Millis {
  checks = clocks.get(pasted.mat)?.checks else []
  error = if checks.is_empty() { 0 } else { checks[0].shown - checks[0].actual }
  shown_at_dawn = first_gun - 6 * hour + error
  actual_time(shown_at_dawn + (pasted.shown - shown_at_dawn).floor_mod(day), checks)
}

// With a check on each side, a time lies on the straight line between the nearest two. With checks
// on one side only, it's out by as much as the nearest was.
spec fn actual_time(shown: Millis, checks: [Check]) -> Millis {
  before = checks.last_where(it => it.shown <= shown)
  after = checks.first_where(it => it.shown > shown)
  match (before, after) {
    (none, none) => shown
    (some(nearest), none) | (none, some(nearest)) => shown - (nearest.shown - nearest.actual)
    (some(from), some(to)) =>
      from.actual + (shown - from.shown) * (to.actual - from.actual) / (to.shown - from.shown)
  }
}
