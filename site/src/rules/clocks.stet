// Step 1: correct each mat's clock from the times that the crew compared it with the race clock.
import ./reads { Read }
import ./times { Millis, on_race_day }

// The mat's clock said `shown` when the race clock said `actual`.
pub data Check { shown: Millis, actual: Millis }

// A clock never stands still or runs backward.
pub type Clock { pub readonly checks: List<Check> }
  claim every later in 0..@checks.size {
    every earlier in 0..later { precedes(@checks[earlier], @checks[later]) }
  }

fn precedes(a: Check, b: Check) -> Bool { a.shown < b.shown and a.actual < b.actual }

pub fn Clock.new() -> Clock { Clock { checks: [] } }

// Returns false if the check contradicts one that the clock already has.
pub fn Clock.add(edit self, check: Check) -> Bool {
  claim result == (old @checks).all(other => precedes(other, check) or precedes(check, other))
  claim if result { @checks.has(check) } else { identical(self, old self) }

  if not @checks.all(other => precedes(other, check) or precedes(check, other)) { return false }
  @checks.insert(@checks_by(check.shown), check)
  true
}

// The number of checks that had been made when the clock said `shown`.
fn Clock.checks_by(self, shown: Millis) -> Int {
  @checks.find_where(check => check.shown > shown) else @checks.size
}

// Between two checks the clock is taken to drift evenly. Beyond them it keeps the nearest one's
// error.
pub fn Clock.correct(self, shown: Millis) -> Millis {
  claim if @checks.is_empty() { result == shown }

  // A time that's corrected stays on the same side of every check, and a check's own time is exact.
  claim every check in @checks {
    (shown > check.shown or result <= check.actual)
      and (shown < check.shown or result >= check.actual)
  }

  if @checks.is_empty() { return shown }
  made = @checks_by(shown)
  if made == 0 or made == @checks.size {
    nearest = @checks[max(made - 1, 0)]
    return shown + nearest.actual - nearest.shown
  }

  (from, to) = (@checks[made - 1], @checks[made])
  from.actual + (shown - from.shown) * (to.actual - from.actual) / (to.shown - from.shown)
}

// Places a time that this clock showed on the race's day, even if the clock is hours out.
pub fn Clock.unwrap(self, shown: Millis, gun: Millis) -> Millis {
  error = @checks.first().map(check => check.shown - check.actual) else 0
  on_race_day(shown, gun + error)
}

// A mat that has no checks is trusted.
pub fn correct_reads(reads: [Read], clocks: Map<Text, Clock>, gun: Millis) -> List<Read> {
  claim result.size == reads.size
  claim every at, it in result { it == Read { ..reads[at], time: it.time } }

  reads.map(it => {
    time = match clocks.get(it.mat) {
      some(clock) => clock.correct(clock.unwrap(it.shown, gun))
      none => on_race_day(it.shown, gun)
    }

    Read { ..it, time }
  })
}
