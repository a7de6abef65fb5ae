// The passages that were accepted for a runner. This type keeps the two main rules, so no way of
// choosing passages can break them.
import ./course { start }
import ./passages { Passage }
import ./times { Millis }

// A passage, taken as the runner's arrival at one checkpoint.
pub data Crossing { checkpoint: Int, passage: Passage }

// A runner leaves the start at the last read of a burst, and reaches any other mat at the first.
pub fn Crossing.time(self) -> Millis {
  claim any it in @passage.reads { it.time == result }
  claim every it in @passage.reads {
    if @checkpoint == start { it.time <= result } else { it.time >= result }
  }

  if @checkpoint == start { @passage.last } else { @passage.first }
}

fn precedes(a: Crossing, b: Crossing) -> Bool {
  a.checkpoint < b.checkpoint and a.passage.last < b.passage.first
}

pub type Route { pub readonly gun: Millis, pub readonly crossings: List<Crossing> }
  claim every it in @crossings { it.checkpoint >= start and it.time() >= @gun }
  claim every later in 0..@crossings.size {
    every earlier in 0..later { precedes(@crossings[earlier], @crossings[later]) }
  }

pub proof fn times_increase(route: Route, a: Crossing, b: Crossing) {
  require route.crossings.has(a) and route.crossings.has(b) and a.checkpoint < b.checkpoint
  claim a.time() < b.time()
}

pub proof fn no_read_serves_twice(route: Route, a: Crossing, b: Crossing) {
  require route.crossings.has(a) and route.crossings.has(b) and a.checkpoint != b.checkpoint
  claim every it in a.passage.reads { not b.passage.reads.has(it) }
}

pub fn Route.new(gun: Millis) -> Route { Route { gun, crossings: [] } }

pub fn Route.can_take(self, next: Crossing) -> Bool {
  if next.checkpoint < start or next.time() < @gun { return false }
  latest = @crossings.last() else return true
  precedes(latest, next)
}

pub fn Route.followed_by(self, next: Crossing) -> Route {
  proved require @can_take(next)

  Route { gun: @gun, crossings: @crossings + [next] }
}

// The part of the route whose passages had ended before this time.
pub fn Route.before(self, time: Millis) -> Route {
  Route { gun: @gun, crossings: @crossings.filter(it => it.passage.last < time) }
}

pub fn Route.time_at(self, checkpoint: Int) -> Millis? {
  claim (result is none) == (every it in @crossings { it.checkpoint != checkpoint })
  claim every it in @crossings { it.checkpoint != checkpoint or result == it.time() }

  @crossings.first_where(it => it.checkpoint == checkpoint)?.time()
}

// A runner whom the start mat missed is timed from their wave's gun.
pub fn Route.started(self) -> Millis { @time_at(start) else @gun }

// The checkpoint that a passage was accepted for, if any.
pub fn Route.use_of(self, passage: Passage) -> Int? {
  @crossings.first_where(it => it.passage == passage)?.checkpoint
}
