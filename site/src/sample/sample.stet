// A made-up marathon, as its mats would have heard it. The same size always gives the same race.
import random { Rng }
import ../rules/times { Millis, clock_text, hour, minute, second }
import ../sheets/sheet { Sheet, Sheets }
import ./field { Corral, Person, Stop, make_field }

pub const title = "Saltmarsh Marathon"

pub data Sample { field: List<Person>, sheets: Sheets }

data Ping { mat: Text, chip: Text, time: Millis }

pub fn make_sample(size: Int = 160) -> Sample {
  var rng = random.new(42_195)
  field = make_field(size, edit rng)
  var pings = List<Ping>()
  for person in field { pings += pings_of(person, edit rng) }

  // The lead bicycle carries a spare chip that's nobody's.
  for stop in Stop.all {
    pings += burst(stop, "SPARE-9", 9 * hour + stop.meters * 180, edit rng)
  }

  pings.sort_by(it => it.time)

  swappers = field.filter(it => it.story is :swaps_chip)
  sheets = Sheets {
    course: sheet(:course, Stop.all.map(it => "{it.title}, {F64(it.meters) / 1000.0}, {it.mat}")),
    waves: sheet(:waves, Corral.all.map(it => "{wave_name(it)}, {clock_text(it.gun)}")),
    runners: sheet(:runners, field.map(runner_line)),
    reads: sheet(:reads, pings.map(it => "{it.mat}, {it.chip}, {shown_by(it.mat, it.time)}")),
    swaps: sheet(:swaps, swappers.map(it => "{it.bib}, S{it.bib}, {clock_text(swap_time(it))}")),
    clocks: sheet(:clocks, clock_checks()),
  }

  Sample { field, sheets }
}

fn sheet(kind: Sheet, lines: [Text]) -> Text { "{kind.header}\n{lines.join("\n")}\n" }

fn wave_name(corral: Corral) -> Text { corral.name[..1].upper_ascii() + corral.name[1..] }

fn runner_line(person: Person) -> Text {
  gender = if person.is_woman { "F" } else { "M" }
  "{person.bib}, {person.name}, {gender}, {person.age}, {wave_name(person.corral)}, C{person.bib}"
}

// Three of the mats have bad clocks. One is fast, one missed summer time, and one drifts.
fn shown_by(mat: Str, time: Millis) -> Text {
  error = match mat {
    "BRIDGE" => 42 * second
    "PIER" => -hour
    "FINISH" => (time - 8 * hour) / 6000
    else => 0
  }

  clock_text(time + error, decimals: 3)
}

fn clock_checks() -> List<Text> {
  [("BRIDGE", 8), ("PIER", 8), ("FINISH", 8), ("FINISH", 16)].map(
    ((mat, at)) => "{mat}, {shown_by(mat, at * hour)}, {clock_text(at * hour)}"
  )
}

fn swap_time(person: Person) -> Millis { person.times[Int(Stop.km15)] + 5 * minute }

fn pings_of(person: Person, edit rng: Rng) -> List<Ping> {
  if person.story is :stays_home { return [] }
  var visits =
    Stop.all.filter(stop => person.is_read_at(stop)).map(stop => (stop, person.times[Int(stop)]))
  if person.story is :ordinary and rng.chance(0.3) {
    warm_up: Stop = if rng.chance(0.5) { :start } else { :finish }
    visits.push((warm_up, 8 * hour + 20 * minute + rng.below(35 * minute)))
  }

  finished = person.times[Int(Stop.finish)]
  if person.story is :read_only_on_wandering_back {
    visits.push((:finish, finished + 35 * minute))
  } else if person.story is :ordinary and rng.chance(0.25) {
    visits.push((:finish, finished + 3 * minute + rng.below(25 * minute)))
  }

  visits.flat_map(((stop, time)) => {
    has_swapped = person.story is :swaps_chip and time >= swap_time(person)
    burst(stop, "{if has_swapped { "S" } else { "C" }}{person.bib}", time, edit rng)
  })
}

// The reads at the start lead up to the runner's leaving it. Elsewhere they follow their arrival.
fn burst(stop: Stop, chip: Str, time: Millis, edit rng: Rng) -> List<Ping> {
  step = (150 + rng.below(500)) * (if stop is :start { -3 } else { 1 })
  List.filled_by(1 + rng.below(4), at => Ping { mat: stop.mat, chip, time: time + at * step })
}
