// The made-up runners of the sample race, and what really happened to each.
import random { Rng }
import ../rules/times { Millis, hour, minute, second }

pub table Stop | title: Str | meters: Int | mat: Str {
  start        | "Start"    | 0           | "START"
  km5          | "5K"       | 5000        | "PARK"
  km10         | "10K"      | 10_000      | "BRIDGE"
  km15         | "15K"      | 15_000      | "MILL"
  half         | "Half"     | 21_098      | "PIER"
  km25         | "25K"      | 25_000      | "DUNES"
  km30         | "30K"      | 30_000      | "BRIDGE"
  km35         | "35K"      | 35_000      | "QUAY"
  km40         | "40K"      | 40_000      | "PARK"
  finish       | "Finish"   | 42_195      | "FINISH"
}

pub table Corral | gun: Millis {
  red            | 9 * hour
  blue           | 9 * hour + 10 * minute
  green          | 9 * hour + 20 * minute
}

pub type Story =
  | ordinary
  | unread_at(Stop)
  | cuts_the_course
  | takes_the_tram
  | jumps_a_wave
  | read_only_on_wandering_back
  | swaps_chip
  | runs_with_a_friend
  | drops_out_after(Stop)
  | stays_home

table story_of(index: Int) -> Story {
  6         => :cuts_the_course
  17        => :unread_at(:km10)
  23 or 141 => :swaps_chip
  38        => :takes_the_tram
  45 or 118 => :runs_with_a_friend
  52        => :unread_at(:finish)
  68        => :jumps_a_wave
  74        => :read_only_on_wandering_back
  89        => :unread_at(:start)
  98        => :unread_at(:km25)
  31 or 150 => :drops_out_after(:km25)
  103       => :drops_out_after(:km10)
  59 or 127 => :stays_home
  else      => :ordinary
}

// `times` has the moment that they reached each stop, or would have.
pub data Person {
  bib: Int,
  name: Text,
  is_woman: Bool,
  age: Int,
  corral: Corral,
  story: Story,
  times: List<Millis>,
}

const women =
  "Amara Ingrid Mei Sofia Priya Hana Zofia Leila Niamh Elena Yuki Tess Noor Freya Rosa Aoife Marta"

const men =
  "Tomas Kofi Mateo Jonas Ravi Emeka Luca Hiro Omar Callum Piet Idris Anders Felix Diego Sam Ivo"

const surnames = "Okafor Lindqvist Tanaka Moreau Patel Novak Haddad Byrne Rossi Mensah Silva Kowalski Chen Dubois Osei Varga Jansen Reyes Berg Kaya Walsh Sato Costa Nair Fischer Abara Holm Ortiz Park"

pub fn make_field(size: Int, edit rng: Rng) -> List<Person> {
  var field = List<Person>()
  for index in 0..size {
    var person = make_person(index, edit rng)
    if person.story is :runs_with_a_friend {
      (person.corral, person.times) = (field[index - 1].corral, field[index - 1].times)
    }

    field.push(person)
  }

  field
}

fn make_person(index: Int, edit rng: Rng) -> Person {
  (is_woman, age, story) = (rng.chance(0.48), 19 + rng.below(27) + rng.below(27), story_of(index))
  handicap = (if is_woman { 18 } else { 0 }) + max(age - 35, 0) * 3 / 2
  pace = if story is :jumps_a_wave { 305 } else { 185 + handicap + rng.below(95) + rng.below(115) }
  corral: Corral = if pace < 290 { :red } else if pace < 340 { :blue } else { :green }
  gun = if story is :jumps_a_wave { Corral.red.gun } else { corral.gun }
  name = "{pick(if is_woman { women } else { men }, index)} {pick(surnames, index)}"
  times = run(gun + 2 * second + rng.below(150 * second), pace, story, edit rng)
  Person { bib: 101 + index, name, is_woman, age, corral, story, times }
}

// The lists' sizes have no common factor, so it's a long time before a whole name repeats.
fn pick(words: Str, index: Int) -> Text {
  choices = words.words().list()
  choices[index * 7 % choices.size]
}

// Most runners slow down in the second half.
fn run(start: Millis, pace: Int, story: Story, edit rng: Rng) -> List<Millis> {
  fade = rng.below(55)
  var times: List<Millis> = [start]
  for at in 1..Stop.all.size {
    (from, to) = (Stop.all[at - 1], Stop.all[at])
    leg_pace = match (story, to) {
      (:cuts_the_course, :half | :km25 | :km30) => 70
      (:takes_the_tram, :km35) => 95
      else => pace + rng.below(12) + fade * max(from.meters - 20_000, 0) / 15_000
    }

    times.push(times[at - 1] + leg_pace * (to.meters - from.meters) + rng.below(second))
  }

  times
}

pub fn Person.is_read_at(self, stop: Stop) -> Bool {
  match @story {
    :unread_at(missed) => stop != missed
    :cuts_the_course => stop is not :half | :km25
    :read_only_on_wandering_back => stop != :finish
    :drops_out_after(last) => stop.meters <= last.meters
    :stays_home => false
    else => true
  }
}
