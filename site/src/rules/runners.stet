// The people in the race, and the groups that they're ranked in.
import ./settings { AgeBands }
import ./times { Millis }

pub table Gender | label: Str   | letter: Str {
  women          | "Women"      | "F"
  men            | "Men"        | "M"
  nonbinary      | "Non-binary" | "X"
}

pub data Wave { name: Text, gun: Millis }

pub type Age = Int where 0 <= it <= 120

pub data Runner { key bib: Text, name: Text, gender: Gender?, age: Age?, wave: Wave, chip: Text }

const first_adult_band = 20

// The name of the runner's age group, such as "F 40–49", or none if their age isn't known.
pub fn Runner.age_group(self, bands: AgeBands) -> Text? {
  claim (result is none) == (@age is none)
  claim if result is some(name) { name == group_name(self, bands) }

  age = try @age
  youngest = age / bands.years * bands.years
  ages = if age < first_adult_band {
    "under {first_adult_band}"
  } else {
    "{youngest}–{youngest + bands.years - 1}"
  }

  "{@gender?.letter else "Open"} {ages}"
}

// Everyone under 20 is together. After that, a band begins at each multiple of its years.
pub spec fn group_name(runner: Runner, bands: AgeBands) -> [u8] {
  claim result.is_empty() == (runner.age is none)

  age = runner.age else return []
  prefix = runner.gender?.letter else "Open"
  from = age - age % bands.years
  if age < 20 { "{prefix} under 20" } else { "{prefix} {from}–{from + bands.years - 1}" }
}
