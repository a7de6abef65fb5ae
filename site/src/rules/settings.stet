// The choices that the crew makes for the whole race.
import json { Json }
import ./legs { Limits }
import ./rounding { Rounding }

pub type GapSeconds = Int where 1 <= it <= 600, "Give a gap from 1 to 600 seconds."
pub type ToleranceSeconds = Int where it >= 0, "Give a whole number of seconds, from 0 up."

pub const usual_tolerance = 5

pub table Basis | label: Str {
  chip          | "Chip time"
  gun           | "Gun time"
}

pub Basis is Json

pub table AgeBands | years: Int {
  five_years       | 5
  ten_years        | 10
}

pub AgeBands is Json

pub data Settings {
  gap_seconds: GapSeconds = 20,
  limits: Limits = Limits {},
  basis: Basis = :chip,
  rounding: Rounding = :up_to_second,
  age_bands: AgeBands = :ten_years,
  // How far a backup time may be from a finish, and still agree with it.
  tolerance_seconds: ToleranceSeconds = usual_tolerance,
}

pub Settings is Json
