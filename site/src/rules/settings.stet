// The choices that the crew makes for the whole race.
import json { Json }
import ./legs { Limits }
import ./rounding { Rounding }

pub type GapSeconds = Int where 1 <= it <= 600, "Give a gap from 1 to 600 seconds."

pub table Basis | label: Str {
  chip          | "Chip time"
  gun           | "Gun time"
}

pub Basis is Json

pub table AgeBands | years: Int {
  five_years       | 5
  ten_years        | 10
}

pub AgeBands is Json

pub data Settings {
  gap_seconds: GapSeconds = 20,
  limits: Limits = Limits {},
  basis: Basis = :chip,
  rounding: Rounding = :up_to_second,
  age_bands: AgeBands = :ten_years,
}

pub Settings is Json
