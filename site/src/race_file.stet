// All that the crew has decided, and the file that carries a whole race to another computer.
import json { Json }
import ./rules/settings { Settings }
import ./rules/status { Decision }
import ./rules/strikes { Strike }
import ./sheets/sheet { Sheets }

// Everything but the sheets. The decisions are by bib.
pub data Rulings {
  title: Text = "",
  settings: Settings = Settings {},
  decisions: Map<Text, Decision> = Map(),
  strikes: List<Strike> = [],
}

pub Rulings is Json

pub data RaceFile { sheets: Sheets, rulings: Rulings }
pub RaceFile is Json { is_saved = true }
