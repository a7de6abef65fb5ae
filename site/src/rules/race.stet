// All that the runners are timed from: the sheets as they were read, and the crew's choices.
import ./chips { Chips }
import ./clocks { Clock }
import ./course { Course }
import ./legs { Limits }
import ./reads { Read }
import ./runners { Runner }
import ./settings { ToleranceSeconds, usual_tolerance }
import ./strikes { Strike }
import ./times { Millis }

pub type Race {
  pub readonly course: Course,
  // The gun of the first wave to go, which says where the race's day begins.
  pub readonly first_gun: Millis,
  pub readonly runners: List<Runner>,
  pub readonly chips: Chips,
  pub readonly clocks: Map<Text, Clock>,
  pub readonly reads: List<Read>,
  pub readonly backups: List<Read>,
}
  // Reads and decisions go by bib, so two runners with one bib would share them.
  claim @runners.all_distinct(it => it.bib)
  claim are_apart(@reads, @backups)

pub spec fn are_apart(reads: [Read], backups: [Read]) -> Bool {
  (every it in reads { not it.is_backup }) and every it in backups { it.is_backup }
}

pub fn Race.new(
  take course: Course,
  first_gun: Millis,
  take runners: List<Runner>,
  take chips: Chips,
  take clocks: Map<Text, Clock>,
  take reads: List<Read>,
  take backups: List<Read>,
) -> Race {
  proved require runners.all_distinct(it => it.bib) and are_apart(reads, backups)

  Race { course, first_gun, runners, chips, clocks, reads, backups }
}

// All that the crew has said about how to treat the reads.
pub data Policy {
  gap: Millis,
  limits: Limits = Limits {},
  strikes: List<Strike> = [],
  tolerance_seconds: ToleranceSeconds = usual_tolerance,
} where gap >= 0
