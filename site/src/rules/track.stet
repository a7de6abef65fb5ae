// All that steps 1 to 6 find out about one runner.
import ./doubts { Doubt }
import ./passages { Passage }
import ./reads { Read }
import ./route { Route }
import ./runners { Runner }
import ./times { Millis }

// `passages` are those that the route was chosen from, which leaves out the `struck` ones.
// `backups` are the runner's backup times, by the race clock, apart from the `struck_backups`.
// `first_gun` is the race's, since they may have gone with a wave before their own.
pub data Track {
  runner: Runner,
  first_gun: Millis,
  passages: List<Passage>,
  struck: List<Passage>,
  backups: List<Read>,
  struck_backups: List<Read>,
  route: Route,
  doubts: List<Doubt>,
}

pub fn Track.all_passages(self) -> List<Passage> { @passages + @struck }

pub table Source | label: Str {
  mat            | "Mat"
  backup         | "Backup"
}

// Where the finish came from, if there is one.
pub fn Track.source(self) -> Source {
  if @doubts.has(:backup_finish) { :backup } else { :mat }
}
