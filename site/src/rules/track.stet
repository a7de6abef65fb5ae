// All that steps 1 to 6 find out about one runner.
import ./doubts { Doubt, doubts_about }
import ./facts { Facts }
import ./passages { Passage }
import ./race { Policy, Race }
import ./reads { Read }
import ./route { Route }
import ./runners { Runner }
import ./starts { StartReasons, reasons_to_doubt_start }

// `passages` are those that the route was chosen from, which leaves out the `struck` ones.
// `backups` are the runner's backup times, by the race clock, apart from the `struck_backups`.
pub data Track {
  runner: Runner,
  passages: List<Passage>,
  struck: List<Passage>,
  backups: List<Read> = [],
  struck_backups: List<Read> = [],
  route: Route,
  doubts: List<Doubt> = [],
  start_reasons: StartReasons = StartReasons {},
}

pub fn Track.all_passages(self) -> List<Passage> { @passages + @struck }

pub fn Track.facts(self, race: Race, policy: Policy) -> Facts {
  // The claims about doubts go through this too, so they'd share a slip in it.
  claim result.course == race.course and result.first_gun == race.first_gun
  claim result.limits == policy.limits and result.tolerance_seconds == policy.tolerance_seconds
  claim result.route == @route and result.passages == @passages and result.backups == @backups

  Facts {
    course: race.course,
    first_gun: race.first_gun,
    limits: policy.limits,
    tolerance_seconds: policy.tolerance_seconds,
    route: @route,
    passages: @passages,
    backups: @backups,
  }
}

// Replaces any doubts with those that the route and its passages show.
pub fn Track.find_doubts(edit self, race: Race, policy: Policy) {
  @start_reasons = reasons_to_doubt_start(@facts(race, policy))
  @doubts = doubts_about(@facts(race, policy), @start_reasons)
}

pub table Source | label: Str {
  mat            | "Mat"
  backup         | "Backup"
}

// Where the finish came from, if there is one.
pub fn Track.source(self) -> Source {
  if @doubts.has(:backup_finish) { :backup } else { :mat }
}
