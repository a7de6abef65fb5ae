// Everyone in the race as one list: the ranked finishers, and then those who have no place.
import fields
import ./rules/runners { Runner }
import ./rules/settings { AgeBands }
import ./rules/standings { Outcome, Standing }
import ./rules/status { Status }
import ./rules/times { Millis }

pub data Entry {
  place: Int? = none,
  key bib: Text,
  name: Text,
  gender: Text,
  gender_place: Int? = none,
  group: Text,
  group_place: Int? = none,
  wave: Text,
  status: Text,
  // Only an official finish has a time here.
  time: Millis? = none,
}

pub Entry is fields.Fields

// The order is the one that they're listed in.
pub table status_label(status: Status) -> (Int, Str) {
  :official(_)  => (0, "Official")
  :held(_)      => (1, "Held")
  :no_finish    => (2, "No finish")
  :disqualified => (3, "Disqualified")
  :not_seen     => (4, "Not seen")
}

pub fn list_everyone(standings: [Standing], outcomes: [Outcome], bands: AgeBands) -> List<Entry> {
  unranked =
    outcomes.filter(it => it.status is not :official(_)).sorted_by(it => status_label(it.status).0)
  standings.map(it => ranked_entry(it, bands))
    + unranked.map(it => entry_for(it.track.runner, it.status, bands))
}

fn ranked_entry(standing: Standing, bands: AgeBands) -> Entry {
  finisher = standing.finisher
  Entry {
    ..entry_for(finisher.runner, :official(finisher.time), bands),
    place: standing.overall,
    gender_place: if finisher.gender.is_empty() { none } else { standing.in_gender },
    group_place: if finisher.group.is_empty() { none } else { standing.in_group },
    time: finisher.time,
  }
}

fn entry_for(runner: Runner, status: Status, bands: AgeBands) -> Entry {
  Entry {
    bib: runner.bib,
    name: runner.name,
    gender: runner.gender?.label else "",
    group: runner.age_group(bands) else "",
    wave: runner.wave.name,
    status: status_label(status).1,
  }
}
