// Everyone in the race as one list: the ranked finishers, and then those who have no place.
import fields
import ./rules/runners { Runner, group_name }
import ./rules/settings { AgeBands }
import ./rules/standings {
  Outcome, Standing, are_ranked, place_in_gender, place_in_group, place_overall,
}
import ./rules/status { StatusKind }
import ./rules/times { Millis }
import ./rules/track { Source }

pub data Entry {
  place: Int? = none,
  key bib: Text,
  name: Text,
  gender: Text,
  gender_place: Int? = none,
  group: Text,
  group_place: Int? = none,
  wave: Text,
  // A table sorts and filters by the words in `status`, and colors them by `kind`.
  status: Text,
  kind: StatusKind,
  // Only an official finish has a time and a source here.
  time: Millis? = none,
  source: Source? = none,
}

pub Entry is fields.Fields

pub fn list_everyone(standings: [Standing], outcomes: [Outcome], bands: AgeBands) -> List<Entry> {
  spec is_ranked = are_ranked(standings, outcomes, bands)
  claim if is_ranked {
    is_permutation(result.map(it => it.bib), outcomes.map(it => it.track.runner.bib))
  }

  claim if is_ranked {
    every entry in result {
      any it in outcomes { describes(entry, it, outcomes, bands) }
    }
  }

  // The ranked finishers come first, in their order.
  claim result.size >= standings.size and every at, it in standings {
    result[at].bib == it.finisher.runner.bib and result[at].time == it.finisher.time
  }

  unranked =
    outcomes.filter(it => it.status is not :official(_)).sorted_by(it => Int(it.status.kind()))
  placed = standings.map(it => ranked_entry(it, bands))
  unplaced = unranked.map(it => entry_for(it.track.runner, it.status.kind(), bands))
  spec official = outcomes.filter(it => it.status is :official(_))
  proof permutation_map(official + unranked, outcomes, it => it.track.runner.bib)
  prove placed.map(it => it.bib) == standings.map(it => it.finisher.runner.bib)
  prove unplaced.map(it => it.bib) == unranked.map(it => it.track.runner.bib)
  prove every at, it in unranked {
    outcomes.has(it) and describes(unplaced[at], it, outcomes, bands)
  }

  prove if is_ranked {
    every entry in placed {
      any it in outcomes { describes(entry, it, outcomes, bands) }
    }
  }

  placed + unplaced
}

// The entry is that runner's, and has a time, its source and places only if they're official.
spec fn describes(entry: Entry, outcome: Outcome, outcomes: [Outcome], bands: AgeBands) -> Bool {
  runner = outcome.track.runner
  (entry.bib, entry.name, entry.wave) == (runner.bib, runner.name, runner.wave.name)
    and entry.gender == (runner.gender?.label else "")
    and entry.group == group_name(runner, bands)
    and entry.kind == outcome.status.kind()
    and entry.status == entry.kind.label
    and (entry.status == "Official") == (outcome.status is :official(_))
    and entry.source
      == (if outcome.status is :official(_) { some(outcome.track.source()) } else { none })
    and match outcome.status {
      :official(time) => entry.time == time and has_places(entry, runner, time, outcomes, bands)
      else => [entry.time, entry.place, entry.gender_place, entry.group_place].all(it => it is none)
    }
}

spec fn has_places(
  entry: Entry,
  runner: Runner,
  time: Millis,
  outcomes: [Outcome],
  bands: AgeBands,
) -> Bool {
  entry.place == place_overall(time, outcomes)
    and entry.gender_place
      == (if runner.gender is none { none } else { some(place_in_gender(runner, time, outcomes)) })
    and entry.group_place
      == (if runner.age is none {
        none
      } else {
        some(place_in_group(runner, time, outcomes, bands))
      })
}

fn ranked_entry(standing: Standing, bands: AgeBands) -> Entry {
  finisher = standing.finisher
  Entry {
    ..entry_for(finisher.runner, :official, bands),
    place: standing.overall,
    gender_place: if finisher.gender.is_empty() { none } else { standing.in_gender },
    group_place: if finisher.group.is_empty() { none } else { standing.in_group },
    time: finisher.time,
    source: finisher.source,
  }
}

fn entry_for(runner: Runner, kind: StatusKind, bands: AgeBands) -> Entry {
  Entry {
    bib: runner.bib,
    name: runner.name,
    gender: runner.gender?.label else "",
    group: runner.age_group(bands) else "",
    wave: runner.wave.name,
    status: kind.label,
    kind,
  }
}
