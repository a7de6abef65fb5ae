// Step 7: rank the official finishes overall, by gender and by age group.
import ./course { Course }
import ./ranks { Score, ranks }
import ./runners { Runner, group_name }
import ./settings { AgeBands, Settings }
import ./status { Decision, Status, is_measured, status_of }
import ./times { Millis }
import ./track { Source, Track }

pub data Outcome { track: Frozen<Track>, status: Status }

// The decisions are by bib.
pub fn judge(
  tracks: [Frozen<Track>],
  course: Course,
  decisions: Map<Text, Decision>,
  settings: Settings,
) -> List<Outcome> {
  claim result.map(it => it.track) == tracks
  claim every it in result {
    decision = decisions.get(it.track.runner.bib)
    it.status == status_of(course, it.track.route, it.track.doubts, decision, settings)
  }

  claim every it in result {
    if it.status is :official(time) {
      is_measured(time, course, it.track.route, settings)
        and (it.track.doubts.is_empty() or decisions.get(it.track.runner.bib) is some(:accepted(_)))
    }
  }

  tracks.map(track => {
    decision: read Decision? = decisions.get(track.runner.bib)
    Outcome { track, status: status_of(course, track.route, track.doubts, decision, settings) }
  })
}

// `gender` and `group` are empty if they aren't known, and then their ranks aren't shown.
pub data Finisher { runner: Runner, time: Millis, source: Source, gender: Text, group: Text }

pub data Standing { finisher: Finisher, overall: Int, in_gender: Int, in_group: Int }

pub fn standings_of(outcomes: [Outcome], bands: AgeBands) -> List<Standing> {
  claim are_ranked(result, outcomes, bands)

  field = finishers(outcomes, bands)
  standings = rank(field)
  spec listed = field.map(it => (it.runner, Status.official(it.time)))
  spec official = outcomes.filter(it => it.status is :official(_))
  proof permutation_map(listed, official.map(it => (it.track.runner, it.status)), it => it.0.bib)
  prove standings.map(it => it.finisher.runner.bib) == listed.map(it => it.0.bib)
  prove official.map(it => it.track.runner.bib)
    == official.map(it => (it.track.runner, it.status)).map(it => it.0.bib)

  prove every me in field {
    field.count(it => it.gender == me.gender and it.time < me.time)
      == field.count(it => it.runner.gender == me.runner.gender and it.time < me.time)
  }

  prove every me in field {
    field.count(it => it.group == me.group and it.time < me.time)
      == field.count(it => are_peers(it.runner, me.runner, bands) and it.time < me.time)
  }

  // Each place was counted among the finishers, who are just those that are official.
  prove every i, it in standings { is_earned(it, outcomes, bands) } by {
    prove it.finisher == field[i] and gives_same_places(field, outcomes, field[i], bands)
  }

  standings
}

// Each official finisher is there once, fastest first, with their own time and places.
pub spec fn are_ranked(standings: [Standing], outcomes: [Outcome], bands: AgeBands) -> Bool {
  is_permutation(
    standings.map(it => it.finisher.runner.bib),
    outcomes.filter(it => it.status is :official(_)).map(it => it.track.runner.bib),
  )
    and (every i in 1..standings.size {
      standings[i - 1].finisher.time <= standings[i].finisher.time
    })
    and every it in standings { is_earned(it, outcomes, bands) }
}

pub spec fn is_earned(standing: Standing, outcomes: [Outcome], bands: AgeBands) -> Bool {
  (runner, time) = (standing.finisher.runner, standing.finisher.time)
  (any it in outcomes {
    it.track.runner == runner
      and it.status == :official(time)
      and it.track.source() == standing.finisher.source
  })
    and standing.finisher.gender == (runner.gender?.label else "")
    and standing.finisher.group == group_name(runner, bands)
    and standing.overall == place_overall(time, outcomes)
    and standing.in_gender == place_in_gender(runner, time, outcomes)
    and standing.in_group == place_in_group(runner, time, outcomes, bands)
}

// A place is one more than the number of faster official finishers of its kind.
pub spec fn place_overall(time: Millis, outcomes: [Outcome]) -> Int {
  1 + outcomes.count(it => is_faster(it, time))
}

pub spec fn place_in_gender(runner: Runner, time: Millis, outcomes: [Outcome]) -> Int {
  1 + outcomes.count(it => is_faster(it, time) and it.track.runner.gender == runner.gender)
}

pub spec fn place_in_group(
  runner: Runner,
  time: Millis,
  outcomes: [Outcome],
  bands: AgeBands,
) -> Int {
  1 + outcomes.count(it => is_faster(it, time) and are_peers(it.track.runner, runner, bands))
}

spec fn are_peers(a: Runner, b: Runner, bands: AgeBands) -> Bool {
  group_name(a, bands) == group_name(b, bands)
}

spec fn is_faster(outcome: Outcome, than: Millis) -> Bool {
  outcome.status is :official(time) and time < than
}

// Returns the official finishers, fastest first. Those who tie are in the order they were entered.
pub fn finishers(outcomes: [Outcome], bands: AgeBands) -> List<Finisher> {
  claim result.size == outcomes.count(it => it.status is :official(_))
  claim every finisher in result {
    any it in outcomes {
      it.track.runner == finisher.runner
        and it.status == :official(finisher.time)
        and it.track.source() == finisher.source
    }
  }

  // Nobody is left out, or listed twice.
  claim is_permutation(
    result.map(it => (it.runner, Status.official(it.time))),
    outcomes.filter(it => it.status is :official(_)).map(it => (it.track.runner, it.status)),
  )

  claim every it in result {
    it.gender == (it.runner.gender?.label else "")
      and it.group == (it.runner.age_group(bands) else "")
  }

  claim every it in result { it.group == group_name(it.runner, bands) }
  claim every me: Finisher { gives_same_places(result, outcomes, me, bands) }
  claim every i in 1..result.size { result[i - 1].time <= result[i].time }

  var found = List<Finisher>()
  for outcome in outcomes {
    :official(time) = outcome.status else continue
    runner = outcome.track.runner
    gender = runner.gender?.label else ""
    found.push(Finisher {
      runner,
      time,
      source: outcome.track.source(),
      gender,
      group: runner.age_group(bands) else "",
    })
  }

  found.sort_by(it => it.time)
  found
}

// Counting among the finishers is the same as counting among everyone who's official.
spec fn gives_same_places(
  field: [Finisher],
  outcomes: [Outcome],
  me: Finisher,
  bands: AgeBands,
) -> Bool {
  place_overall(me.time, outcomes) == 1 + field.count(it => it.time < me.time)
    and place_in_gender(me.runner, me.time, outcomes)
      == 1 + field.count(it => it.runner.gender == me.runner.gender and it.time < me.time)
    and place_in_group(me.runner, me.time, outcomes, bands)
      == 1 + field.count(it => are_peers(it.runner, me.runner, bands) and it.time < me.time)
}

// A rank is one more than the number of faster runners, so equal times share one.
pub fn rank(field: [Finisher]) -> List<Standing> {
  claim result.size == field.size
  claim every i, me in field {
    result[i].finisher == me
      and result[i].overall == 1 + field.count(it => it.time < me.time)
      and result[i].in_gender == 1 + field.count(it => it.gender == me.gender and it.time < me.time)
      and result[i].in_group == 1 + field.count(it => it.group == me.group and it.time < me.time)
  }

  overall = ranks(field.map(it => Score { group: "", time: it.time }))
  in_gender = ranks(field.map(it => Score { group: it.gender, time: it.time }))
  in_group = ranks(field.map(it => Score { group: it.group, time: it.time }))
  List.filled_by(field.size, i => Standing {
    finisher: field[i],
    overall: overall[i],
    in_gender: in_gender[i],
    in_group: in_group[i],
  })
}
