// Step 6: rank the official finishes overall, by gender and by age group.
import ./course { Course }
import ./ranks { Score, ranks }
import ./runners { Runner }
import ./settings { AgeBands, Settings }
import ./status { Decision, Status, is_measured, status_of }
import ./times { Millis }
import ./tracking { Track }

pub data Outcome { track: Frozen<Track>, status: Status }

// The decisions are by bib.
pub fn judge(
  tracks: [Frozen<Track>],
  course: Course,
  decisions: Map<Text, Decision>,
  settings: Settings,
) -> List<Outcome> {
  claim result.map(it => it.track) == tracks
  claim every it in result {
    decision = decisions.get(it.track.runner.bib)
    it.status == status_of(course, it.track.route, it.track.doubts, decision, settings)
  }

  claim every it in result {
    if it.status is :official(time) {
      is_measured(time, course, it.track.route, settings)
        and (it.track.doubts.is_empty() or decisions.get(it.track.runner.bib) is some(:accepted(_)))
    }
  }

  tracks.map(track => {
    decision: read Decision? = decisions.get(track.runner.bib)
    Outcome { track, status: status_of(course, track.route, track.doubts, decision, settings) }
  })
}

// `gender` and `group` are empty if they aren't known, and then their ranks aren't shown.
pub data Finisher { runner: Runner, time: Millis, gender: Text, group: Text }

pub data Standing { finisher: Finisher, overall: Int, in_gender: Int, in_group: Int }

// Returns the official finishers, fastest first. Those who tie are in the order they were entered.
pub fn finishers(outcomes: [Outcome], bands: AgeBands) -> List<Finisher> {
  claim result.size == outcomes.count(it => it.status is :official(_))
  claim every finisher in result {
    any it in outcomes {
      it.track.runner == finisher.runner and it.status == :official(finisher.time)
    }
  }

  // Nobody is left out, or listed twice.
  claim is_permutation(
    result.map(it => (it.runner, Status.official(it.time))),
    outcomes.filter(it => it.status is :official(_)).map(it => (it.track.runner, it.status)),
  )

  claim every it in result {
    it.gender == (it.runner.gender?.label else "")
      and it.group == (it.runner.age_group(bands) else "")
  }

  claim every i in 1..result.size { result[i - 1].time <= result[i].time }

  var found = List<Finisher>()
  for outcome in outcomes {
    :official(time) = outcome.status else continue
    runner = outcome.track.runner
    gender = runner.gender?.label else ""
    found.push(Finisher { runner, time, gender, group: runner.age_group(bands) else "" })
  }

  found.sort_by(it => it.time)
  found
}

// A rank is one more than the number of faster runners, so equal times share one.
pub fn rank(field: [Finisher]) -> List<Standing> {
  claim result.size == field.size
  claim every i, me in field {
    result[i].finisher == me
      and result[i].overall == 1 + field.count(it => it.time < me.time)
      and result[i].in_gender == 1 + field.count(it => it.gender == me.gender and it.time < me.time)
      and result[i].in_group == 1 + field.count(it => it.group == me.group and it.time < me.time)
  }

  overall = ranks(field.map(it => Score { group: "", time: it.time }))
  in_gender = ranks(field.map(it => Score { group: it.gender, time: it.time }))
  in_group = ranks(field.map(it => Score { group: it.group, time: it.time }))
  List.filled_by(field.size, i => Standing {
    finisher: field[i],
    overall: overall[i],
    in_gender: in_gender[i],
    in_group: in_group[i],
  })
}
