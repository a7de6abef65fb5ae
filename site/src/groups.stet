// The results of each gender and each age group.
import ./rules/runners { Gender, Runner, group_name }
import ./rules/settings { AgeBands }
import ./rules/standings { Outcome, Standing }
import ./rules/times { Millis }

const podium_places = 3

pub data Placed { place: Int, key bib: Text, name: Text, time: Millis }

// `held` has the times of the group's finishes that are waiting for review.
pub data Group { key name: Text, members: List<Placed> = [], held: List<Millis> = [] }

// A tie can put more than three on it.
pub fn Group.podium(self) -> List<Placed> {
  claim every it: Placed { result.has(it) == (@members.has(it) and it.place <= 3) }

  @members.filter(it => it.place <= podium_places)
}

// How many of the held finishes would reach the podium if they were accepted.
pub fn Group.contenders(self) -> Int {
  @held.count(time => @members.count(it => it.time < time) < podium_places)
}

pub type Grouping = by_gender | by_age(AgeBands)

fn Grouping.name_for(self, runner: Runner) -> Text? {
  claim match self {
    :by_gender => result == runner.gender?.label
    :by_age(bands) => if runner.age is none {
      result is none
    } else {
      result is some(name) and name == group_name(runner, bands)
    }
  }

  match self {
    :by_gender => Text((try runner.gender).label)
    :by_age(bands) => runner.age_group(bands)
  }
}

// Returns the groups that have a finisher, by gender and then from the youngest up.
pub fn groups_of(standings: [Standing], held: [Outcome], grouping: Grouping) -> List<Group> {
  claim every group in result { lists_its_finishers(group, standings, grouping) }
  claim result.all_distinct(it => it.name)
  claim every it in standings {
    name = grouping.name_for(it.finisher.runner)
    name is none or any group in result { group.name == name }
  }

  runners = standings.map(it => it.finisher.runner) + held.map(it => it.track.runner)
  prove every at, it in standings { runners[at] == it.finisher.runner }
  var groups = Map<Text, Group>()
  in_order = runners.sorted_by(
    it => (it.gender.map(gender => Int(gender)) else Gender.all.size, it.age else 0)
  )
  for at, runner in in_order {
    invariant are_filled(groups, [], grouping)
    invariant every it in in_order[..at] { has_group(it, groups, grouping) }

    if grouping.name_for(runner) is some(name) { groups[name] = Group { name } }
  }

  for at, standing in standings {
    invariant are_filled(groups, standings[..at], grouping)
    invariant every it in standings { has_group(it.finisher.runner, groups, grouping) }

    (runner, time) = (standing.finisher.runner, standing.finisher.time)
    place = if grouping is :by_gender { standing.in_gender } else { standing.in_group }
    if grouping.name_for(runner) is some(name) and edit groups.get(name) is some(group) {
      group.members.push(Placed { place, bib: runner.bib, name: runner.name, time })
    }
  }

  for outcome in held {
    invariant are_filled(groups, standings, grouping)
    invariant every it in standings { has_group(it.finisher.runner, groups, grouping) }

    :held(time) = outcome.status else continue
    if grouping.name_for(outcome.track.runner) is some(name)
        and edit groups.get(name) is some(group) {
      group.held.push(time)
    }
  }

  groups.values()
}

// The members are all of the group's ranked finishers in order, each with their place in this
// group.
spec fn lists_its_finishers(group: Group, standings: [Standing], grouping: Grouping) -> Bool {
  theirs = standings.filter(it => grouping.name_for(it.finisher.runner) == group.name)
  group.members == theirs.map(it => Placed {
    place: match grouping {
      :by_gender => it.in_gender
      :by_age(_) => it.in_group
    },
    bib: it.finisher.runner.bib,
    name: it.finisher.runner.name,
    time: it.finisher.time,
  })
}

spec fn are_filled(groups: Map<Text, Group>, standings: [Standing], grouping: Grouping) -> Bool {
  every name, group in groups {
    group.name == name and lists_its_finishers(group, standings, grouping)
  }
}

spec fn has_group(runner: Runner, groups: Map<Text, Group>, grouping: Grouping) -> Bool {
  if grouping.name_for(runner) is some(name) { groups.has(name) } else { true }
}
