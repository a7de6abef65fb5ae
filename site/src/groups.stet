// The results of each gender and each age group.
import ./rules/runners { Gender, Runner }
import ./rules/settings { AgeBands }
import ./rules/standings { Outcome, Standing }
import ./rules/times { Millis }

const podium_places = 3

pub data Placed { place: Int, key bib: Text, name: Text, time: Millis }

// `held` has the times of the group's finishes that are waiting for review.
pub data Group { key name: Text, members: List<Placed> = [], held: List<Millis> = [] }

// A tie can put more than three on it.
pub fn Group.podium(self) -> List<Placed> { @members.filter(it => it.place <= podium_places) }

// How many of the held finishes would reach the podium if they were accepted.
pub fn Group.contenders(self) -> Int {
  @held.count(time => @members.count(it => it.time < time) < podium_places)
}

pub type Grouping = by_gender | by_age(AgeBands)

fn Grouping.name_for(self, runner: Runner) -> Text? {
  match self {
    :by_gender => Text((try runner.gender).label)
    :by_age(bands) => runner.age_group(bands)
  }
}

// Returns the groups that have a finisher, by gender and then from the youngest up.
pub fn groups_of(standings: [Standing], held: [Outcome], grouping: Grouping) -> List<Group> {
  runners = standings.map(it => it.finisher.runner) + held.map(it => it.track.runner)
  var groups = Map<Text, Group>()
  for runner in runners.sorted_by(
    it => (it.gender.map(gender => Int(gender)) else Gender.all.size, it.age else 0)
  ) {
    if grouping.name_for(runner) is some(name) { groups[name] = Group { name } }
  }

  for standing in standings {
    (runner, time) = (standing.finisher.runner, standing.finisher.time)
    place = if grouping is :by_gender { standing.in_gender } else { standing.in_group }
    if grouping.name_for(runner) is some(name) and edit groups.get(name) is some(group) {
      group.members.push(Placed { place, bib: runner.bib, name: runner.name, time })
    }
  }

  for outcome in held {
    :held(time) = outcome.status else continue
    if grouping.name_for(outcome.track.runner) is some(name)
        and edit groups.get(name) is some(group) {
      group.held.push(time)
    }
  }

  groups.values()
}
