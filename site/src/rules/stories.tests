// Made-up courses and runs, for the tests of the rules. In a story such as "A1 B26", mat A reads
// the runner at minute 1 and mat B at minute 26. Their gun is at minute 0.
import ./chips { Chips, Handover, before_the_race }
import ./choose { choose_route }
import ./course { Checkpoint, Course }
import ./doubts { Doubt, doubts_about }
import ./facts { Facts }
import ./legs { Limits }
import ./passages { Passage, read_at }
import ./race { Policy, Race }
import ./reads { Read }
import ./route { Route }
import ./runners { runner }
import ./starts { reasons_to_doubt_start }
import ./times { minute }
import ./track { Track }
import ./tracking { track_race }

fn course_of(stops: [(Str, Int, Str)]) -> Course {
  Course.of(stops.map(((name, km, mat)) => Checkpoint { name, meters: km * 1000, mat }))
    else panic("the distances increase")
}

// A 20 km race that goes out over B, turns at C and comes back over B. Its finish is the start mat.
pub fn out_and_back() -> Course {
  course_of([
    ("Start", 0, "A"), ("5K", 5, "B"), ("10K", 10, "C"), ("15K", 15, "B"), ("Finish", 20, "A"),
  ])
}

// A 20 km race with a mat of its own at each checkpoint.
pub fn one_way() -> Course {
  course_of([("Start", 0, "A"), ("5K", 5, "B"), ("10K", 10, "C"), ("Finish", 20, "D")])
}

// A course with a checkpoint every 5 km, on each of these mats in turn.
pub fn laps(mats: Str) -> Course {
  names = mats.words().list()
  course_of(List.filled_by(names.size, at => ("", at * 5, names[at])))
}

fn reads_in(story: Str) -> List<Read> {
  story.words().list().map(word => {
    minutes = word[1..].to_int() else panic("a story has whole minutes")
    read_at(word[..1], minutes * minute)
  })
}

// Each read is a passage by itself.
pub fn passages_of(story: Str) -> List<Passage> { reads_in(story).map(it => Passage(it)) }

// The route that's chosen through those passages on `out_and_back`, with no finish recovered.
pub fn route_of(story: Str) -> Route {
  choose_route(out_and_back(), 0, passages_of(story), Limits {})
}

// The doubts about that route.
pub fn doubts_in(story: Str) -> List<Doubt> {
  (course, route, passages) = (out_and_back(), route_of(story), passages_of(story))
  facts = Facts {
    course,
    first_gun: 0,
    limits: Limits {},
    tolerance_seconds: 0,
    route,
    passages,
    backups: [],
  }

  doubts_about(facts, reasons_to_doubt_start(facts))
}

// Takes the story through every step, where reads up to 5 minutes apart are one burst. The backup
// times and the race's first gun are in minutes too.
pub fn track_of(story: Str, course: Course, backups: [Int] = [], first_gun: Int = 0) -> Track {
  chips = Chips([Handover { bib: "1", chip: "7", time: before_the_race }])
  backup_times = backups.map(it => Read.backup(1, "1", it * minute))
  race =
    Race(course, first_gun * minute, [runner("1")], chips, Map(), reads_in(story), backup_times)
  track_race(race, Policy { gap: 5 * minute }).tracks[0].value
}
