import ./stories { doubts_in, out_and_back, route_of }
import ./times { minute }

fn status(story: Str, decision: Decision? = none, settings: Settings = Settings {}) -> Status {
  status_of(out_and_back(), route_of(story), doubts_in(story), decision, settings)
}

fn acceptance(story: Str) -> Decision { :accepted(Evidence.of(route_of(story), doubts_in(story))) }

const clean = "A2 B26 C51 B76 A101"
const gappy = "A2 B26 B76 A101"

expect status(clean) == :official(99 * minute)
expect status(clean, settings: Settings { basis: :gun }) == :official(101 * minute)
expect status("A-5") == :not_seen

test "a doubtful finish is held until it's accepted, and again if the evidence changes" {
  expect status(gappy) == :held(99 * minute)
  expect status(gappy, acceptance(gappy)) == :official(99 * minute)
  expect status("A2 B26 B76 A100", acceptance(gappy)) == :held(98 * minute)
}

test "a runner with no start is timed from the gun" {
  story = "B26 C51 B76 A101"
  expect status(story, acceptance(story)) == :official(101 * minute)
}

test "not even an acceptance makes an estimated finish official" {
  story = "A2 B26 C51 B76"
  expect status(story, acceptance(story)) == :no_finish
}

test "a disqualification stands whatever the reads say" {
  expect status(each(clean, gappy, ""), Decision.disqualified) == :disqualified
}
