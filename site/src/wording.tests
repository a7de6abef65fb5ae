import random
import ./rules/batches { Batch }
import ./rules/settings { Settings }
import ./rules/standings { judge }
import ./rules/stories { out_and_back, track_of }
import ./rules/times { minute }

test "a card says that there's no read only if the mat has none to spare from their race" (
  seed: u32,
) {
  var rng = random.new(seed), checked = 0
  course = out_and_back()
  for _ in 0..100 {
    story = List.filled_by(6, _ => "{["A", "B", "C"][rng.below(3)]}{rng.below(30) * 6 - 12}")
    track = track_of(story.join(" "), course)
    (began, ended) =
      (track.route.started(), track.route.time_at(course.finish()) else (999 * minute))
    for doubt in track.doubts {
      :missed(at) = doubt else continue
      if at == start { continue }
      checked += 1
      spare = track.passages.filter(
        it => it.mat == course.checkpoints[at].mat
          and began <= it.first <= ended
          and track.route.use_of(it) is none
      )
      text = explain(doubt, track, course)
      expect if spare.first() is some(it) {
        text.contains(clock_text(it.first))
      } else {
        text.starts_with("No read")
      }
    }
  }

  expect checked > 0
}

test "the one-split button takes in a runner just when their card names no read" (seed: u32) {
  var rng = random.new(seed), taken = 0, left_out = 0
  course = out_and_back()
  for _ in 0..100 {
    stray = "{["B", "C"][rng.below(2)]}{rng.below(125) - 12}"
    gappy = ["A1 C51 B76 A101", "A1 B26 B76 A101", "A1 B26 C51 A101"][rng.below(3)]
    track = track_of("{gappy} {stray}", course)
    [:missed(at)] = track.doubts[..] else continue
    outcome = judge([Frozen.of(track)], course, Map(), Settings {})[0]
    is_unread = explain(:missed(at), track, course).starts_with("No read")
    expect Batch.one_split.takes(outcome, course) == is_unread
    if is_unread { taken += 1 } else { left_out += 1 }
  }

  expect taken > 0 and left_out > 0
}
