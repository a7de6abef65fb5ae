import random
import ./rules/choose { out_and_back }
import ./rules/times { minute }
import ./rules/tracking { track_of }

test "a card says that there's no read only if the mat has none to spare from their race" (
  seed: u32,
) {
  var rng = random.new(seed), checked = 0
  course = out_and_back()
  for _ in 0..100 {
    story = List.filled_by(6, _ => "{["A", "B", "C"][rng.below(3)]}{rng.below(30) * 6 - 12}")
    track = track_of(story.join(" "), course)
    (began, ended) =
      (track.route.started(), track.route.time_at(course.finish()) else (999 * minute))
    for doubt in track.doubts {
      :missed(at) = doubt else continue
      if at == start { continue }
      checked += 1
      spare = track.passages.filter(
        it => it.mat == course.checkpoints[at].mat
          and began <= it.first <= ended
          and track.route.use_of(it) is none
      )
      text = explain(doubt, track, course)
      expect if spare.first() is some(it) {
        text.contains(clock_text(it.first))
      } else {
        text.starts_with("No read")
      }
    }
  }

  expect checked > 0
}
