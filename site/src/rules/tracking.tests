import random
import ./course { start }
import ./doubts { Doubt }
import ./legs { Limits }
import ./stories { laps, one_way, out_and_back, track_of }
import ./times { Millis, minute }

fn one_way_doubts(story: Str) -> List<Doubt> { track_of(story, one_way()).doubts }

fn seen_at(checkpoint: Int, minutes: Int) -> Doubt {
  :seen_after_finish(checkpoint, minutes * minute)
}

test "a burst that hasn't ended at the finish is given up, and named by its first read afterwards" {
  expect one_way_doubts("A1 B26 C98 C101 C103 C105 D101") == [:missed(2), seen_at(2, 103)]
  expect one_way_doubts("D101 A110 A112") == [:missed(0), :missed(1), :missed(2), seen_at(0, 110)]
}

test "a read at the instant of the finish is given up, and named only if there's none later" {
  expect one_way_doubts("A1 B26 C101 D101") == [:missed(2), seen_at(2, 101)]
  expect one_way_doubts("A1 B101 D101 C130") == [:missed(1), :missed(2), seen_at(2, 130)]
}

test "a finish read at an impossible pace is passed over, and still mentioned" {
  expect one_way_doubts("A1 B26 D30 D91 C100")
    == [:missed(2), :earlier_finish(30 * minute), seen_at(2, 100)]
}

test "a finish at exactly the slowest pace is recovered, and a slower one isn't" {
  expect one_way_doubts("A1 D301 B310 C335") == [:missed(1), :missed(2), seen_at(1, 310)]
  expect track_of("A1 D302 B310 C335", one_way()).route.time_at(3) is none
}

test "a warm-up over the finish isn't recovered, and the pace is from the end of the start's burst" {
  expect one_way_doubts(each("D-60 A1 B26", "A1 A5 D54 B70")).is_empty()
  expect one_way_doubts("A1 A5 D55 B70").last() == seen_at(1, 70)
}

test "a lone start becomes a finish by its first read, and misses every other checkpoint" {
  track = track_of(each("A50", "A-9 A50 A54", "A300 A304", "A50 Z70"), out_and_back())
  expect track.doubts == [:missed(0), :missed(1), :missed(2), :missed(3)]
  expect track.route.time_at(4) == track.passages.first_where(it => it.first > 0)?.first
}

test "a start stays one if it's too early, isn't alone or has a mat of its own" {
  (story, course) =
    each(("A49 A53", out_and_back()), ("A60 B85", out_and_back()), ("A60", one_way()))
  track = track_of(story, course)
  expect track.route.time_at(0) is not none and track.route.time_at(course.finish()) is none
}

test "a recovered finish names the first later read of any passage that it gave up" (seed: u32) {
  var rng = random.new(seed), recovered = 0
  for round in 0..200 {
    course = if round % 2 == 0 { one_way() } else { out_and_back() }
    story = List.filled_by(8, _ => "{["A", "B", "C", "D"][rng.below(4)]}{rng.below(40) * 5}")
    track = track_of(story.join(" "), course)
    chosen = choose_route(course, 0, track.passages, Limits {})
    if track.route == chosen { continue }

    // A lone start that becomes the finish gives up no passage.
    if track.route.crossings.map(it => it.passage) == chosen.crossings.map(it => it.passage) {
      expect chosen.crossings.map(it => it.checkpoint) == [start]
      continue
    }

    recovered += 1
    finished = track.route.time_at(course.finish()) else panic("the route changed to gain a finish")
    var later = List<(Millis, Int)>()
    for crossing in chosen.crossings.filter(it => not track.route.crossings.has(it)) {
      for it in crossing.passage.reads.filter(it => it.time > finished) {
        later.push((it.time, crossing.checkpoint))
      }
    }

    (time, checkpoint) = later.min()
      else (finished, chosen.crossings.last()?.checkpoint else panic("one was given up"))
    expect track.doubts.last() == Doubt.seen_after_finish(checkpoint, time)
  }

  expect recovered > 0
}

// The course's mats are drawn too, so it may be a loop or have laps. The finish mat may miss a
// start, but nothing later.
test "wherever a finisher wanders afterwards, they have their real times or a doubt" (seed: u32) {
  var rng = random.new(seed), undoubted = 0
  for _ in 0..200 {
    mats = List.filled_by(2 + rng.below(3), _ => Text(["A", "B", "C"][rng.below(3)]))
    course = laps(mats.join(" "))
    var story = "", minutes = rng.below(20), real = List<Millis?>()
    for at, mat in mats {
      if (at > 0 and mat == mats.last()) or rng.below(5) > 0 { story.add(" {mat}{minutes}") }
      real.push(minutes * minute)
      minutes += 13 + rng.below(30)
    }

    for _ in 0..rng.below(5) {
      story.add(" {mats[rng.below(mats.size)]}{minutes}")
      minutes += 6 + rng.below(30)
    }

    track = track_of(story, course)
    if not track.doubts.is_empty() or track.route.time_at(course.finish()) is none { continue }
    undoubted += 1
    expect List.filled_by(mats.size, at => track.route.time_at(at)) == real
  }

  expect undoubted > 0
}
