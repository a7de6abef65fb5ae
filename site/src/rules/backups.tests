import random
import ./stories { laps, one_way, out_and_back, track_of }
import ./times { minute }
import ./track { Track }

fn minutes_of(track: Track) -> List<(Int, Int)> {
  track.route.crossings.map(it => (it.checkpoint, it.time() / minute))
}

test "the earliest backup time after the gun supplies a finish that the mats missed" {
  track = track_of("A1 B26 C51", one_way(), backups: [101])
  expect minutes_of(track) == [(0, 1), (1, 26), (2, 51), (3, 101)]
  expect track.doubts == [:backup_finish]
  expect minutes_of(track_of("", one_way(), backups: [102, 0, -3, 101])) == [(3, 101)]
  expect minutes_of(track_of("A1", one_way(), backups: [0, -3])) == [(0, 1)]
}

test "a finish that was chosen, recovered or taken for a start isn't replaced" {
  (story, course) =
    each(("A1 B26 C51 D101", one_way()), ("A1 B26 D101 C110", one_way()), ("A101", out_and_back()))
  expect track_of(story, course, backups: [90]).route == track_of(story, course).route
}

test "a passage that hadn't ended before a backup time is given up, and named" {
  for (story, seen_at) in [("A1 B26 C101", 101), ("A1 B26 C99 C103", 103), ("A1 B26 C120", 120)] {
    expect track_of(story, one_way(), backups: [101]).doubts
      == [:backup_finish, :missed(2), :seen_after_finish(2, seen_at * minute)]
  }
}

test "a backup finish has a mat's doubts about an earlier finish and a late start" {
  expect track_of("A1 D20 B26 C51", one_way(), backups: [101]).doubts
    == [:backup_finish, :earlier_finish(20 * minute)]
  expect track_of("A60 B85 C110 B135", out_and_back(), backups: [160]).doubts
    == [:backup_finish, :earlier_finish(60 * minute)]
}

// The course's mats are drawn too, so it may be a loop or have laps.
test "a backup finish has every doubt that a read of the finish mat would have" (seed: u32) {
  var rng = random.new(seed), compared = 0
  for _ in 0..200 {
    mats = List.filled_by(2 + rng.below(3), _ => Text(["A", "B", "C"][rng.below(3)]))
    course = laps(mats.join(" "))
    story = List
      .filled_by(rng.below(6), _ => "{mats[rng.below(mats.size)]}{rng.below(14) * 12 - 12}")
      .join(" ")
    if track_of(story, course).route.time_at(course.finish()) is not none { continue }

    // This falls between the other reads, so it doesn't join a burst.
    finished = rng.below(14) * 12 + 6
    supplied = track_of(story, course, backups: [finished])
    expect minutes_of(supplied).last() == (course.finish(), finished)
    forged = track_of("{story} {mats[course.finish()]}{finished}", course)
    if minutes_of(forged) != minutes_of(supplied) { continue }
    compared += 1
    expect forged.doubts.all(it => supplied.doubts.has(it))
    expect supplied.doubts.all(
      it => forged.doubts.has(it) or it is :backup_finish | :seen_after_finish(_, _)
    )
  }

  expect compared > 0
}

test "only a finish can be disagreed with, whether a mat or a backup time gave it" {
  expect track_of("A1 B26", one_way(), backups: [-3]).doubts.is_empty()
  expect track_of("A1 B26 C51 D101", one_way(), backups: [102, 101, -3]).doubts
    == [:backup_disagrees(-3 * minute), :backup_disagrees(102 * minute)]
  expect track_of("A1 B26 C51", one_way(), backups: [102, 101]).doubts
    == [:backup_finish, :backup_disagrees(102 * minute)]
}
