import ./stories { doubts_in, laps, track_of }
import ./times { minute }

fn leg(from: Int, to: Int, minutes: Int) -> Leg {
  Leg { from, to, meters: (to - from) * 5000, span: minutes * minute }
}

test "there's no doubt about a full race, a warm-up, a wander or a runner who stops" {
  expect doubts_in(each("A-9 A1 A3 B26 C51 B76 A101 A120", "A1 B26 C51", "A1", "")).is_empty()
}

expect doubts_in("B26 B76 A101") == [:missed(0), :missed(2)]
expect doubts_in("A1 B26 C51 B76") == [:missed(4)]
expect doubts_in("A1 B26 B46 A71") == [:missed(2), :too_fast(leg(1, 3, 20))]

test "a pace that's exactly at a limit is possible" {
  expect doubts_in("A1 B26 B51 A126") == [:missed(2)]
  expect doubts_in("A1 B26 B51 A127") == [:missed(2), :too_slow(leg(3, 4, 76))]
}

test "a cool-down that happens to fill a gap in the race isn't believed" {
  expect doubts_in("A1 B26 C51 A101 B115 A140") == [:earlier_finish(101 * minute)]
}

test "the finish mat counts before the start only once they could have run there" {
  expect doubts_in(each("A1 A49 B75 C100 B125 A150", "A-9 A49 B85 C110 B135 A160")).is_empty()
  expect doubts_in("A1 A50 B75 C100 B125 A150") == [:earlier_finish(50 * minute)]
  expect doubts_in("A1 A51 B76 C101 B126 A151") == [:earlier_finish(51 * minute)]
  expect doubts_in(each("A-9 A60 B85 C110 B135 A160", "A49 A60 B85 C110 B135 A160"))
    == [:earlier_finish(60 * minute)]
  expect doubts_in("A50 A60 B85 C110 B135 A160") == [:earlier_finish(50 * minute)]
}

// An acceptance lapses if the doubts change, so one that's been given for this mustn't gain
// another.
test "a start that an earlier one puts in doubt is doubted once" {
  expect doubts_in("A1 A51 B76 A90 C101 B126 A151") == [:earlier_finish(51 * minute)]
}

test "a late start is no doubt about a runner who stops" {
  expect doubts_in("A60 B85 C110").is_empty()
}

test "a start on the finish's mat gains no doubt from a lap that was missed" {
  expect track_of("A25 B50 A75", laps("A A B A")).doubts
    == [:missed(1), :earlier_finish(25 * minute)]
}

test "a start that may have been a missed lap is doubted for any finisher, and for nobody else" {
  course = laps("A A B C")
  expect track_of("A25 B50 C75", course).doubts == [:missed(1), :doubtful_start]
  expect track_of("A25 B50", course, backups: [75]).doubts
    == [:backup_finish, :missed(1), :doubtful_start]
  expect track_of("A25 B50", course).doubts == [:missed(1), :missed(3)]
}

test "a start is judged by its first read, and only by a checkpoint that's missed on its own mat" {
  course = laps("A B A C")
  expect track_of("A24 A27 B50 C100", course).doubts == [:missed(2)]
  expect track_of("A25 A75 C100", course).doubts == [:missed(1)]
}

// The race's first gun is 30 minutes before the runner's, and the fastest lap takes 25.
fn doubts_in_second_wave(story: Str, mats: Str = "A B A", backups: [Int] = []) -> List<Doubt> {
  track_of(story, laps(mats), backups: backups, first_gun: -30).doubts
}

test "an earlier passage is measured from its last read, to the start's first" {
  expect doubts_in_second_wave(each("A-30 A1", "A-34 A-30 A1", "A-24 A1") + " B30 A60")
    == [:doubtful_start]
  expect doubts_in_second_wave(each("A-31 A1", "A-27 A-23 A1", "A-23 A1 A5") + " B30 A60")
    .is_empty()
}

test "only an earlier passage over a start on the finish's mat counts, and only for a finisher" {
  expect doubts_in_second_wave("B-28 A1 B30 A60").is_empty()
  expect doubts_in_second_wave("A-28 C-28 A1 B30 C60", mats: "A B C").is_empty()
  expect doubts_in_second_wave("A-28 A1 B30") == [:missed(2)]
  expect doubts_in_second_wave("A-28 A1 B30", backups: [60]) == [:backup_finish, :doubtful_start]
}
