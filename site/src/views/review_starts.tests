// What Review says of a start that may not be the runner's real one.
import test_tabs { css }
import ../helpers {
  cases, change_setting, open_race, open_runner, open_screen, places, race_with, times_to_accept,
  type_over, verdict,
}
import ../sheets/sheet { Sheets }

with test_tabs

fn begun_before(time: Str) -> Text {
  "Their race may have begun before this start, since the finish mat saw them at {time}. "
    + "If this finish was a wander back, striking it out gives the earlier one."
}

test "a finish isn't taken for the start of a faster run, which ends with a wander back" {
  (course, reads, earlier) = each(
    ("Start,0,S\nFinish,5,S", "S 9:00:10, S 9:25:00, S 9:40:00", "09:25:00"),
    ("Start,0,S\nFinish,5,F", "S 9:00:10, F 9:25:00, S 9:30:00, F 9:45:00", "09:25:00"),
    ("Start,0,S\nFinish,5,F", "F 9:25:00, S 9:30:00, F 9:45:00", "09:25:00"),
    (
      "Start,0,S\nHalf,21.1,S\nFinish,42.195,S",
      "S 9:01:00, S 10:45:00, S 12:31:00, S 13:30:00",
      "10:45:00",
    ),
    (
      "Start,0,S\nHalf,2.5,H\nFinish,5,F",
      "S 9:00:10, F 9:16:00, S 9:20:00, H 9:35:00, F 9:50:00",
      "09:16:00",
    ),
  )
  tab = open_race(race_with([reads], course: course))
  expect cases(tab) == ["1 Ann Held"]
  expect tab.texts(css(".case .doubts li")) == [begun_before(earlier)]
}

test "striking out a wander back gives a runner on a loop their real time and place" {
  reads = ["S 9:00:10, S 9:25:00, S 9:40:00", "S 9:00:10, S 9:20:00"]
  tab = open_race(race_with(reads, course: "Start,0,S\nFinish,5,S"))
  expect places(tab) == ["1 Bea 19:50"]
  open_runner(tab, "Ann")
  tab.click("Strike out S at 09:40:00.0")
  tab.click("Close")
  expect places(tab) == ["1 Bea 19:50", "2 Ann 24:50"]
}

const one_mat = "Start,0,SF\nFinish,5,SF"

test "a finisher whom a shared mat missed at the start is held, and never wins by a wander back" {
  tab = open_race(race_with(["SF 9:25:00, SF 9:40:00", "SF 9:00:05, SF 9:19:05"], course: one_mat))
  expect places(tab) == ["1 Bea 19:00"]
  expect cases(tab) == ["1 Ann Held"]
  expect tab.texts(css(".case .doubts li")) == [begun_before("09:25:00")]

  open_screen(tab, "Results")
  open_runner(tab, "Ann")
  tab.click("Strike out SF at 09:40:00.0")
  tab.click("Close")
  expect cases(tab) == ["1 Ann Held"]
  expect tab.texts(css(".case .doubts li"))
    == ["No start after their gun, so they're timed from the gun."]
  expect tab.texts(css(".ruling .primary")) == ["Accept 25:00"]
  tab.click("Accept Ann")
  expect places(tab) == ["1 Bea 19:00", "2 Ann 25:00"]
}

test "a start on the finish's mat is doubted once its first read could have been a finish" {
  reads = ["SF 9:12:29, SF 9:40:00", "SF 9:12:30, SF 9:40:00", "SF 9:12:25, SF 9:12:35, SF 9:40:00"]
  tab = open_race(race_with(reads, course: one_mat))
  expect places(tab) == ["1 Cat 27:25", "2 Ann 27:31"]
  expect cases(tab) == ["2 Bea Held"]
}

test "the fastest pace decides which start is late, and ranking by gun time doesn't" {
  reads = ["SF 9:14:59, SF 9:40:00", "SF 9:15:00, SF 9:40:00"]
  tab = open_race(race_with(reads, course: one_mat))
  expect cases(tab) == ["2 Bea Held", "1 Ann Held"]
  change_setting(tab, "Fastest possible pace, per km", "3:00")
  expect places(tab) == ["1 Ann 25:01"]
  expect cases(tab) == ["2 Bea Held"] and times_to_accept(tab) == ["25:00"]
  open_screen(tab, "Steps")
  tab.type("Rank by", "Gun time")
  expect places(tab) == ["1 Ann 40:00"]
  expect cases(tab) == ["2 Bea Held"] and times_to_accept(tab) == ["40:00"]
}

test "a late start on a mat of its own is official" {
  tab = open_race(race_with(["S 9:25:00, F 9:40:00"], course: "Start,0,S\nFinish,5,F"))
  expect places(tab) == ["1 Ann 15:00"]
}

test "a lone read on a shared mat is held as a finish, if its pace from the gun is possible" {
  reads = ["SF 9:12:29", "SF 9:12:30", "SF 10:15:00", "SF 10:15:01"]
  tab = open_race(race_with(reads, course: one_mat))
  expect tab.texts(css(".results tbody .badge")) == ["Held", "Held", "No finish", "No finish"]
  expect cases(tab) == ["2 Bea Held", "3 Cat Held"]
  expect tab.texts(css(".ruling .primary")) == ["Accept 12:30", "Accept 1:15:00"]
  open_screen(tab, "Exceptions")
  expect tab.texts(css(".misses tbody tr")) == ["Start 0 2 Bea Held", "Start 0 3 Cat Held"]
}

test "a start that could have been the end of a lap is held" {
  reads = ["SF 9:06:14, SF 9:25:00, SF 9:40:00", "SF 9:06:15, SF 9:25:00, SF 9:40:00"]
  tab = open_race(race_with(reads, course: "Start,0,SF\nLap,2.5,SF\nFinish,5,SF"))
  expect places(tab) == ["1 Ann 33:46"]
  expect cases(tab) == ["2 Bea Held"]
  tab.click("Accept Bea")
  expect places(tab) == ["1 Bea 33:45", "2 Ann 33:46"]
}

test "a doubtful start is held whatever other mats saw, and hides no other doubt" {
  reads = [
    "SF 9:15:00, H 9:25:00, SF 9:35:00",
    "SF 9:15:00, SF 9:36:00",
    "SF 9:15:00, H 9:25:00, SF 9:27:00, SF 9:40:00",
  ]
  tab = open_race(race_with(reads, course: "Start,0,SF\nHalf,2.5,H\nFinish,5,SF"))
  expect cases(tab) == ["1 Ann Held", "2 Bea Held", "3 Cat Held"]
  expect tab.texts(css(".case .doubts li")) == [
    begun_before("09:15:00"),
    "No read at Half.",
    begun_before("09:15:00"),
    "The finish mat also saw them earlier, at 09:27:00.",
    begun_before("09:15:00"),
  ]
}

fn may_have_been(checkpoint: Str, time: Str) -> Text {
  "Their start, at {time}, may have been {checkpoint}, which is on the same mat. "
    + "Striking it out times them from the gun"
}

// The fastest run to Half takes 52:45.
test "a start that may have been a missed checkpoint is doubted, and no button takes it" {
  set_time_limit(120s)
  reads = [
    "S 11:15:00, F 13:30:00",
    "S 9:00:10, F 12:30:00",
    "S 9:52:44, F 13:30:00",
    "S 9:52:45, F 13:30:00",
    "S 10:00:00, S 11:45:00, F 13:30:00",
  ]
  tab = open_race(race_with(reads, course: "Start,0,S\nHalf,21.1,S\nFinish,42.195,F"))
  expect places(tab) == ["1 Eve 3:30:00"]
  expect cases(tab) == ["1 Ann Held", "2 Bea Held", "4 Di Held", "3 Cat Held"]
  expect tab.texts(css(".case .doubts")) == [
    "No read at Half. {may_have_been("Half", "11:15:00")}.",
    "No read at Half.",
    "No read at Half. {may_have_been("Half", "09:52:45")}.",
    "No read at Half.",
  ]
  tab.click("Accept the 2 that missed only one split")
  tab.click("Accept them")
  expect places(tab) == ["1 Bea 3:29:50", "2 Eve 3:30:00", "3 Cat 3:37:16"]

  open_runner(tab, "Ann")
  tab.click("Strike out S at 11:15:00.0")
  expect verdict(tab) == ["Held", "Accept 4:30:00"]
}

test "on laps, the card names the mat's next checkpoint, whichever one is missed" {
  finish_mat = each("F", "S")
  course = "Start,0,S\nLap 1,5,S\nLap 2,10,S\nTurn,15,T\nFinish,20,{finish_mat}"
  tab = open_race(
    race_with(["S 9:25:00, S 9:50:00, T 10:40:00, {finish_mat} 11:05:00"], course: course)
  )
  opening = if finish_mat == "S" { "{begun_before("09:25:00")} " } else { "" }
  expect cases(tab) == ["1 Ann Held"]
  expect tab.texts(css(".case .doubts li")) == [
    "No read at Lap 2.",
    "{opening}{may_have_been("Lap 1", "09:25:00")}, unless another passage is then taken for the start.",
  ]
}

// The fastest lap takes 12:30. Each runner's letter is their wave.
fn two_waves(reads: [Str], waves: Str) -> Sheets {
  sheets = race_with(reads, course: "Start,0,L\nFinish,5,L")
  lines = sheets.runners.lines()
  Sheets {
    ..sheets,
    waves: "A,9:00:00\nB,9:10:00",
    runners: List.filled_by(lines.size, at => "{lines[at]},{waves[at..at + 1]}").join("\n"),
  }
}

fn check_wave(time: Str) -> Text {
  "They may have started at {time}, when the start mat saw them before their gun, so check their wave."
}

test "someone who went with an earlier wave doesn't win by their wander back" {
  set_time_limit(120s)
  reads = ["L 9:00:10, L 9:22:00, L 9:37:00", "L 9:00:05, L 9:18:00"]
  tab = open_race(two_waves(reads, "BA"))
  expect places(tab) == ["1 Bea 17:55"]
  expect cases(tab) == ["1 Ann Held"] and times_to_accept(tab) == ["15:00"]
  expect tab.texts(css(".case .doubts li")) == [check_wave("09:00:10")]

  type_over(tab, :runners, two_waves(reads, "AA").runners)
  open_screen(tab, "Results")
  open_runner(tab, "Ann")
  tab.click("Strike out L at 09:37:00.0")
  tab.click("Close")
  expect places(tab) == ["1 Bea 17:55", "2 Ann 21:50"]
}

test "an earlier passage counts from the first gun on, if it's a lap before and not struck out" {
  reads = [
    "L 8:50:00, L 9:10:05, L 9:30:05",
    "L 9:00:10, L 9:12:39, L 9:33:39",
    "L 9:00:10, L 9:12:40, L 9:34:40",
  ]
  tab = open_race(two_waves(reads, "BBB"))
  expect places(tab) == ["1 Ann 20:00", "2 Bea 21:00"]
  open_runner(tab, "Cat")
  expect verdict(tab) == ["Held", "Accept 22:00"]
  tab.click("Strike out L at 09:00:10.0")
  tab.click("Close")
  expect places(tab) == ["1 Ann 20:00", "2 Bea 21:00", "3 Cat 22:00"]
}

test "a late start that was accepted stays so when an earlier wave's read comes, which its card gives" {
  set_time_limit(120s)
  tab = open_race(two_waves(["L 9:25:00, L 9:40:00"], "B"))
  open_screen(tab, "Review")
  tab.click("Accept Ann")
  type_over(tab, :reads, two_waves(["L 9:00:02, L 9:00:10, L 9:25:00, L 9:40:00"], "B").reads)
  expect cases(tab) == ["1 Ann Official"]
  expect tab.texts(css(".case .doubts li"))
    == ["{begun_before("09:25:00")} {check_wave("09:00:10")}"]
}

// This is what the one-split button saved for Ann before her start was doubted.
const accepted_by_button = `{"decisions":{"1":{"accepted":{"gun":32400000,"times":[[0,40500000],[2,48600000]],"doubts":[{"missed":1}]}}}}`

test "a doubtful start that a button once took is held again, until its own decision is saved" {
  course = "Start,0,S\nHalf,21.1,S\nFinish,42.195,F"
  tab = open_race(race_with(["S 11:15:00, F 13:30:00"], course: course))
  tab.store(:unsent, "rulings", accepted_by_button)
  tab.reload()
  expect cases(tab) == ["1 Ann Held"]
  expect tab.is_visible("This was accepted, but the evidence has changed since.")
  tab.click("Accept Ann")
  tab.reload()
  expect places(tab) == ["1 Ann 2:15:00"]
}
