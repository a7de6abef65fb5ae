import test_tabs { BrowserTab, css, open_tab, wait }
import ../helpers {
  ann_reads, bea_reads, club_race, open_race, open_runner, open_screen, open_sheet, places,
  race_via_40k, race_with, small_race, to_40k, type_over, verdict,
}
import ../sheets/sheet { Sheets }

with test_tabs

fn cases(tab: BrowserTab) -> List<Text> {
  open_screen(tab, "Review")
  tab.texts(css(".case header"))
}

test "held finishes are listed fastest first, with the place that each would take" {
  tab = open_race()
  expect cases(tab) == ["5 Eli Held", "4 Dee Held"]
  expect tab.texts(css(".ruling small")) == ["Would be #1 overall", "Would be #4 overall"]
  expect tab.texts(css(".ruling .primary")) == ["Accept 35:00", "Accept 44:00"]
  expect tab.texts(css(".masthead .badge")) == ["2"]
}

test "decisions change the results, outlast a reload and can be reopened" {
  tab = open_race()
  open_screen(tab, "Review")
  tab.click("Accept Dee")
  tab.click("Disqualify Eli")
  expect tab.is_visible("Every finish is decided") and tab.count(css(".masthead .badge")) == 0
  tab.reload()
  expect places(tab) == ["1 Cy 39:00", "2 Ada 40:01", "2 Bo 40:01", "4 Dee 44:00", "5 Hana 50:00"]
  expect cases(tab) == ["5 Eli Disqualified", "4 Dee Official"]
  tab.click("Reopen Dee")
  tab.click("Reopen Eli")
  expect cases(tab) == ["5 Eli Held", "4 Dee Held"]
}

test "an acceptance lapses when the runner's reads change, and a disqualification doesn't" {
  tab = open_race()
  open_screen(tab, "Review")
  tab.click("Accept Dee")
  tab.click("Disqualify Eli")
  open_sheet(tab, "Mat clocks")
  tab.type("Mat clocks sheet", "F,8:02:00,8:00:00")
  expect cases(tab) == ["5 Eli Disqualified", "4 Dee Held"]
  expect tab.is_visible("This was accepted, but the evidence has changed since.")
}

test "a clean finish can be disqualified from its drawer, and a missing one can't be accepted" {
  tab = open_race()
  open_runner(tab, "Fay")
  expect tab.count(css(".runner .ruling button")) == 0
  tab.click("Close")
  open_runner(tab, "Cy")
  tab.click("Disqualify Cy")
  tab.click("Close")
  expect places(tab) == ["1 Ada 40:01", "1 Bo 40:01", "3 Hana 50:00"]
  expect cases(tab) == ["5 Eli Held", "3 Cy Disqualified", "4 Dee Held"]
}

// Hana misses the turn too, and Cy the start.
fn race_with_more_gaps() -> Sheets {
  Sheets {
    ..small_race,
    reads: small_race.reads.replace("T,8,9:36:00", "").replace("S,3,9:00:05", ""),
  }
}

test "those who missed one split can be accepted together, after a warning" {
  tab = open_race(race_with_more_gaps())
  open_screen(tab, "Review")
  tab.click("Accept the 2 that missed only one split")
  tab.click("Cancel")
  expect tab.count(css(".case.is-held")) == 4
  tab.click("Accept the 2 that missed only one split")
  tab.click("Accept them")
  expect cases(tab) == ["5 Eli Held", "3 Cy Held", "4 Dee Official", "8 Hana Official"]
}

test "two missed splits, an impossible pace or an earlier finish each need their own decision" {
  no_half = "S 9:01:00, B 12:05:00, C 12:44:00, F 12:45:00"
  worse = each(
    "S 9:01:00, C 12:44:00, F 12:45:00",
    "S 9:01:00, B 12:40:00, C 12:44:00, F 12:45:00",
    "S 9:01:00, F 11:00:00, B 12:05:00, C 12:44:00, F 12:45:00",
  )
  tab = open_race(race_with([worse, no_half, no_half]))
  open_screen(tab, "Review")
  tab.click("Accept the 2 that missed only one split")
  tab.click("Accept them")
  expect cases(tab) == ["1 Ann Held", "2 Bea Official", "3 Cat Official"]
}

test "accepting doesn't undo a disqualification that another tab made meanwhile" {
  (tab, other) = (open_race(race_with_more_gaps()), open_tab("/"))
  open_screen(tab, "Review")
  tab.click("Accept the 2 that missed only one split")
  open_screen(other, "Review")
  other.click("Disqualify Dee")
  tab.click("Accept them")
  wait(1s)
  expect cases(other) == ["5 Eli Held", "3 Cy Held", "4 Dee Disqualified", "8 Hana Official"]
}

test "a long review has pages, and a clean race has none" {
  bibs = List.filled_by(13, at => at + 10)
  tab = open_race(Sheets {
    ..small_race,
    runners: bibs.map(bib => "{bib},Runner{bib},,,Early").join("\n"),
    reads: bibs.map(bib => "F,{bib},10:{bib}:00").join("\n"),
    swaps: "",
  })

  expect cases(tab).size == 12
  tab.click("Next page")
  expect cases(tab) == ["22 Runner22 Held"]

  clean = open_race(Sheets { ..small_race, runners: "1,Ada,F,34,Early", swaps: "" })
  expect cases(clean).is_empty() and clean.is_visible("Nothing to review")
}

test "the review mentions someone whose finish is missing, until a backup read supplies it" {
  tab = open_race()
  open_screen(tab, "Review")
  expect tab.has_text(css(".missing-finishes"), "1 runner reached Back with no time at the finish.")
  open_sheet(tab, "Reads")
  tab.add_file("backup.csv", "text/csv", "F,6,9:52:00".bytes)
  tab.drop_files(css(".editor"), ["backup.csv"])
  expect places(tab).last() == "5 Fay 52:00"
  open_screen(tab, "Review")
  expect tab.count(css(".missing-finishes")) == 0
}

test "a held finish that ties would share its place, and does once it's accepted" {
  tab = open_race(club_race)
  open_screen(tab, "Review")
  expect tab.texts(css(".ruling small")) == ["Would be #3 overall"]
  tab.double_click("Accept Eve")
  expect places(tab)[2..] == ["3 Cat 42:00", "3 Eve 42:00", "5 Di 43:00"]
}

test "a finisher who walks back down the course is held, and wins once she's accepted" {
  tab = open_race(race_with([ann_reads, bea_reads]))
  expect cases(tab) == ["1 Ann Held"]
  expect tab.texts(css(".ruling .primary")) == ["Accept 3:30:00"]
  expect tab.texts(css(".case .doubts li"))
    == ["No read at 42K.", "The 42K mat saw them after this finish, at 12:37:00."]
  expect tab.count(css(".missing-finishes")) == 0
  open_screen(tab, "Exceptions")
  expect tab.texts(css(".misses tbody tr")) == ["42K 42 1 Ann ≈ 3:29:01 Held"]
  expect places(tab) == ["1 Bea 3:44:00"]
  expect tab.texts(css(".podium"))
    == ["Women 1 finisher 1 Bea 3:44:00 1 held finish could change this"]

  open_screen(tab, "Review")
  tab.click("Accept Ann")
  tab.reload()
  expect places(tab) == ["1 Ann 3:30:00", "2 Bea 3:44:00"]
}

test "someone who walked back isn't accepted along with those who missed one split" {
  no_half = "S 9:01:00, B 12:05:00, C 12:44:00, F 12:45:00"
  tab = open_race(race_with([ann_reads, bea_reads, no_half, no_half]))
  expect cases(tab) == ["1 Ann Held", "3 Cat Held", "4 Di Held"]
  tab.click("Accept the 2 that missed only one split")
  tab.click("Accept them")
  expect cases(tab) == ["1 Ann Held", "3 Cat Official", "4 Di Official"]
}

test "every checkpoint after a finish counts as missed, and the card names the first" {
  tab = open_race(race_with(["S 9:01:00, H 10:45:00, F 12:31:00, B 13:00:00, C 13:40:00"]))
  expect cases(tab) == ["1 Ann Held"]
  expect tab.texts(css(".ruling .primary")) == ["Accept 3:30:00"]
  expect tab.texts(css(".case .doubts li")) == [
    "No read at 35K.",
    "No read at 42K.",
    "The 35K mat saw them after this finish, at 13:00:00.",
  ]
}

test "on two laps, a walk back is held, and lingering at halfway isn't a finish" {
  tab = open_race(
    race_with(
      [
        "S 9:01:00, A 9:50:00, S 10:45:00, S 12:31:00, A 13:05:00",
        "S 9:01:00, A 9:50:00, S 10:45:00, S 10:45:30, A 11:35:00",
      ],
      course: "Start,0,S\n10K,10,A\nHalf,21.1,S\n31K,31.1,A\nFinish,42.195,S",
    )
  )

  expect tab.texts(css(".results tbody .badge")) == ["Held", "No finish"]
  expect cases(tab) == ["1 Ann Held"]
  expect tab.texts(css(".ruling .primary")) == ["Accept 3:30:00"]
  expect tab.texts(css(".case .doubts li"))
    == ["No read at 31K.", "The 31K mat saw them after this finish, at 13:05:00."]
}

test "someone who crosses the start only after finishing is timed from the gun" {
  tab = open_race(race_with(["F 9:25:00, S 9:30:00"], course: "Start,0,S\nFinish,5,F"))
  expect cases(tab) == ["1 Ann Held"]
  expect tab.texts(css(".ruling .primary")) == ["Accept 25:00"]
  expect tab.texts(css(".case .doubts li")) == [
    "No start after their gun, so they're timed from the gun.",
    "The Start mat saw them after this finish, at 09:30:00.",
  ]
}

test "a finish isn't taken for the start of a faster run, which ends with a wander back" {
  (course, reads, earlier) = each(
    ("Start,0,S\nFinish,5,S", "S 9:00:10, S 9:25:00, S 9:40:00", "09:25:00"),
    ("Start,0,S\nFinish,5,F", "S 9:00:10, F 9:25:00, S 9:30:00, F 9:45:00", "09:25:00"),
    ("Start,0,S\nFinish,5,F", "F 9:25:00, S 9:30:00, F 9:45:00", "09:25:00"),
    (
      "Start,0,S\nHalf,21.1,S\nFinish,42.195,S",
      "S 9:01:00, S 10:45:00, S 12:31:00, S 13:30:00",
      "10:45:00",
    ),
    (
      "Start,0,S\nHalf,2.5,H\nFinish,5,F",
      "S 9:00:10, F 9:16:00, S 9:20:00, H 9:35:00, F 9:50:00",
      "09:16:00",
    ),
  )
  tab = open_race(race_with([reads], course: course))
  expect cases(tab) == ["1 Ann Held"]
  expect tab.texts(css(".case .doubts li")) == [begun_before(earlier)]
}

test "striking out a wander back gives a runner on a loop their real time and place" {
  reads = ["S 9:00:10, S 9:25:00, S 9:40:00", "S 9:00:10, S 9:20:00"]
  tab = open_race(race_with(reads, course: "Start,0,S\nFinish,5,S"))
  expect places(tab) == ["1 Bea 19:50"]
  open_runner(tab, "Ann")
  tab.click("Strike out S at 09:40:00.0")
  tab.click("Close")
  expect places(tab) == ["1 Bea 19:50", "2 Ann 24:50"]
}

test "a read that doesn't fit is mentioned, and isn't called missing" {
  out_of_order = "S 9:01:00, B 11:55:00, H 12:10:00, C 12:30:00, F 12:31:00"
  tab = open_race(race_with([ann_reads.replace("12:31:00", "12:12:59"), out_of_order]))
  expect cases(tab) == ["2 Bea Held"]
  expect tab.texts(css(".case .doubts li"))
    == ["The Half mat saw them at 12:10:00, which doesn't fit their route."]
  expect tab.has_text(css(".missing-finishes"), "1 runner reached 42K with no time at the finish.")
  open_screen(tab, "Results")
  open_runner(tab, "Ann")
  expect tab.texts(css(".runner .doubts li, .runner .ruling small")) == [
    "The Finish mat saw them at 12:12:59, which doesn't fit their route.",
    "With no finish on their route, there's no time to accept.",
  ]
}

const one_mat = "Start,0,SF\nFinish,5,SF"

test "a finisher whom a shared mat missed at the start is held, and never wins by a wander back" {
  tab = open_race(race_with(["SF 9:25:00, SF 9:40:00", "SF 9:00:05, SF 9:19:05"], course: one_mat))
  expect places(tab) == ["1 Bea 19:00"]
  expect cases(tab) == ["1 Ann Held"]
  expect tab.texts(css(".case .doubts li")) == [begun_before("09:25:00")]

  open_screen(tab, "Results")
  open_runner(tab, "Ann")
  tab.click("Strike out SF at 09:40:00.0")
  tab.click("Close")
  expect cases(tab) == ["1 Ann Held"]
  expect tab.texts(css(".case .doubts li"))
    == ["No start after their gun, so they're timed from the gun."]
  expect tab.texts(css(".ruling .primary")) == ["Accept 25:00"]
  tab.click("Accept Ann")
  expect places(tab) == ["1 Bea 19:00", "2 Ann 25:00"]
}

fn begun_before(time: Str) -> Text {
  "Their race may have begun before this start, since the finish mat saw them at {time}. "
    + "If this finish was a wander back, striking it out gives the earlier one."
}

test "a start on the finish's mat is doubted once its first read could have been a finish" {
  reads = ["SF 9:12:29, SF 9:40:00", "SF 9:12:30, SF 9:40:00", "SF 9:12:25, SF 9:12:35, SF 9:40:00"]
  tab = open_race(race_with(reads, course: one_mat))
  expect places(tab) == ["1 Cat 27:25", "2 Ann 27:31"]
  expect cases(tab) == ["2 Bea Held"]
}

test "a late start on a mat of its own is official" {
  tab = open_race(race_with(["S 9:25:00, F 9:40:00"], course: "Start,0,S\nFinish,5,F"))
  expect places(tab) == ["1 Ann 15:00"]
}

test "a lone read on a shared mat is held as a finish, if its pace from the gun is possible" {
  reads = ["SF 9:12:29", "SF 9:12:30", "SF 10:15:00", "SF 10:15:01"]
  tab = open_race(race_with(reads, course: one_mat))
  expect tab.texts(css(".results tbody .badge")) == ["Held", "Held", "No finish", "No finish"]
  expect cases(tab) == ["2 Bea Held", "3 Cat Held"]
  expect tab.texts(css(".ruling .primary")) == ["Accept 12:30", "Accept 1:15:00"]
  open_screen(tab, "Exceptions")
  expect tab.texts(css(".misses tbody tr")) == ["Start 0 2 Bea Held", "Start 0 3 Cat Held"]
}

test "a start that could have been the end of a lap is held" {
  reads = ["SF 9:06:14, SF 9:25:00, SF 9:40:00", "SF 9:06:15, SF 9:25:00, SF 9:40:00"]
  tab = open_race(race_with(reads, course: "Start,0,SF\nLap,2.5,SF\nFinish,5,SF"))
  expect places(tab) == ["1 Ann 33:46"]
  expect cases(tab) == ["2 Bea Held"]
  tab.click("Accept Bea")
  expect places(tab) == ["1 Bea 33:45", "2 Ann 33:46"]
}

test "a doubtful start is held whatever other mats saw, and hides no other doubt" {
  reads = [
    "SF 9:15:00, H 9:25:00, SF 9:35:00",
    "SF 9:15:00, SF 9:36:00",
    "SF 9:15:00, H 9:25:00, SF 9:27:00, SF 9:40:00",
  ]
  tab = open_race(race_with(reads, course: "Start,0,SF\nHalf,2.5,H\nFinish,5,SF"))
  expect cases(tab) == ["1 Ann Held", "2 Bea Held", "3 Cat Held"]
  expect tab.texts(css(".case .doubts li")) == [
    begun_before("09:15:00"),
    "No read at Half.",
    begun_before("09:15:00"),
    "The finish mat also saw them earlier, at 09:27:00.",
    begun_before("09:15:00"),
  ]
}

const five_mats = "Start,0,S\n10K,10,T\nHalf,21.1,H\n35K,35,B\nFinish,42.195,F"

// The Half mat reads Ann after 35K, misses Bea, and reads Cat only once she has finished.
fn race_out_of_order() -> Sheets {
  reads = [
    "S 9:01:00, T 9:50:00, B 11:55:00, H 12:05:00, F 12:31:00",
    "S 9:01:00, T 9:51:00, B 11:58:00, F 12:35:00",
    "S 9:01:00, T 9:52:00, B 11:59:00, F 12:38:00, H 13:30:00",
  ]
  race_with(reads, course: five_mats)
}

test "someone who was read out of order isn't accepted with those whom a mat missed" {
  tab = open_race(race_out_of_order())
  open_screen(tab, "Review")
  tab.click("Accept the 2 that missed only one split")
  tab.click("Accept them")
  expect cases(tab) == ["1 Ann Held", "2 Bea Official", "3 Cat Official"]
  expect places(tab) == ["1 Bea 3:34:00", "2 Cat 3:37:00"]
  open_screen(tab, "Review")
  tab.click("Accept Ann")
  expect places(tab) == ["1 Ann 3:30:00", "2 Bea 3:34:00", "3 Cat 3:37:00"]
}

test "a read that's out of order stops counting against someone once it's struck out" {
  tab = open_race(race_out_of_order())
  open_runner(tab, "Ann")
  tab.click("Strike out H at 12:05:00.0")
  tab.click("Close")
  open_screen(tab, "Review")
  expect tab.is_visible("Accept the 3 that missed only one split")
}

test "a read that's out of order counts even if another tab adds it during the warning" {
  sheets = race_out_of_order()
  tab = open_race(Sheets { ..sheets, reads: sheets.reads.replace("H,1,12:05:00\n", "") })
  other = open_tab("/")
  open_screen(tab, "Review")
  tab.click("Accept the 3 that missed only one split")
  open_sheet(other, "Reads")
  other.type("Reads sheet", sheets.reads)
  wait(1s)
  tab.click("Accept them")
  expect cases(tab) == ["1 Ann Held", "2 Bea Official", "3 Cat Official"]
}

const backup_doubt = "The mats gave no finish, so this is a backup time."

fn times_to_accept(tab: BrowserTab) -> List<Text> {
  open_screen(tab, "Review")
  tab.texts(css(".ruling .primary")).map(it => it.replace("Accept ", ""))
}

test "a backup time supplies a held finish, which is accepted anew when it changes" {
  sheets = race_via_40k([to_40k, "{to_40k}, F 12:31:00.9"], "")
  tab = open_race(sheets)
  open_screen(tab, "Review")
  expect tab.has_text(css(".missing-finishes"), "add it to the Backup times sheet.")
  tab.click("Add backup times")
  tab.type("Backup times sheet", "1,12:31:00.2")
  expect places(tab) == ["1 Bea 3:30:01"]
  expect cases(tab) == ["1 Ann Held"] and times_to_accept(tab) == ["3:30:01"]
  expect tab.texts(css(".case .doubts li")) == [backup_doubt]
  expect tab.count(css(".missing-finishes")) == 0
  open_screen(tab, "Exceptions")
  expect tab.is_visible("Nobody missed a checkpoint.") and tab.is_visible("Every pace is possible.")
  open_screen(tab, "Review")
  tab.click("Accept Ann")
  expect places(tab) == ["1 Ann 3:30:01", "1 Bea 3:30:01"]

  type_over(tab, :backups, "1,12:31:10")
  expect times_to_accept(tab) == ["3:30:10"]
  type_over(tab, :reads, "{sheets.reads}F,1,12:31:07")
  expect places(tab) == ["1 Bea 3:30:01", "2 Ann 3:30:07"]
}

test "an acceptance lapses when the finish passes between backup and mat, even at the same time" {
  sheets = race_via_40k(["S 9:01:00, K 12:20:00"], "1,12:31:00")
  both = ["{sheets.reads}F,1,12:31:00", sheets.reads]
  tab = open_race(sheets)
  for reads in both {
    open_screen(tab, "Review")
    tab.click("Accept Ann")
    expect cases(tab) == ["1 Ann Official"]
    type_over(tab, :reads, reads)
    expect times_to_accept(tab) == ["3:30:00"]
  }
}

test "a backup finish gives up later passages, needs no reads, and is doubted for its pace" {
  reads = ["S 9:01:00, H 10:45:00, K 12:55:00", "", "", to_40k]
  tab = open_race(
    race_via_40k(reads, "1,12:31:00 2,8:59:00 2,12:40:00 2,12:40:02 3,9:00:00 4,12:22:00")
  )
  expect tab.texts(css(".results tbody .badge")) == ["Held", "Held", "Held", "Not seen"]
  expect cases(tab) == ["4 Di Held", "1 Ann Held", "2 Bea Held"]
  expect times_to_accept(tab) == ["3:21:00", "3:30:00", "3:40:00"]
  expect tab.texts(css(".case .doubts li")) == [
    backup_doubt,
    "Too fast from 40K to Finish: 2.195 km in 2:00, or 0:55/km.",
    backup_doubt,
    "No read at 40K.",
    "The 40K mat saw them after this finish, at 12:55:00.",
    backup_doubt,
    "No start after their gun, so they're timed from the gun.",
    "No read at Half.",
    "No read at 40K.",
    "A backup time of 08:59:00 disagrees with this finish, at 12:40:00. It isn't after their gun, so it can't be used.",
  ]
}

test "a backup time goes by bib and by the backup timer's clock" {
  var sheets =
    race_via_40k(["{to_40k}, F 12:32:00", to_40k], "1,12:30:30 2,12:34:30 X7,12:34:30 1,noon")
  sheets.runners = "1,Ann,F,30\n2,Bea,F,31,All,X7"
  sheets.reads = sheets.reads.replace(",2,", ",X7,")
  sheets.clocks = "F,9:01:00,9:00:00\nBackup,8:59:30,9:00:00"

  // Nor does it matter that Ann is handed a chip with Bea's number.
  sheets.swaps = each("", "1,2,12:33:00")
  tab = open_race(sheets)
  expect places(tab) == ["1 Ann 3:30:00"]
  expect cases(tab) == ["2 Bea Held"] and times_to_accept(tab) == ["3:34:00"]
  tab.click("Mend the backup times")
  expect tab.texts(css(".problems li")) == [
    "Line 3: There's no bib X7 among the runners.",
    "Line 4: “noon” isn't a time like 9:05:00 or 13:05:00.25.",
  ]
}

fn disagreement(backup: Str, finish: Str) -> Text {
  "A backup time of {backup} disagrees with this finish, at {finish}. "
    + "To use the backup time instead, strike out this finish."
}

test "a backup time that disagrees holds a clean run, and is used once that finish is struck out" {
  tab = open_race(race_via_40k(["{to_40k}, F 12:50:00"], ""))
  expect places(tab) == ["1 Ann 3:49:00"]
  type_over(tab, :backups, "1,12:31:00")
  expect times_to_accept(tab) == ["3:49:00"]
  expect tab.texts(css(".case .doubts li")) == [disagreement("12:31:00", "12:50:00")]

  open_screen(tab, "Results")
  open_runner(tab, "Ann")
  tab.click("Strike out F at 12:50:00.0")
  tab.click("Close")
  expect times_to_accept(tab) == ["3:30:00"]
  tab.click("Accept Ann")
  expect places(tab) == ["1 Ann 3:30:00"]
}

test "accepting a disagreement keeps the finish, whatever the lines' order, until there's another" {
  tab = open_race(race_via_40k(["{to_40k}, F 12:50:00"], "1,12:31:00 1,12:50:05.001"))
  open_screen(tab, "Review")
  expect tab.texts(css(".case .doubts li"))
    == [disagreement("12:31:00", "12:50:00"), disagreement("12:50:05.001", "12:50:00")]
  tab.click("Accept Ann")
  type_over(tab, :backups, "1,12:50:05.001\n1,12:50:01\n1,12:31:00\n1,12:31:00")
  expect places(tab) == ["1 Ann 3:49:00"]
  type_over(tab, :backups, "1,12:50:05.001\n1,12:32:00")
  expect cases(tab) == ["1 Ann Held"]
}

const backups_button = "Accept the 2 backup finishes with no other doubt"

test "each button takes in only its own, and a disagreement makes an acceptance lapse" {
  set_time_limit(120s)
  no_half = "S 9:01:00, K 12:20:00"
  sheets = race_via_40k(
    [
      to_40k,
      to_40k,
      no_half,
      "{no_half}, F 12:34:00",
      "{no_half}, F 12:35:00",
      "{no_half}, F 12:36:00",
    ],
    "1,12:31:00 2,12:32:00 2,12:32:00 3,12:33:00 4,12:34:01 6,12:37:00",
  )
  tab = open_race(sheets)
  open_screen(tab, "Review")
  tab.click(backups_button)
  expect tab.has_text(css("dialog"), "A mistyped bib can look the same.")
  tab.click("Cancel")
  expect tab.count(css(".case.is-held")) == 6
  tab.click(backups_button)
  tab.click("Accept them")
  expect places(tab) == ["1 Ann 3:30:00", "2 Bea 3:31:00"]
  open_screen(tab, "Review")
  tab.click("Accept the 2 that missed only one split")
  tab.click("Accept them")
  expect cases(tab).filter(it => it.ends_with("Held")) == ["3 Cat Held", "6 Fay Held"]
  expect tab.count(css(".section-heading button")) == 0
  expect places(tab)[2..] == ["3 Di 3:33:00", "4 Eve 3:34:00"]

  type_over(tab, :backups, "{sheets.backups}\n5,12:35:03")
  expect places(tab).last() == "4 Eve 3:34:00"
  type_over(tab, :backups, "{sheets.backups}\n5,12:35:30")
  expect cases(tab).has("5 Eve Held")
}

test "a backup finish with a disagreement or an impossible pace needs its own decision" {
  backups = "1,12:31:00 1,12:31:05 2,12:32:00 2,12:32:06 3,13:30:00"
  tab = open_race(race_via_40k([to_40k, to_40k, to_40k], backups))
  open_screen(tab, "Review")
  tab.click("Accept the 1 backup finish with no other doubt")
  tab.click("Accept them")
  expect cases(tab) == ["1 Ann Official", "2 Bea Held", "3 Cat Held"]
}

test "the backup button accepts no time that another tab changes or adds during the warning" {
  tab = open_race(race_via_40k([to_40k, to_40k, to_40k], "1,12:31:00 2,12:32:00"))
  other = open_tab("/")
  open_screen(tab, "Review")
  tab.click(backups_button)
  type_over(other, :backups, "1,12:31:00\n2,12:32:30\n3,12:33:00")
  tab.click("Accept them")
  expect cases(tab) == ["1 Ann Official", "2 Bea Held", "3 Cat Held"]
}

fn may_have_been(checkpoint: Str, time: Str) -> Text {
  "Their start, at {time}, may have been {checkpoint}, which is on the same mat. "
    + "Striking it out times them from the gun"
}

// The fastest run to Half takes 52:45.
test "a start that may have been a missed checkpoint is doubted, and no button takes it" {
  set_time_limit(120s)
  reads = [
    "S 11:15:00, F 13:30:00",
    "S 9:00:10, F 12:30:00",
    "S 9:52:44, F 13:30:00",
    "S 9:52:45, F 13:30:00",
    "S 10:00:00, S 11:45:00, F 13:30:00",
  ]
  tab = open_race(race_with(reads, course: "Start,0,S\nHalf,21.1,S\nFinish,42.195,F"))
  expect places(tab) == ["1 Eve 3:30:00"]
  expect cases(tab) == ["1 Ann Held", "2 Bea Held", "4 Di Held", "3 Cat Held"]
  expect tab.texts(css(".case .doubts")) == [
    "No read at Half. {may_have_been("Half", "11:15:00")}.",
    "No read at Half.",
    "No read at Half. {may_have_been("Half", "09:52:45")}.",
    "No read at Half.",
  ]
  tab.click("Accept the 2 that missed only one split")
  tab.click("Accept them")
  expect places(tab) == ["1 Bea 3:29:50", "2 Eve 3:30:00", "3 Cat 3:37:16"]

  open_runner(tab, "Ann")
  tab.click("Strike out S at 11:15:00.0")
  expect verdict(tab) == ["Held", "Accept 4:30:00"]
}

test "on laps, the card names the mat's next checkpoint, whichever one is missed" {
  finish_mat = each("F", "S")
  course = "Start,0,S\nLap 1,5,S\nLap 2,10,S\nTurn,15,T\nFinish,20,{finish_mat}"
  tab = open_race(
    race_with(["S 9:25:00, S 9:50:00, T 10:40:00, {finish_mat} 11:05:00"], course: course)
  )
  opening = if finish_mat == "S" { "{begun_before("09:25:00")} " } else { "" }
  expect cases(tab) == ["1 Ann Held"]
  expect tab.texts(css(".case .doubts li")) == [
    "No read at Lap 2.",
    "{opening}{may_have_been("Lap 1", "09:25:00")}, unless another passage is then taken for the start.",
  ]
}

// The fastest lap takes 12:30. Each runner's letter is their wave.
fn two_waves(reads: [Str], waves: Str) -> Sheets {
  sheets = race_with(reads, course: "Start,0,L\nFinish,5,L")
  lines = sheets.runners.lines()
  Sheets {
    ..sheets,
    waves: "A,9:00:00\nB,9:10:00",
    runners: List.filled_by(lines.size, at => "{lines[at]},{waves[at..at + 1]}").join("\n"),
  }
}

fn check_wave(time: Str) -> Text {
  "They may have started at {time}, when the start mat saw them before their gun, so check their wave."
}

test "someone who went with an earlier wave doesn't win by their wander back" {
  set_time_limit(120s)
  reads = ["L 9:00:10, L 9:22:00, L 9:37:00", "L 9:00:05, L 9:18:00"]
  tab = open_race(two_waves(reads, "BA"))
  expect places(tab) == ["1 Bea 17:55"]
  expect cases(tab) == ["1 Ann Held"] and times_to_accept(tab) == ["15:00"]
  expect tab.texts(css(".case .doubts li")) == [check_wave("09:00:10")]

  type_over(tab, :runners, two_waves(reads, "AA").runners)
  open_screen(tab, "Results")
  open_runner(tab, "Ann")
  tab.click("Strike out L at 09:37:00.0")
  tab.click("Close")
  expect places(tab) == ["1 Bea 17:55", "2 Ann 21:50"]
}

test "an earlier passage counts from the first gun on, if it's a lap before and not struck out" {
  reads = [
    "L 8:50:00, L 9:10:05, L 9:30:05",
    "L 9:00:10, L 9:12:39, L 9:33:39",
    "L 9:00:10, L 9:12:40, L 9:34:40",
  ]
  tab = open_race(two_waves(reads, "BBB"))
  expect places(tab) == ["1 Ann 20:00", "2 Bea 21:00"]
  open_runner(tab, "Cat")
  expect verdict(tab) == ["Held", "Accept 22:00"]
  tab.click("Strike out L at 09:00:10.0")
  tab.click("Close")
  expect places(tab) == ["1 Ann 20:00", "2 Bea 21:00", "3 Cat 22:00"]
}

test "a late start that was accepted stays so when an earlier wave's read comes, which its card gives" {
  set_time_limit(120s)
  tab = open_race(two_waves(["L 9:25:00, L 9:40:00"], "B"))
  open_screen(tab, "Review")
  tab.click("Accept Ann")
  type_over(tab, :reads, two_waves(["L 9:00:02, L 9:00:10, L 9:25:00, L 9:40:00"], "B").reads)
  expect cases(tab) == ["1 Ann Official"]
  expect tab.texts(css(".case .doubts li"))
    == ["{begun_before("09:25:00")} {check_wave("09:00:10")}"]
}

// This is what the one-split button saved for Ann before her start was doubted.
const accepted_by_button = `{"decisions":{"1":{"accepted":{"gun":32400000,"times":[[0,40500000],[2,48600000]],"doubts":[{"missed":1}]}}}}`

test "a doubtful start that a button once took is held again, until its own decision is saved" {
  course = "Start,0,S\nHalf,21.1,S\nFinish,42.195,F"
  tab = open_race(race_with(["S 11:15:00, F 13:30:00"], course: course))
  tab.store(:unsent, "rulings", accepted_by_button)
  tab.reload()
  expect cases(tab) == ["1 Ann Held"]
  expect tab.is_visible("This was accepted, but the evidence has changed since.")
  tab.click("Accept Ann")
  tab.reload()
  expect places(tab) == ["1 Ann 2:15:00"]
}
