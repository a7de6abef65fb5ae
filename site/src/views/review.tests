// Doubtful starts are tested in review_starts.tests, and backup times in review_backups.tests.
import test_tabs { css, open_tab, wait }
import ../helpers {
  ann_reads, bea_reads, cases, club_race, open_race, open_runner, open_screen, open_sheet, places,
  race_with, small_race, verdict,
}
import ../sheets/sheet { Sheets }

with test_tabs

test "held finishes are listed fastest first, with the place that each would take" {
  tab = open_race()
  expect cases(tab) == ["5 Eli Held", "4 Dee Held"]
  expect tab.texts(css(".ruling small")) == ["Would be #1 overall", "Would be #4 overall"]
  expect tab.texts(css(".ruling .primary")) == ["Accept 35:00", "Accept 44:00"]
  expect tab.texts(css(".masthead .badge")) == ["2"]
}

test "decisions change the results, outlast a reload and can be reopened" {
  tab = open_race()
  open_screen(tab, "Review")
  tab.click("Accept Dee")
  tab.click("Disqualify Eli")
  expect tab.is_visible("Every finish is decided") and tab.count(css(".masthead .badge")) == 0
  tab.reload()
  expect places(tab) == ["1 Cy 39:00", "2 Ada 40:01", "2 Bo 40:01", "4 Dee 44:00", "5 Hana 50:00"]
  expect cases(tab) == ["5 Eli Disqualified", "4 Dee Official"]
  tab.click("Reopen Dee")
  tab.click("Reopen Eli")
  expect cases(tab) == ["5 Eli Held", "4 Dee Held"]
}

test "an acceptance lapses when the runner's reads change, and a disqualification doesn't" {
  tab = open_race()
  open_screen(tab, "Review")
  tab.click("Accept Dee")
  tab.click("Disqualify Eli")
  open_sheet(tab, "Mat clocks")
  tab.type("Mat clocks sheet", "F,8:02:00,8:00:00")
  expect cases(tab) == ["5 Eli Disqualified", "4 Dee Held"]
  expect tab.is_visible("This was accepted, but the evidence has changed since.")
}

test "a clean finish can be disqualified from its drawer, and a missing one can't be accepted" {
  tab = open_race()
  open_runner(tab, "Fay")
  expect tab.count(css(".runner .ruling button")) == 0
  tab.click("Close")
  open_runner(tab, "Cy")
  tab.click("Disqualify Cy")
  tab.click("Close")
  expect places(tab) == ["1 Ada 40:01", "1 Bo 40:01", "3 Hana 50:00"]
  expect cases(tab) == ["5 Eli Held", "3 Cy Disqualified", "4 Dee Held"]
}

test "a disqualification outlasts the finish, and its card then comes last until it's reopened" {
  tab = open_race(race_with(["S 9:00:00, F 9:20:00", "F 9:25:00"], course: "Start,0,S\nFinish,5,F"))
  open_runner(tab, "Ann")
  tab.click("Disqualify Ann")
  tab.click("Close")
  expect cases(tab) == ["1 Ann Disqualified", "2 Bea Held"]
  tab.click("Ann")
  tab.click("Strike out F at 09:20:00.0")
  tab.click("Close")
  expect cases(tab) == ["2 Bea Held", "1 Ann Disqualified"]
  tab.click("Reopen Ann")
  expect cases(tab) == ["2 Bea Held"]
  open_screen(tab, "Results")
  open_runner(tab, "Ann")
  expect verdict(tab) == ["No finish"]
}

// Hana misses the turn too, and Cy the start.
fn race_with_more_gaps() -> Sheets {
  Sheets {
    ..small_race,
    reads: small_race.reads.replace("T,8,9:36:00", "").replace("S,3,9:00:05", ""),
  }
}

test "those who missed one split can be accepted together, after a warning" {
  tab = open_race(race_with_more_gaps())
  open_screen(tab, "Review")
  tab.click("Accept the 2 that missed only one split")
  tab.click("Cancel")
  expect tab.count(css(".case.is-held")) == 4
  tab.click("Accept the 2 that missed only one split")
  tab.click("Accept them")
  expect cases(tab) == ["5 Eli Held", "3 Cy Held", "4 Dee Official", "8 Hana Official"]
}

test "two missed splits, an impossible pace or an earlier finish each need their own decision" {
  no_half = "S 9:01:00, B 12:05:00, C 12:44:00, F 12:45:00"
  worse = each(
    "S 9:01:00, C 12:44:00, F 12:45:00",
    "S 9:01:00, B 12:40:00, C 12:44:00, F 12:45:00",
    "S 9:01:00, F 11:00:00, B 12:05:00, C 12:44:00, F 12:45:00",
  )
  tab = open_race(race_with([worse, no_half, no_half]))
  open_screen(tab, "Review")
  tab.click("Accept the 2 that missed only one split")
  tab.click("Accept them")
  expect cases(tab) == ["1 Ann Held", "2 Bea Official", "3 Cat Official"]
}

test "accepting doesn't undo a disqualification that another tab made meanwhile" {
  (tab, other) = (open_race(race_with_more_gaps()), open_tab("/"))
  open_screen(tab, "Review")
  tab.click("Accept the 2 that missed only one split")
  open_screen(other, "Review")
  other.click("Disqualify Dee")
  tab.click("Accept them")
  wait(1s)
  expect cases(other) == ["5 Eli Held", "3 Cy Held", "4 Dee Disqualified", "8 Hana Official"]
}

test "a long review has pages, and a clean race has none" {
  bibs = List.filled_by(13, at => at + 10)
  tab = open_race(Sheets {
    ..small_race,
    runners: bibs.map(bib => "{bib},Runner{bib},,,Early").join("\n"),
    reads: bibs.map(bib => "F,{bib},10:{bib}:00").join("\n"),
    swaps: "",
  })

  expect cases(tab).size == 12
  tab.click("Next page")
  expect cases(tab) == ["22 Runner22 Held"]

  clean = open_race(Sheets { ..small_race, runners: "1,Ada,F,34,Early", swaps: "" })
  expect cases(clean).is_empty() and clean.is_visible("Nothing to review")
}

test "the review mentions someone whose finish is missing, until a backup read supplies it" {
  tab = open_race()
  open_screen(tab, "Review")
  expect tab.has_text(css(".missing-finishes"), "1 runner reached Back with no time at the finish.")
  open_sheet(tab, "Reads")
  tab.add_file("backup.csv", "text/csv", "F,6,9:52:00".bytes)
  tab.drop_files(css(".editor"), ["backup.csv"])
  expect places(tab).last() == "5 Fay 52:00"
  open_screen(tab, "Review")
  expect tab.count(css(".missing-finishes")) == 0
}

test "a held finish that ties would share its place, and does once it's accepted" {
  tab = open_race(club_race)
  open_screen(tab, "Review")
  expect tab.texts(css(".ruling small")) == ["Would be #3 overall"]
  tab.double_click("Accept Eve")
  expect places(tab)[2..] == ["3 Cat 42:00", "3 Eve 42:00", "5 Di 43:00"]
}

test "a finisher who walks back down the course is held, and wins once she's accepted" {
  tab = open_race(race_with([ann_reads, bea_reads]))
  expect cases(tab) == ["1 Ann Held"]
  expect tab.texts(css(".ruling .primary")) == ["Accept 3:30:00"]
  expect tab.texts(css(".case .doubts li"))
    == ["No read at 42K.", "The 42K mat saw them after this finish, at 12:37:00."]
  expect tab.count(css(".missing-finishes")) == 0
  open_screen(tab, "Exceptions")
  expect tab.texts(css(".misses tbody tr")) == ["42K 42 1 Ann ≈ 3:29:01 Held"]
  expect places(tab) == ["1 Bea 3:44:00"]
  expect tab.texts(css(".podium"))
    == ["Women 1 finisher 1 Bea 3:44:00 1 held finish could change this"]

  open_screen(tab, "Review")
  tab.click("Accept Ann")
  tab.reload()
  expect places(tab) == ["1 Ann 3:30:00", "2 Bea 3:44:00"]
}

test "someone who walked back isn't accepted along with those who missed one split" {
  no_half = "S 9:01:00, B 12:05:00, C 12:44:00, F 12:45:00"
  tab = open_race(race_with([ann_reads, bea_reads, no_half, no_half]))
  expect cases(tab) == ["1 Ann Held", "3 Cat Held", "4 Di Held"]
  tab.click("Accept the 2 that missed only one split")
  tab.click("Accept them")
  expect cases(tab) == ["1 Ann Held", "3 Cat Official", "4 Di Official"]
}

test "every checkpoint after a finish counts as missed, and the card names the first" {
  tab = open_race(race_with(["S 9:01:00, H 10:45:00, F 12:31:00, B 13:00:00, C 13:40:00"]))
  expect cases(tab) == ["1 Ann Held"]
  expect tab.texts(css(".ruling .primary")) == ["Accept 3:30:00"]
  expect tab.texts(css(".case .doubts li")) == [
    "No read at 35K.",
    "No read at 42K.",
    "The 35K mat saw them after this finish, at 13:00:00.",
  ]
}

test "on two laps, a walk back is held, and lingering at halfway isn't a finish" {
  tab = open_race(
    race_with(
      [
        "S 9:01:00, A 9:50:00, S 10:45:00, S 12:31:00, A 13:05:00",
        "S 9:01:00, A 9:50:00, S 10:45:00, S 10:45:30, A 11:35:00",
      ],
      course: "Start,0,S\n10K,10,A\nHalf,21.1,S\n31K,31.1,A\nFinish,42.195,S",
    )
  )

  expect tab.texts(css(".results tbody .badge")) == ["Held", "No finish"]
  expect cases(tab) == ["1 Ann Held"]
  expect tab.texts(css(".ruling .primary")) == ["Accept 3:30:00"]
  expect tab.texts(css(".case .doubts li"))
    == ["No read at 31K.", "The 31K mat saw them after this finish, at 13:05:00."]
}

test "someone who crosses the start only after finishing is timed from the gun" {
  tab = open_race(race_with(["F 9:25:00, S 9:30:00"], course: "Start,0,S\nFinish,5,F"))
  expect cases(tab) == ["1 Ann Held"]
  expect tab.texts(css(".ruling .primary")) == ["Accept 25:00"]
  expect tab.texts(css(".case .doubts li")) == [
    "No start after their gun, so they're timed from the gun.",
    "The Start mat saw them after this finish, at 09:30:00.",
  ]
}

test "a read that doesn't fit is mentioned, and isn't called missing" {
  out_of_order = "S 9:01:00, B 11:55:00, H 12:10:00, C 12:30:00, F 12:31:00"
  tab = open_race(race_with([ann_reads.replace("12:31:00", "12:12:59"), out_of_order]))
  expect cases(tab) == ["2 Bea Held"]
  expect tab.texts(css(".case .doubts li"))
    == ["The Half mat saw them at 12:10:00, which doesn't fit their route."]
  expect tab.has_text(css(".missing-finishes"), "1 runner reached 42K with no time at the finish.")
  open_screen(tab, "Results")
  open_runner(tab, "Ann")
  expect tab.texts(css(".runner .doubts li, .runner .ruling small")) == [
    "The Finish mat saw them at 12:12:59, which doesn't fit their route.",
    "With no finish on their route, there's no time to accept.",
  ]
}

const five_mats = "Start,0,S\n10K,10,T\nHalf,21.1,H\n35K,35,B\nFinish,42.195,F"

// The Half mat reads Ann after 35K, misses Bea, and reads Cat only once she has finished.
fn race_out_of_order() -> Sheets {
  reads = [
    "S 9:01:00, T 9:50:00, B 11:55:00, H 12:05:00, F 12:31:00",
    "S 9:01:00, T 9:51:00, B 11:58:00, F 12:35:00",
    "S 9:01:00, T 9:52:00, B 11:59:00, F 12:38:00, H 13:30:00",
  ]
  race_with(reads, course: five_mats)
}

test "someone who was read out of order isn't accepted with those whom a mat missed" {
  tab = open_race(race_out_of_order())
  open_screen(tab, "Review")
  tab.click("Accept the 2 that missed only one split")
  tab.click("Accept them")
  expect cases(tab) == ["1 Ann Held", "2 Bea Official", "3 Cat Official"]
  expect places(tab) == ["1 Bea 3:34:00", "2 Cat 3:37:00"]
  open_screen(tab, "Review")
  tab.click("Accept Ann")
  expect places(tab) == ["1 Ann 3:30:00", "2 Bea 3:34:00", "3 Cat 3:37:00"]
}

test "a read that's out of order stops counting against someone once it's struck out" {
  tab = open_race(race_out_of_order())
  open_runner(tab, "Ann")
  tab.click("Strike out H at 12:05:00.0")
  tab.click("Close")
  open_screen(tab, "Review")
  expect tab.is_visible("Accept the 3 that missed only one split")
}

test "a read that's out of order counts even if another tab adds it during the warning" {
  sheets = race_out_of_order()
  tab = open_race(Sheets { ..sheets, reads: sheets.reads.replace("H,1,12:05:00\n", "") })
  other = open_tab("/")
  open_screen(tab, "Review")
  tab.click("Accept the 3 that missed only one split")
  open_sheet(other, "Reads")
  other.type("Reads sheet", sheets.reads)
  wait(1s)
  tab.click("Accept them")
  expect cases(tab) == ["1 Ann Held", "2 Bea Official", "3 Cat Official"]
}
