import test_tabs { BrowserTab, css, wait }
import ../helpers { open_race, open_screen, open_sheet, places, race_with, small_race, warnings }
import ../sheets/sheet { Sheets }

with test_tabs

test "a race that's pasted sheet by sheet gets its results, and outlasts a reload" {
  tab = open_race(Sheets {})
  expect tab.texts(css(".empty button"))
    == ["Paste the course", "Paste the waves", "Paste the runners", "Paste the reads"]
  for sheet in Sheet.all {
    open_sheet(tab, sheet.title)
    tab.paste("{sheet.title} sheet", small_race.text(sheet))
  }

  wait(1s)
  expect tab.texts(css(".sheet-label small"))
    == ["5 checkpoints", "2 waves", "8 runners", "38 reads", "1 swap", "1 check", "Optional"]
  tab.reload()
  expect places(tab) == ["1 Cy 39:00", "2 Ada 40:01", "2 Bo 40:01", "4 Hana 50:00"]
}

test "what was just typed counts, even if the person leaves at once" {
  tab = open_race()
  open_sheet(tab, "Chip swaps")
  tab.type("Chip swaps sheet", "")
  expect places(tab) == ["1 Cy 39:00", "2 Ada 40:01", "3 Hana 50:00"]
}

test "a bad read is named by its line, and the results say that they leave it out" {
  tab = open_race(Sheets { ..small_race, reads: "\nF,1,noon\n{small_race.reads}" })
  expect tab.is_visible("These results leave out 1 bad line of the Reads sheet.")
  tab.click("Mend the reads")
  expect tab.texts(css(".problems li"))
    == ["Line 2: “noon” isn't a time like 9:05:00 or 13:05:00.25."]
}

test "a mistake in the course takes the results away until it's mended" {
  tab = open_race(Sheets { ..small_race, course: small_race.course.replace("10", "ten") })
  expect places(tab).is_empty()
  tab.click("Mend the course")
  tab.type("Course sheet", small_race.course)
  expect places(tab).size == 4
}

test "an open sheet follows a change in another tab" {
  (tab, other) = (open_race(), test_tabs.open_tab("/"))
  open_sheet(tab, "Waves")
  open_sheet(other, "Waves")
  other.type("Waves sheet", "Solo,9:00:00")
  wait(1s)
  expect tab.value("Waves sheet") == "Solo,9:00:00"
}

test "each mat's file adds to the reads, whatever its columns are" {
  tab = open_race(Sheets { ..small_race, reads: "time;tag;reader\n9:00:05;3;S" })
  open_sheet(tab, "Reads")
  tab.add_file("b.csv", "text/csv", "B,3,9:09:05\r\nT,3,9:20:05\r\nB,3,9:32:05".bytes)
  tab.add_file("f.csv", "text/csv", "\u{feff}Chip,Time,Mat\n3,9:39:05,F\n".bytes)
  tab.add_file("f.xlsx", "application/zip", [0xff, 0xfe, 0xfd])
  tab.drop_files(css(".editor"), ["b.csv", "f.xlsx", "f.csv"])
  expect tab.is_visible("That file isn't UTF-8 text. Save it as CSV, and try again.")
  expect places(tab) == ["1 Cy 39:00"] and tab.count(css(".left-out")) == 0
}

test "a sheet is cleared only after a warning" {
  tab = open_race()
  open_sheet(tab, "Chip swaps")
  tab.click("Clear")
  tab.click("Cancel")
  expect tab.value("Chip swaps sheet") == small_race.swaps
  tab.click("Clear")
  tab.click("Clear it")
  expect tab.value("Chip swaps sheet") == "" and tab.is_disabled("Clear")
}

test "a very long paste is previewed, and all of it still counts" {
  tab = open_race(Sheets { ..small_race, reads: "" })
  open_sheet(tab, "Reads")
  tab.paste("Reads sheet", "# {"x".repeat(98)}\n".repeat(10_000) + small_race.reads)
  expect tab.count(css(".editor textarea")) == 0
  expect places(tab).size == 4
}

test "a file that's dropped in the middle of typing loses nothing" {
  tab = open_race()
  open_sheet(tab, "Chip swaps")
  tab.add_file("more.csv", "text/csv", "3,N3".bytes)
  tab.type("Chip swaps sheet", "1,N1")
  tab.drop_files(css(".editor"), ["more.csv"])
  wait(1s)
  expect tab.value("Chip swaps sheet") == "1,N1\nbib, chip, time\n3,N3"
}

test "the results say so when the reads' chips aren't the runners'" {
  tab = open_race()
  expect tab.count(css(".unmatched")) == 0
  open_sheet(tab, "Runners")
  tab.type("Runners sheet", "1,Ada,F,34,Early\n2,Bo,M,41,Late")
  expect places(tab).size == 2
  expect tab.texts(css(".unmatched p")) == ["24 of the 38 reads are of chips that no runner had."]
}

test "a clock check that's listed twice counts once, and a contradiction stops the results" {
  sheets = race_with(["S 9:00:10, F 9:25:30"], course: "Start,0,S\nFinish,5,F")
  tab = open_race(Sheets { ..sheets, clocks: "F,9:00:30,9:00:00\nF,9:00:30,9:00:00" })
  expect places(tab) == ["1 Ann 24:50"] and tab.count(css(".left-out")) == 0

  open_sheet(tab, "Mat clocks")
  tab.add_file("clocks.csv", "text/csv", "Mat,Shown,Actual\nF,9:00:30,9:00:00".bytes)
  tab.drop_files(css(".editor"), ["clocks.csv", "clocks.csv"])
  expect tab.texts(css(".sheet-label small"))[Int(Sheet.clocks)] == "1 check"
  expect tab.count(css(".problems")) == 0

  tab.type("Mat clocks sheet", "F,9:00:30,9:00:00\nF,9:00:30,9:00:05")
  expect places(tab).is_empty() and tab.is_visible("No results yet")
}

test "backup times are optional, and are edited and saved like the other sheets" {
  tab = test_tabs.open_tab("/")
  open_sheet(tab, "Backup times")
  expect tab.value("Backup times sheet") == ""
  tab.type("Backup times sheet", "139,12:31:00\n139,12:31:00\n0,12:32:00")
  wait(1s)
  tab.reload()
  expect tab.is_visible("These results leave out 1 bad line of the Backup times sheet.")
  tab.click("Mend the backup times")
  expect tab.texts(css(".problems li")) == ["Line 3: There's no bib 0 among the runners."]
  tab.type("Backup times sheet", "139,12:31:00\n139,12:31:00")
  wait(1s)
  expect tab.texts(css(".sheet-label small")).last() == "1 time"
}

// Chip 101 runs 25:00, and chip 102 runs 20:00.
fn open_runners(runners: Str) -> BrowserTab {
  open_race(Sheets {
    course: "Start,0,S\nFinish,5,F",
    waves: "All,9:00:00",
    runners,
    reads: "S,101,9:00:00\nS,102,9:00:00\nF,101,9:25:00\nF,102,9:20:00",
  })
}

fn unused_in(tab: BrowserTab, title: Str) -> List<Text> {
  open_sheet(tab, title)
  tab.texts(css(".unused-titles"))
}

const crossed_chips = "101,Ann,F,30,All,102\n102,Bea,F,31,All,101"

test "a chip column under another title is named, and the results say that they go by bibs" {
  tab = open_runners("Bib,Name,Gender,Age,Wave,Chip ID\n{crossed_chips}")
  expect places(tab) == ["1 Bea 20:00", "2 Ann 25:00"]
  expect warnings(tab) == [
    "A header of the Runners sheet has no chip column, so these results are going by bibs. "
      + "Its title “Chip ID” isn't used.",
  ]
  tab.click("Check the header")
  expect tab.texts(css(".unused-titles")) == ["The title “Chip ID” isn't used."]

  tab.type("Runners sheet", "Bib,Name,Gender,Age,Wave,Chip\n{crossed_chips}")
  expect places(tab) == ["1 Ann 20:00", "2 Bea 25:00"]
  expect warnings(tab).is_empty() and unused_in(tab, "Runners").is_empty()
}

test "the results name every unused title, and each column that's missing" {
  tab = open_runners("Bib,Name,M/F,Age on day,Wave,Chip\n{crossed_chips}")
  expect places(tab) == ["1 Ann 20:00", "2 Bea 25:00"]
  expect warnings(tab) == [
    "A header of the Runners sheet has no gender or age column. "
      + "Its titles “M/F” and “Age on day” aren't used.",
  ]
}

test "the results warn only of a header that has both an unused title and a missing column" {
  clubs = "101,Ann,F,30,Harriers\n102,Bea,F,31,Striders"
  var tab = open_runners("Bib,Name,Gender,Age,Club\n{clubs}")
  expect places(tab) == ["1 Bea 20:00", "2 Ann 25:00"]
  expect warnings(tab).map(it => it.contains("going by bibs")) == [true]

  tab = open_runners("Bib,Name,Gender,Age,Club,Chip\n{clubs}")
  expect places(tab) == ["1 Bea 20:00", "2 Ann 25:00"] and warnings(tab).is_empty()
  expect unused_in(tab, "Runners") == ["The title “Club” isn't used."]

  tab = open_runners("Bib,Name\n101,Ann\n102,Bea")
  expect places(tab) == ["1 Bea 20:00", "2 Ann 25:00"] and warnings(tab).is_empty()
  expect unused_in(tab, "Runners").is_empty()
}

test "any sheet names a title that it doesn't use, and its lines still count" {
  dated = "S,1,2027-01-09,9:00:00\nF,1,2027-01-09,9:25:00"
  sheets = race_with([""], course: "Start,0,S\nFinish,5,F")
  tab = open_race(Sheets { ..sheets, reads: "Mat,Chip,Date,Time\n{dated}" })
  expect places(tab) == ["1 Ann 25:00"] and warnings(tab).is_empty()
  expect unused_in(tab, "Reads") == ["The title “Date” isn't used."]
}

test "a header may use the other titles, with semicolons, decimal commas and codes in either case" {
  tab = open_race(Sheets {
    course: "Checkpoint;Distance;Reader\nStart;0;S\nFinish;21,1;F",
    waves: "Wave;Time\nAll;9:00:00",
    runners: "Bib;Name;Sex;Age;Tag\n1;Ann;W;34;c7",
    reads: "Time;Tag;Reader\n9:00:00,5;C7;s\n10:30:00,6;C7;f",
  })

  expect tab.texts(css(".results tbody tr")) == ["1 1 Ann 1:30:01 Women #1 F 30–39 #1 All Official"]
  expect warnings(tab).is_empty()
  for sheet in Sheet.all { expect unused_in(tab, sheet.title).is_empty() }
}

test "a long list of bad lines or stray chips is cut short, and the results count them all" {
  var sheets = race_with(["S 9:00:00, F 9:20:00"], course: "Start,0,S\nFinish,5,F")
  for number in 1..=9 { sheets.reads += "F,X{number},9:30:00\n" }
  sheets.reads += "F,1,noon\n".repeat(22)
  tab = open_race(sheets)
  expect places(tab) == ["1 Ann 20:00"]
  expect warnings(tab) == [
    "These results leave out 22 bad lines of the Reads sheet.",
    "9 of the 11 reads are of chips that no runner had.",
  ]
  tab.click("Mend the reads")
  expect tab.count(css(".problems li")) == 20 and tab.texts(css(".problems p")) == ["And 2 more."]
  open_screen(tab, "Steps")
  expect tab.texts(css(".facts li"))
    == List.filled_by(8, at => "X{at + 1} was read 1 time while nobody had it")
      + [Text("And 1 more chip")]
}
