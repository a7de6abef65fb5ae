import test_tabs { BrowserTab, css, open_tab, wait }
import ../helpers {
  club_race, open_race, open_runner, open_screen, open_sheet, places, race_via_40k, small_race,
  times_to_accept, to_40k,
}
import ../sheets/sheet { Sheets }

with test_tabs

fn exported(tab: BrowserTab, item: Str) -> List<Text> {
  tab.click("Export")
  tab.click(item)
  file = tab.downloads().last() else panic("a file was downloaded")
  file.text().lines().map(line => Text(line))
}

fn open_file(tab: BrowserTab, saved: [u8]) {
  open_screen(tab, "Data")
  tab.add_file("race.json", "application/json", saved)
  tab.type(css(".race-bar input[type=file]"), "race.json")
}

test "the results are exported with measured splits, and no time for a finish that isn't official" {
  expect exported(open_race(), "Results and splits (CSV)") == [
    "Place,Bib,Name,Chip time,Gender,Gender place,Age group,Age group place,Wave,Status,Out,Turn,Back,Finish source",
    "1,3,Cy,0:39:00,Men,1,M 40–49,1,Early,Official,0:08:00,0:20:00,0:31:00,Mat",
    "2,1,Ada,0:40:01,Women,1,F 30–39,1,Early,Official,0:08:00,0:20:00,0:32:00,Mat",
    "2,2,Bo,0:40:01,Men,2,M 40–49,2,Late,Official,0:08:00,0:20:00,0:32:00,Mat",
    "4,8,Hana,0:50:00,Women,2,F 30–39,2,Late,Official,0:10:00,0:25:00,0:40:00,Mat",
    ",4,Dee,,Women,,F 30–39,,Early,Held,0:08:00,,0:34:00,",
    ",5,Eli,,Men,,M 20–29,,Early,Held,0:08:00,0:11:00,0:26:00,",
    ",6,Fay,,Women,,F 50–59,,Early,No finish,0:10:00,0:25:00,0:40:00,",
    ",7,Gus,,Men,,M 30–39,,Late,Not seen,,,,",
  ]
}

test "the exceptions are exported separately, and a name can't run as a formula" {
  tab = open_race(Sheets { ..small_race, runners: small_race.runners.replace("Eli", "=Eli") })
  expect exported(tab, "Missed checkpoints (CSV)")[1..]
    == ["Turn,4,Dee,0:21:00,Held", "Finish,6,Fay,0:50:00,No finish"]
  expect exported(tab, "Impossible paces (CSV)")[1..]
    == [`"Out to Turn","5","'=Eli","3","0:03:00","0:01:00","Too fast","Held"`]
}

test "a saved race opens on another computer, with its name and decisions" {
  tab = open_race()
  open_screen(tab, "Review")
  tab.click("Accept Dee")
  open_screen(tab, "Data")
  tab.type("Race name", "Harbor 10K")
  tab.click("Save the race to a file")
  saved = tab.downloads()[0]
  expect saved.name == "Harbor 10K race.json"

  other = open_tab("/", browser: "laptop")
  open_screen(other, "Data")
  other.add_file("other.json", "application/json", "\{}".bytes)
  other.type(css(".race-bar input[type=file]"), "other.json")
  expect other.is_visible("That isn't a race that this page saved.")
  open_file(other, saved.body)
  expect places(other).has("4 Dee 44:00") and other.texts(css("h1")) == ["Harbor 10K"]
}

test "the sample gives way to a new race at once, but a real race only after a warning" {
  tab = open_tab("/")
  tab.click("Time your own race")
  expect tab.texts(css("h1")) == ["Untitled race"] and tab.value("Course sheet") == ""
  tab.type("Course sheet", "Start,0,A")
  tab.click("Start a new race")
  tab.click("Cancel")
  expect tab.value("Course sheet") == "Start,0,A"
  tab.click("Load the sample")
  tab.click("Replace it")
  wait(1s)
  expect tab.value("Course sheet").contains("Finish, 42.195, FINISH")
}

test "a new race doesn't inherit decisions about the same bibs" {
  tab = open_race()
  open_screen(tab, "Review")
  tab.click("Disqualify Eli")
  open_screen(tab, "Data")
  tab.click("Start a new race")
  tab.click("Replace it")
  expect (tab.stored(:unsent, "rulings") else "").contains(`"decisions":{}`)
}

test "the export tells a place among women from a place in an age group" {
  expect exported(open_race(club_race), "Results and splits (CSV)")[2]
    == "2,2,Bea,0:41:00,Women,2,F 40–49,1,All,Official,0:20:28,Mat"
}

// The page saved this before it could recover a finish. Bea's acceptance has every kind of doubt
// that there was. Ann's was given while her walk back was struck out, which it no longer is.
const earlier_race: [u8] = embed "earlier_race.json"

test "a race that an earlier version saved opens with its decisions" {
  tab = open_tab("/")
  open_file(tab, earlier_race)
  expect places(tab) == ["1 Di 3:38:00", "2 Bea 3:49:00"]
  open_screen(tab, "Review")
  expect tab.texts(css(".case header"))
    == ["1 Ann Held", "4 Di Official", "3 Cat Disqualified", "2 Bea Official"]
}

// The page saved this before it took backup times. Dee is accepted, Eli is disqualified, and Ada's
// first finish is struck out.
const race_before_backups: [u8] = embed "race_before_backups.json"

test "a race from before backup times opens as it was, from a file or from the browser" {
  tab = open_tab("/")
  if each(true, false) {
    open_file(tab, race_before_backups)
  } else {
    parts = race_before_backups.trim().strip_prefix(`{"sheets":`)?.strip_suffix("}")
      else panic("the sheets come first")
    (sheets, some(rulings)) = parts.cut_bytes(`,"rulings":`) else panic("the rulings follow")
    tab.store_file("sheets/race", sheets)
    tab.store(:unsent, "rulings", rulings.utf8_lossy())
    tab.reload()
  }

  expect places(tab) == ["1 Cy 39:00", "2 Bo 40:01", "3 Dee 44:00", "4 Ada 49:30", "5 Hana 50:00"]
  expect tab.texts(css(".results tbody .badge"))[5..] == ["No finish", "Disqualified", "Not seen"]
  open_sheet(tab, "Backup times")
  expect tab.value("Backup times sheet") == ""
  open_screen(tab, "Steps")
  expect tab.value("Tolerance, in seconds") == "5"
}

// The page saved this with all five accepted. Ann and Cat have late starts, and Bea went with an
// earlier wave. Di has a backup finish, and Eve a backup time that disagrees.
const race_with_doubtful_starts: [u8] = embed "race_with_doubtful_starts.json"

test "saved acceptances of doubtful starts and of backup times still stand" {
  tab = open_tab("/")
  open_file(tab, race_with_doubtful_starts)
  expect places(tab) == ["1 Ann 15:00", "2 Bea 16:00", "3 Cat 17:00", "4 Di 30:00", "5 Eve 31:00"]
  open_screen(tab, "Review")
  for name in ["Ann", "Bea", "Cat", "Di", "Eve"] { tab.click("Reopen {name}") }
  expect times_to_accept(tab) == ["15:00", "16:00", "17:00", "30:00", "31:00"]
}

test "a saved race keeps its backup times, their strikes and the tolerance" {
  set_time_limit(120s)
  finished = "{to_40k}, F 12:31:00"
  backups = "1,12:30:55 2,12:31:05 3,12:31:05.1 4,12:31:02 4,13:10:00"
  tab = open_race(race_via_40k([finished, finished, finished, finished], backups))
  expect places(tab) == ["1 Ann 3:30:00", "1 Bea 3:30:00"]
  expect tab.texts(css(".results tbody .badge"))[2..] == ["Held", "Held"]
  open_runner(tab, "Di")
  tab.click("Strike out the backup time 13:10:00")
  tab.click("Close")
  expect places(tab) == ["1 Ann 3:30:00", "1 Bea 3:30:00", "1 Di 3:30:00"]
  open_screen(tab, "Steps")
  tab.type("Tolerance, in seconds", "6")
  tab.press("enter")
  all_four: List<Text> = ["1 Ann 3:30:00", "1 Bea 3:30:00", "1 Cat 3:30:00", "1 Di 3:30:00"]
  expect places(tab) == all_four
  open_screen(tab, "Data")
  tab.click("Save the race to a file")

  other = open_tab("/", browser: "laptop")
  open_file(other, tab.downloads()[0].body)
  expect places(other) == all_four
  open_runner(other, "Di")
  expect other.texts(css(".backups tbody tr"))
    == ["12:31:02 4 Agrees Strike out", "13:10:00 5 Struck out Restore"]
}

test "the export gives the source of an official time, and of no other" {
  set_time_limit(120s)
  reads = [to_40k, "{to_40k}, F 12:31:00.9", "S 9:01:00, H 10:45:00, K 12:55:00"]
  sheets = race_via_40k(reads, "1,12:31:00.2 3,12:31:00")
  tab = open_race(sheets)
  open_screen(tab, "Review")
  tab.click("Accept Ann")
  expect exported(tab, "Results and splits (CSV)")[1..] == [
    "1,1,Ann,3:30:01,Women,1,F 30–39,1,All,Official,1:44:00,3:19:00,Backup",
    "1,2,Bea,3:30:01,Women,1,F 30–39,1,All,Official,1:44:00,3:19:00,Mat",
    ",3,Cat,,Women,,F 30–39,,All,Held,1:44:00,,",
  ]

  open_sheet(tab, "Backup times")
  tab.type("Backup times sheet", "1,12:31:10")
  wait(1s)
  expect exported(tab, "Results and splits (CSV)")[2]
    == ",1,Ann,,Women,,F 30–39,,All,Held,1:44:00,3:19:00,"
  open_sheet(tab, "Reads")
  tab.type("Reads sheet", "{sheets.reads}F,1,12:31:07")
  wait(1s)
  expect exported(tab, "Results and splits (CSV)")[2]
    == "2,1,Ann,3:30:07,Women,2,F 30–39,2,All,Official,1:44:00,3:19:00,Mat"
}
