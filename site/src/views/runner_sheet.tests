import test_tabs { BrowserTab, css }
import ../helpers {
  ann_reads, backup_rows, club_race, open_race, open_runner, open_sheet, places, race_via_40k,
  race_with, small_race, to_40k, verdict,
}
import ../sheets/sheet { Sheets }

with test_tabs

test "a runner's drawer has their places, their splits and why each passage was used or not" {
  tab = open_race()
  open_runner(tab, "Ada")
  expect tab.texts(css(".runner .stats div"))
    == ["Chip time 40:01", "Overall #2", "Women #1", "F 30–39 #1"]
  expect tab.texts(css(".splits tbody tr")) == [
    "Start 0 09:00:30.0 0:00.0",
    "Out 2 09:08:30.0 8:00.0 4:00/km",
    "Turn 5 09:20:30.0 20:00.0 4:00/km",
    "Back 8 09:32:30.0 32:00.0 4:00/km",
    "Finish 10 09:40:30.2 40:00.2 4:00/km",
  ]
  expect tab.texts(css(".passages tbody tr")) == [
    "08:40:00.0 F 1 1 1 Before their gun Strike out",
    "09:00:28.0 S 1 2 2 Start Strike out",
    "09:08:30.0 B 1 1 4 Out Strike out",
    "09:20:30.0 T 1 1 5 Turn Strike out",
    "09:32:30.0 B 1 1 6 Back Strike out",
    "09:40:30.2 F 1 2 7 Finish Strike out",
    "09:50:00.0 F 1 1 9 After their finish Strike out",
  ]
  tab.click("Close")
  expect tab.count(css(".runner")) == 0
}

test "a missed finish is estimated, and gives no time or place" {
  tab = open_race()
  open_runner(tab, "Fay")
  expect tab.texts(css(".splits tbody tr")).last() == "Finish 10 estimated ≈ 50:00"
  expect tab.texts(css(".doubts li"))
    == ["No read at the finish. An estimate can't stand in for one."]
  expect tab.count(css(".runner .stats")) == 0
}

test "an impossible pace is marked and explained" {
  tab = open_race()
  open_runner(tab, "Eli")
  expect tab.texts(css(".splits .impossible")) == ["1:00/km"]
  expect tab.texts(css(".doubts li")) == ["Too fast from Out to Turn: 3 km in 3:00, or 1:00/km."]
}

test "someone who went with an earlier wave is pointed out" {
  tab = open_race(Sheets {
    ..small_race,
    runners: small_race.runners.replace("47,Early", "47,Late"),
  })

  open_runner(tab, "Cy")
  expect tab.texts(css(".doubts li")).first()
    == "No start after their gun, so they're timed from the gun. The start mat saw them 9:55 before it, so check their wave."
}

test "someone who was never read has an empty drawer that says so" {
  tab = open_race()
  open_runner(tab, "Gus")
  expect tab.is_visible("No mat read their chip.")
}

test "striking out a cool-down brings back the real finish, and restoring it holds that again" {
  reads = small_race.reads.replace("B,3,9:32:05", "B,3,9:48:00\nF,3,10:00:00")
  tab = open_race(Sheets { ..small_race, reads })
  open_runner(tab, "Cy")
  expect tab.texts(css(".doubts li")) == ["The finish mat also saw them earlier, at 09:39:05."]
  tab.click("Strike out B at 09:47:00.0")
  expect tab.texts(css(".doubts li")) == ["No read at Back."]
  tab.click("Accept Cy")
  tab.reload()
  expect places(tab).first() == "1 Cy 39:00"

  open_runner(tab, "Cy")
  tab.click("Restore B at 09:47:00.0")
  expect tab.texts(css(".runner .ruling .primary")) == ["Accept 59:55"]
}

test "each place is the runner's own, and a pace is to the nearest second" {
  tab = open_race(club_race)
  open_runner(tab, "Bea")
  expect tab.texts(css(".runner .stats div"))[2..] == ["Women #2", "F 40–49 #1"]
  expect tab.texts(css(".splits tbody tr"))[1] == "Half 5 09:20:28.0 20:28.0 4:06/km"
}

// Opens the drawer of a race's only runner, who has these reads.
fn drawer_with(reads: Str) -> BrowserTab {
  tab = open_race(race_with([reads]))
  open_runner(tab, "Ann")
  tab
}

test "the drawer of someone who walked back says where, and leaves that passage unused" {
  tab = drawer_with(ann_reads)
  expect tab.texts(css(".runner .doubts li"))
    == ["No read at 42K.", "The 42K mat saw them after this finish, at 12:37:00."]
  expect tab.texts(css(".splits tbody tr"))[3..]
    == ["42K 42 estimated ≈ 3:29:01", "Finish 42.195 12:31:00.0 3:30:00.0 5:00/km"]
  expect tab.texts(css(".passages tbody tr"))[3..]
    == ["12:31:00.0 F 1 1 4 Finish Strike out", "12:37:00.0 C 1 1 5 After their finish Strike out"]
}

test "a finish read before the last checkpoint counts only at a possible pace" {
  too_fast = drawer_with(ann_reads.replace("12:31:00", "12:12:59"))
  expect verdict(too_fast) == ["No finish"]
  expect too_fast.texts(css(".splits tbody tr"))[3] == "42K 42 12:37:00.0 3:36:00.0 6:00/km"
  expect verdict(drawer_with(ann_reads.replace("12:31:00", "12:13:00")))
    == ["Held", "Accept 3:12:00"]
}

test "before a walk back, the finish is the earliest that isn't struck out" {
  tab = drawer_with("{ann_reads}, F 12:34:00")
  expect verdict(tab) == ["Held", "Accept 3:30:00"]
  tab.click("Strike out F at 12:31:00.0")
  expect verdict(tab) == ["Held", "Accept 3:33:00"]
  tab.click("Strike out F at 12:34:00.0")
  expect verdict(tab) == ["No finish"]
  expect tab.texts(css(".splits tbody tr"))[3] == "42K 42 12:37:00.0 3:36:00.0 6:00/km"
}

test "someone who walks back and crosses the finish again keeps that finish until it's struck out" {
  tab = drawer_with("{ann_reads}, F 12:39:00")
  expect verdict(tab) == ["Held", "Accept 3:38:00"]
  expect tab.texts(css(".doubts li")) == ["The finish mat also saw them earlier, at 12:31:00."]
  tab.click("Strike out F at 12:39:00.0")
  expect verdict(tab) == ["Held", "Accept 3:30:00"]
}

test "a drawer says what became of each backup time, and one that's struck out counts for nothing" {
  tab = open_race(race_via_40k(["", ""], "1,12:40:02 1,8:59:00 1,12:40:00"))
  open_runner(tab, "Ann")
  expect backup_rows(tab) == [
    "08:59:00 2 Disagrees Strike out",
    "12:40:00 3 Used as their finish Strike out",
    "12:40:02 1 Agrees Strike out",
  ]
  tab.click("Strike out the backup time 12:40:00")
  expect verdict(tab) == ["Held", "Accept 3:40:02"]
  tab.click("Strike out the backup time 12:40:02")
  expect verdict(tab) == ["Not seen"]
  expect backup_rows(tab) == [
    "08:59:00 2 Not after their gun Strike out",
    "12:40:00 3 Struck out Restore",
    "12:40:02 1 Struck out Restore",
  ]
  tab.click("Restore the backup time 12:40:00")
  expect verdict(tab) == ["Held", "Accept 3:40:00"]
  tab.click("Close")
  open_runner(tab, "Bea")
  expect tab.count(css(".backups")) == 0
}

test "a backup time stays struck out when its line moves or its clock is corrected" {
  tab = open_race(race_via_40k([to_40k, to_40k], "1,12:31:00"))
  open_runner(tab, "Ann")
  tab.click("Strike out the backup time 12:31:00")
  tab.click("Close")
  open_sheet(tab, "Backup times")
  tab.type("Backup times sheet", "2,12:31:00\n1,12:31:00\n1,12:31:00")
  open_sheet(tab, "Mat clocks")
  tab.type("Mat clocks sheet", "Backup,8:59:30,9:00:00")
  expect places(tab).is_empty()
  expect tab.texts(css(".results tbody tr"))
    == ["2 Bea Women F 30–39 All Held", "1 Ann Women F 30–39 All No finish"]
  open_runner(tab, "Ann")
  expect backup_rows(tab) == ["12:31:30 2 Struck out Restore"]
}

test "a mat that's named Backup isn't the backup timer, so each is struck out by itself" {
  sheets = race_with(["S 9:00:00, Backup 9:25:00"], course: "Start,0,S\nFinish,5,Backup")
  tab = open_race(Sheets { ..sheets, backups: "1,9:25:00" })
  open_runner(tab, "Ann")
  tab.click("Strike out the backup time 09:25:00")
  expect verdict(tab) == ["Official"]
  tab.click("Strike out BACKUP at 09:25:00.0")
  expect verdict(tab) == ["No finish"]
  tab.click("Restore the backup time 09:25:00")
  expect verdict(tab) == ["Held", "Accept 25:00"]
}
