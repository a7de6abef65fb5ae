// What Review says of a backup time that supplies a finish, or disagrees with one.
import test_tabs { css, open_tab }
import ../helpers {
  cases, open_race, open_runner, open_screen, places, race_via_40k, times_to_accept, to_40k,
  type_over,
}

with test_tabs

const backup_doubt = "The mats gave no finish, so this is a backup time."

test "a backup time supplies a held finish, which is accepted anew when it changes" {
  sheets = race_via_40k([to_40k, "{to_40k}, F 12:31:00.9"], "")
  tab = open_race(sheets)
  open_screen(tab, "Review")
  expect tab.has_text(css(".missing-finishes"), "add it to the Backup times sheet.")
  tab.click("Add backup times")
  tab.type("Backup times sheet", "1,12:31:00.2")
  expect places(tab) == ["1 Bea 3:30:01"]
  expect cases(tab) == ["1 Ann Held"] and times_to_accept(tab) == ["3:30:01"]
  expect tab.texts(css(".case .doubts li")) == [backup_doubt]
  expect tab.count(css(".missing-finishes")) == 0
  open_screen(tab, "Exceptions")
  expect tab.is_visible("Nobody missed a checkpoint.") and tab.is_visible("Every pace is possible.")
  open_screen(tab, "Review")
  tab.click("Accept Ann")
  expect places(tab) == ["1 Ann 3:30:01", "1 Bea 3:30:01"]

  type_over(tab, :backups, "1,12:31:10")
  expect times_to_accept(tab) == ["3:30:10"]
  type_over(tab, :reads, "{sheets.reads}F,1,12:31:07")
  expect places(tab) == ["1 Bea 3:30:01", "2 Ann 3:30:07"]
}

test "an acceptance lapses when the finish passes between backup and mat, even at the same time" {
  sheets = race_via_40k(["S 9:01:00, K 12:20:00"], "1,12:31:00")
  both = ["{sheets.reads}F,1,12:31:00", sheets.reads]
  tab = open_race(sheets)
  for reads in both {
    open_screen(tab, "Review")
    tab.click("Accept Ann")
    expect cases(tab) == ["1 Ann Official"]
    type_over(tab, :reads, reads)
    expect times_to_accept(tab) == ["3:30:00"]
  }
}

test "a backup finish gives up later passages, needs no reads, and is doubted for its pace" {
  reads = ["S 9:01:00, H 10:45:00, K 12:55:00", "", "", to_40k]
  tab = open_race(
    race_via_40k(reads, "1,12:31:00 2,8:59:00 2,12:40:00 2,12:40:02 3,9:00:00 4,12:22:00")
  )
  expect tab.texts(css(".results tbody .badge")) == ["Held", "Held", "Held", "Not seen"]
  expect cases(tab) == ["4 Di Held", "1 Ann Held", "2 Bea Held"]
  expect times_to_accept(tab) == ["3:21:00", "3:30:00", "3:40:00"]
  expect tab.texts(css(".case .doubts li")) == [
    backup_doubt,
    "Too fast from 40K to Finish: 2.195 km in 2:00, or 0:55/km.",
    backup_doubt,
    "No read at 40K.",
    "The 40K mat saw them after this finish, at 12:55:00.",
    backup_doubt,
    "No start after their gun, so they're timed from the gun.",
    "No read at Half.",
    "No read at 40K.",
    "A backup time of 08:59:00 disagrees with this finish, at 12:40:00. It isn't after their gun, so it can't be used.",
  ]
}

test "a backup time goes by bib and by the backup timer's clock" {
  var sheets =
    race_via_40k(["{to_40k}, F 12:32:00", to_40k], "1,12:30:30 2,12:34:30 X7,12:34:30 1,noon")
  sheets.runners = "1,Ann,F,30\n2,Bea,F,31,All,X7"
  sheets.reads = sheets.reads.replace(",2,", ",X7,")
  sheets.clocks = "F,9:01:00,9:00:00\nBackup,8:59:30,9:00:00"

  // Nor does it matter that Ann is handed a chip with Bea's number.
  sheets.swaps = each("", "1,2,12:33:00")
  tab = open_race(sheets)
  expect places(tab) == ["1 Ann 3:30:00"]
  expect cases(tab) == ["2 Bea Held"] and times_to_accept(tab) == ["3:34:00"]
  tab.click("Mend the backup times")
  expect tab.texts(css(".problems li")) == [
    "Line 3: There's no bib X7 among the runners.",
    "Line 4: “noon” isn't a time like 9:05:00 or 13:05:00.25.",
  ]
}

fn disagreement(backup: Str, finish: Str) -> Text {
  "A backup time of {backup} disagrees with this finish, at {finish}. "
    + "To use the backup time instead, strike out this finish."
}

test "a backup time that disagrees holds a clean run, and is used once that finish is struck out" {
  tab = open_race(race_via_40k(["{to_40k}, F 12:50:00"], ""))
  expect places(tab) == ["1 Ann 3:49:00"]
  type_over(tab, :backups, "1,12:31:00")
  expect times_to_accept(tab) == ["3:49:00"]
  expect tab.texts(css(".case .doubts li")) == [disagreement("12:31:00", "12:50:00")]

  open_screen(tab, "Results")
  open_runner(tab, "Ann")
  tab.click("Strike out F at 12:50:00.0")
  tab.click("Close")
  expect times_to_accept(tab) == ["3:30:00"]
  tab.click("Accept Ann")
  expect places(tab) == ["1 Ann 3:30:00"]
}

test "accepting a disagreement keeps the finish, whatever the lines' order, until there's another" {
  tab = open_race(race_via_40k(["{to_40k}, F 12:50:00"], "1,12:31:00 1,12:50:05.001"))
  open_screen(tab, "Review")
  expect tab.texts(css(".case .doubts li"))
    == [disagreement("12:31:00", "12:50:00"), disagreement("12:50:05.001", "12:50:00")]
  tab.click("Accept Ann")
  type_over(tab, :backups, "1,12:50:05.001\n1,12:50:01\n1,12:31:00\n1,12:31:00")
  expect places(tab) == ["1 Ann 3:49:00"]
  type_over(tab, :backups, "1,12:50:05.001\n1,12:32:00")
  expect cases(tab) == ["1 Ann Held"]
}

const backups_button = "Accept the 2 backup finishes with no other doubt"

test "each button takes in only its own, and a disagreement makes an acceptance lapse" {
  set_time_limit(120s)
  no_half = "S 9:01:00, K 12:20:00"
  sheets = race_via_40k(
    [
      to_40k,
      to_40k,
      no_half,
      "{no_half}, F 12:34:00",
      "{no_half}, F 12:35:00",
      "{no_half}, F 12:36:00",
    ],
    "1,12:31:00 2,12:32:00 2,12:32:00 3,12:33:00 4,12:34:01 6,12:37:00",
  )
  tab = open_race(sheets)
  open_screen(tab, "Review")
  tab.click(backups_button)
  expect tab.has_text(css("dialog"), "A mistyped bib can look the same.")
  tab.click("Cancel")
  expect tab.count(css(".case.is-held")) == 6
  tab.click(backups_button)
  tab.click("Accept them")
  expect places(tab) == ["1 Ann 3:30:00", "2 Bea 3:31:00"]
  open_screen(tab, "Review")
  tab.click("Accept the 2 that missed only one split")
  tab.click("Accept them")
  expect cases(tab).filter(it => it.ends_with("Held")) == ["3 Cat Held", "6 Fay Held"]
  expect tab.count(css(".section-heading button")) == 0
  expect places(tab)[2..] == ["3 Di 3:33:00", "4 Eve 3:34:00"]

  type_over(tab, :backups, "{sheets.backups}\n5,12:35:03")
  expect places(tab).last() == "4 Eve 3:34:00"
  type_over(tab, :backups, "{sheets.backups}\n5,12:35:30")
  expect cases(tab).has("5 Eve Held")
}

test "a backup finish with a disagreement or an impossible pace needs its own decision" {
  backups = "1,12:31:00 1,12:31:05 2,12:32:00 2,12:32:06 3,13:30:00"
  tab = open_race(race_via_40k([to_40k, to_40k, to_40k], backups))
  open_screen(tab, "Review")
  tab.click("Accept the 1 backup finish with no other doubt")
  tab.click("Accept them")
  expect cases(tab) == ["1 Ann Official", "2 Bea Held", "3 Cat Held"]
}

test "the backup button accepts no time that another tab changes or adds during the warning" {
  tab = open_race(race_via_40k([to_40k, to_40k, to_40k], "1,12:31:00 2,12:32:00"))
  other = open_tab("/")
  open_screen(tab, "Review")
  tab.click(backups_button)
  type_over(other, :backups, "1,12:31:00\n2,12:32:30\n3,12:33:00")
  tab.click("Accept them")
  expect cases(tab) == ["1 Ann Official", "2 Bea Held", "3 Cat Held"]
}
