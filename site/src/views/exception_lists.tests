import test_tabs { css }
import ../helpers { open_race, open_screen, small_race }
import ../sheets/sheet { Sheets }

with test_tabs

test "missed checkpoints and impossible paces are listed separately" {
  reads = small_race.reads.replace("F,8,10:01:00", "F,8,10:31:00").replace("S,3,9:00:05", "")
  tab = open_race(Sheets { ..small_race, reads })
  open_screen(tab, "Exceptions")
  expect tab.texts(css(".misses tbody tr"))
    == ["Start 0 3 Cy Held", "Turn 5 4 Dee ≈ 21:00 Held", "Finish 10 6 Fay ≈ 50:00 No finish"]
  expect tab.texts(css(".paces tbody tr")) == [
    "Out to Turn 5 Eli 3 3:00 1:00/km Too fast Held",
    "Back to Finish 8 Hana 2 40:00 20:00/km Too slow Held",
  ]
  expect tab.is_visible("Legs faster than 2:30/km or slower than 15:00/km.")
}

test "a clean race says that both lists are empty" {
  tab = open_race(Sheets { ..small_race, runners: "1,Ada,F,34,Early", swaps: "" })
  open_screen(tab, "Exceptions")
  expect tab.is_visible("Nobody missed a checkpoint.") and tab.is_visible("Every pace is possible.")
}
