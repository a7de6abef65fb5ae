import test_tabs { css, role }
import ../helpers {
  change_setting, open_race, open_screen, places, race_via_40k, small_race, to_40k,
}
import ../sheets/sheet { Sheets }

with test_tabs

test "each step says what it did" {
  tab = open_race(Sheets { ..small_race, reads: "{small_race.reads}\nBAR,3,11:00:00" })
  open_screen(tab, "Steps")
  expect tab.texts(css(".funnel dd")) == ["39", "36", "33", "4"]
  expect tab.texts(css(".figure")) == [
    "14 of 39 reads corrected",
    "38 reads matched",
    "36 passages",
    "33 passages accepted",
    "0 finishes supplied, 0 finishes with a disagreement",
    "2 held",
    "4 ranked",
  ]
  expect tab.texts(css(".facts li"))
    == ["B was 1:00.0 fast at 08:00:00", "DOG was read 1 time while nobody had it"]
  expect tab.texts(css(".fates li"))
    == ["The mat isn't on the course 1", "Before their gun 1", "After their finish 1"]
  expect tab.is_visible("These mats aren't on the course: BAR")
    and tab.is_visible("2 runners share a place.")
}

test "the rounding and the basis change the times, and so who ties" {
  tab = open_race()
  open_screen(tab, "Steps")
  tab.type("Round times", "Up to the tenth")
  expect tab.is_visible("Nobody is tied.")
  expect places(tab) == ["1 Cy 39:00.0", "2 Ada 40:00.2", "3 Bo 40:00.9", "4 Hana 50:00.0"]
  open_screen(tab, "Steps")
  tab.type("Round times", "Down to the whole second")
  tab.type("Rank by", "Gun time")
  tab.type("Age groups span", "5 years")
  tab.reload()
  expect places(tab) == ["1 Cy 39:05", "2 Bo 40:10", "3 Ada 40:30", "4 Hana 51:00"]
  expect tab.texts(css(".results tbody tr"))[1] == "2 2 Bo 40:10 Men #2 M 40–44 #1 Late Official"
}

test "the pace limits decide who's held" {
  tab = open_race()
  change_setting(tab, "Fastest possible pace, per km", "1:00")
  expect places(tab).first() == "1 Eli 35:00"
  change_setting(tab, "Slowest possible pace, per km", "4:30")
  expect places(tab) == ["1 Cy 39:00", "2 Ada 40:01", "2 Bo 40:01"]
}

test "a pace that makes no sense is refused, and the old one stays" {
  tab = open_race()
  change_setting(tab, "Fastest possible pace, per km", "fast")
  expect tab.texts(role(:alert)).has("Give a pace in minutes and seconds, from 0:30 to 59:59.")
  change_setting(tab, "Fastest possible pace, per km", "15:00")
  expect tab.texts(role(:alert)).has("The fastest pace has to be faster than the slowest.")
  expect tab.value("Fastest possible pace, per km") == "2:30"
}

test "a shorter gap splits a burst, and a gap of nothing is refused" {
  tab = open_race()
  change_setting(tab, "Longest gap in a burst, in seconds", "1")
  expect tab.texts(css(".funnel dd")) == ["38", "36", "33", "4"]
  change_setting(tab, "Longest gap in a burst, in seconds", "0")
  tab.reload()
  open_screen(tab, "Steps")
  expect tab.value("Longest gap in a burst, in seconds") == "1"
}

const tolerance_field = "Tolerance, in seconds"

// Ann and Bea's finishes are supplied. Bea, Cat and Di have a disagreement, and Eve has none.
test "the backup step counts finishes and not times, by a tolerance of any size from 0 up" {
  finished = "{to_40k}, F 12:31:00"
  backups =
    "1,12:31:00 2,12:31:00 2,12:32:00 3,12:30:00 3,12:32:00 4,12:31:06 5,12:31:00.1 6,8:00:00"
  tab = open_race(race_via_40k([to_40k, to_40k, finished, finished, finished, to_40k], backups))
  open_screen(tab, "Steps")
  expect tab.texts(css(".figure"))[4] == "2 finishes supplied, 3 finishes with a disagreement"
  change_setting(tab, tolerance_field, "9223372036854775807")
  expect tab.texts(css(".figure"))[4] == "2 finishes supplied, 0 finishes with a disagreement"
  change_setting(tab, tolerance_field, "0")
  change_setting(tab, tolerance_field, each("-1", "2.5"))
  tab.reload()
  open_screen(tab, "Steps")
  expect tab.value(tolerance_field) == "0"
  expect tab.texts(css(".figure"))[4] == "2 finishes supplied, 4 finishes with a disagreement"
}
