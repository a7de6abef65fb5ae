import test_tabs { BrowserTab, css, role }
import ../helpers { open_race, open_screen, places, small_race }
import ../sheets/sheet { Sheets }

with test_tabs

fn set(tab: BrowserTab, field: Str, text: Str) {
  open_screen(tab, "Steps")
  tab.type(field, text)
  tab.press("enter")
}

test "each step says what it did" {
  tab = open_race(Sheets { ..small_race, reads: "{small_race.reads}\nBAR,3,11:00:00" })
  open_screen(tab, "Steps")
  expect tab.texts(css(".funnel dd")) == ["39", "36", "33", "4"]
  expect tab.texts(css(".figure")) == [
    "14 of 39 reads corrected",
    "38 reads matched",
    "36 passages",
    "33 passages accepted",
    "2 held",
    "4 ranked",
  ]
  expect tab.texts(css(".facts li"))
    == ["B was 1:00.0 fast at 08:00:00", "DOG was read 1 time while nobody had it"]
  expect tab.texts(css(".fates li"))
    == ["The mat isn't on the course 1", "Before their gun 1", "After their finish 1"]
  expect tab.is_visible("These mats aren't on the course: BAR")
    and tab.is_visible("2 runners share a place.")
}

test "the rounding and the basis change the times, and so who ties" {
  tab = open_race()
  open_screen(tab, "Steps")
  tab.type("Round times", "Up to the tenth")
  expect tab.is_visible("Nobody is tied.")
  expect places(tab) == ["1 Cy 39:00.0", "2 Ada 40:00.2", "3 Bo 40:00.9", "4 Hana 50:00.0"]
  open_screen(tab, "Steps")
  tab.type("Round times", "Down to the whole second")
  tab.type("Rank by", "Gun time")
  tab.type("Age groups span", "5 years")
  tab.reload()
  expect places(tab) == ["1 Cy 39:05", "2 Bo 40:10", "3 Ada 40:30", "4 Hana 51:00"]
  expect tab.texts(css(".results tbody tr"))[1] == "2 2 Bo 40:10 Men #2 M 40–44 #1 Late Official"
}

test "the pace limits decide who's held" {
  tab = open_race()
  set(tab, "Fastest possible pace, per km", "1:00")
  expect places(tab).first() == "1 Eli 35:00"
  set(tab, "Slowest possible pace, per km", "4:30")
  expect places(tab) == ["1 Cy 39:00", "2 Ada 40:01", "2 Bo 40:01"]
}

test "a pace that makes no sense is refused, and the old one stays" {
  tab = open_race()
  set(tab, "Fastest possible pace, per km", "fast")
  expect tab.texts(role(:alert)).has("Give a pace in minutes and seconds, from 0:30 to 59:59.")
  set(tab, "Fastest possible pace, per km", "15:00")
  expect tab.texts(role(:alert)).has("The fastest pace has to be faster than the slowest.")
  expect tab.value("Fastest possible pace, per km") == "2:30"
}

test "a shorter gap splits a burst, and a gap of nothing is refused" {
  tab = open_race()
  set(tab, "Longest gap in a burst, in seconds", "1")
  expect tab.texts(css(".funnel dd")) == ["38", "36", "33", "4"]
  set(tab, "Longest gap in a burst, in seconds", "0")
  tab.reload()
  open_screen(tab, "Steps")
  expect tab.value("Longest gap in a burst, in seconds") == "1"
}
