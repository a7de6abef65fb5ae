import test_tabs { css }
import ../helpers { club_race, open_race, open_screen, small_race }
import ../sheets/sheet { Sheets }

with test_tabs

test "each gender has its leaders, and says when a held finish could change them" {
  expect open_race().texts(css(".podium")) == [
    "Women 2 finishers 1 Ada 40:01 2 Hana 50:00 1 held finish could change this",
    "Men 2 finishers 1 Cy 39:00 2 Bo 40:01 1 held finish could change this",
  ]
}

test "age groups go by gender and age, and include one whose only finish is held" {
  tab = open_race()
  open_screen(tab, "Age groups")
  expect tab.texts(css(".podium")) == [
    "F 30–39 2 finishers 1 Ada 40:01 2 Hana 50:00 1 held finish could change this",
    "M 20–29 0 finishers 1 held finish could change this",
    "M 40–49 2 finishers 1 Cy 39:00 2 Bo 40:01",
  ]
}

test "a group opens to show everyone, and a held finish that's too slow for a medal isn't mentioned" {
  runners = "1,Ada,,30,Early\n2,Bo,,30,Late\n3,Cy,,30,Early\n4,Dee,,30,Early\n8,Hana,,30,Late"
  tab = open_race(Sheets { ..small_race, runners })
  open_screen(tab, "Age groups")
  expect tab.texts(css(".podium"))
    == ["Open 30–39 4 finishers 1 Cy 39:00 2 Ada 40:01 2 Bo 40:01 Show all 4"]
  tab.click("Show all 4")
  expect tab.texts(css(".podium li")).last() == "4 Hana 50:00"
}

test "with no ages there are no groups" {
  tab = open_race(Sheets { ..small_race, runners: "1,Ada,,,Early", swaps: "" })
  expect tab.texts(css(".results tbody tr")) == ["1 1 Ada 40:01 Early Official"]
  open_screen(tab, "Age groups")
  expect tab.is_visible("No age groups yet")
}

test "a held finish that ties for third could change the podium, and each group has its own places" {
  tab = open_race(club_race)
  expect tab.texts(css(".podium"))
    == ["Women 4 finishers 1 Ann 40:00 2 Bea 41:00 3 Cat 42:00 1 held finish could change this"]
  open_screen(tab, "Age groups")
  expect tab.texts(css(".podium ol")) == ["1 Ann 40:00 2 Cat 42:00", "1 Bea 41:00 2 Di 43:00"]
}
