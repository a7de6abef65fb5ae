import test_tabs { css }
import ./helpers { open_race, places }

with test_tabs

const unreadable_heading = "The saved race can't be read"

test "sheets that can't be read aren't passed off as the sample, which is replaced with no warning" {
  tab = open_race()
  tab.store_file("sheets/race", `{"course":5}`.bytes)
  tab.reload()
  expect tab.texts(css("h1")) == [unreadable_heading]
}

test "decisions that can't be read don't put a disqualified runner back on the podium" {
  tab = open_race()
  tab.store(:local, "rulings", `{"decisions":{"3":"disqualified","4":"from_a_later_version"}}`)
  tab.reload()
  expect tab.texts(css("h1")) == [unreadable_heading]
  tab.click("Go on without it")
  expect places(tab).first() == "1 Cy 39:00"
}
