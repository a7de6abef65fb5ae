import test_tabs { css }
import ../helpers { open_race, open_screen, race_via_40k, to_40k }

with test_tabs

test "the results have everyone, with places for the official finishes alone" {
  tab = open_race()
  expect tab.texts(css(".results tbody tr")) == [
    "1 3 Cy 39:00 Men #1 M 40–49 #1 Early Official",
    "2 1 Ada 40:01 Women #1 F 30–39 #1 Early Official",
    "2 2 Bo 40:01 Men #2 M 40–49 #2 Late Official",
    "4 8 Hana 50:00 Women #2 F 30–39 #2 Late Official",
    "4 Dee Women F 30–39 Early Held",
    "5 Eli Men M 20–29 Early Held",
    "6 Fay Women F 50–59 Early No finish",
    "7 Gus Men M 30–39 Late Not seen",
  ]
}

test "only an official time that came from a backup is marked" {
  backups = "1,12:31:00 2,12:32:01 3,12:33:00"
  tab = open_race(race_via_40k([to_40k, "{to_40k}, F 12:32:00", to_40k], backups))
  open_screen(tab, "Review")
  tab.click("Accept Ann")
  open_screen(tab, "Results")
  expect tab.texts(css(".results tbody tr")) == [
    "1 1 Ann 3:30:00 Backup Women #1 F 30–39 #1 All Official",
    "2 2 Bea 3:31:00 Women #2 F 30–39 #2 All Official",
    "3 Cat Women F 30–39 All Held",
  ]
}
