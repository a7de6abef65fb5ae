import test_tabs { css }
import ../helpers { open_race }

with test_tabs

test "the results have everyone, with places for the official finishes alone" {
  tab = open_race()
  expect tab.texts(css(".results tbody tr")) == [
    "1 3 Cy 39:00 Men #1 M 40–49 #1 Early Official",
    "2 1 Ada 40:01 Women #1 F 30–39 #1 Early Official",
    "2 2 Bo 40:01 Men #2 M 40–49 #2 Late Official",
    "4 8 Hana 50:00 Women #2 F 30–39 #2 Late Official",
    "4 Dee Women F 30–39 Early Held",
    "5 Eli Men M 20–29 Early Held",
    "6 Fay Women F 50–59 Early No finish",
    "7 Gus Men M 30–39 Late Not seen",
  ]
}
