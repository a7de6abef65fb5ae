import test_tabs { BrowserTab, css, wait }
import ../helpers { cases, open_race, open_screen, places, race_via_40k, race_with, to_40k }
import ../sheets/sheet { Sheets }

with test_tabs

test "the results have everyone, with places for the official finishes alone" {
  tab = open_race()
  expect tab.texts(css(".results tbody tr")) == [
    "1 3 Cy 39:00 Men #1 M 40–49 #1 Early Official",
    "2 1 Ada 40:01 Women #1 F 30–39 #1 Early Official",
    "2 2 Bo 40:01 Men #2 M 40–49 #2 Late Official",
    "4 8 Hana 50:00 Women #2 F 30–39 #2 Late Official",
    "4 Dee Women F 30–39 Early Held",
    "5 Eli Men M 20–29 Early Held",
    "6 Fay Women F 50–59 Early No finish",
    "7 Gus Men M 30–39 Late Not seen",
  ]
}

test "only an official time that came from a backup is marked" {
  backups = "1,12:31:00 2,12:32:01 3,12:33:00"
  tab = open_race(race_via_40k([to_40k, "{to_40k}, F 12:32:00", to_40k], backups))
  open_screen(tab, "Review")
  tab.click("Accept Ann")
  open_screen(tab, "Results")
  expect tab.texts(css(".results tbody tr")) == [
    "1 1 Ann 3:30:00 Backup Women #1 F 30–39 #1 All Official",
    "2 2 Bea 3:31:00 Women #2 F 30–39 #2 All Official",
    "3 Cat Women F 30–39 All Held",
  ]
}

test "an accepted finish takes its places, and a search leaves a runner's place as it is" {
  reads = [
    "F 8:45:00, S 9:00:08, S 9:00:10, H 9:20:00, F 9:40:10.2, F 9:40:11, F 9:50:00",
    "S 9:00:05, H 9:20:30, F 9:40:05.9",
    "S 9:00:20, F 9:39:20",
  ]
  tab = open_race(Sheets {
    ..race_with(reads, course: "Start,0,S\nHalf,5,H\nFinish,10,F"),
    runners: "1,Ann,F,34\n2,Bo,M,41\n3,Cat,X,19",
  })

  expect places(tab) == ["1 Ann 40:01", "1 Bo 40:01"] and cases(tab) == ["3 Cat Held"]
  expect tab.texts(css(".case .doubts li")) == ["No read at Half."]
  tab.click("Accept Cat")
  expect places(tab) == ["1 Cat 39:00", "2 Ann 40:01", "2 Bo 40:01"]
  expect tab.texts(css(".results tbody tr"))[0]
    == "1 3 Cat 39:00 Non-binary #1 X under 20 #1 All Official"
  tab.type("Search", "Bo")
  wait(1s)
  expect tab.texts(css(".results tbody tr")) == ["2 2 Bo 40:01 Men #1 M 40–49 #1 All Official"]
}

// The badges that are green, then amber, then red.
fn colored(tab: BrowserTab, within: Str) -> List<Text> {
  ["success", "warning", "danger"].map(color => tab.texts(css("{within} .badge.{color}")).join(" "))
}

test "a status has its own color on every screen" {
  tab = open_race()
  open_screen(tab, "Review")
  expect colored(tab, ".cases") == ["", "Held Held", ""]
  tab.click("Accept Dee")
  tab.click("Disqualify Eli")
  expect colored(tab, ".cases") == ["Official", "", "Disqualified"]
  open_screen(tab, "Exceptions")
  expect colored(tab, ".misses") == ["Official", "", ""]
  expect colored(tab, ".paces") == ["", "", "Disqualified"]
  tab.click("Dee")
  tab.click("Reopen Dee")
  expect colored(tab, ".runner") == ["", "Held", ""]
  tab.click("Close")
  open_screen(tab, "Results")
  expect colored(tab, ".results") == ["Official Official Official Official", "Held", "Disqualified"]
}

test "the Status column sorts by its words" {
  tab = open_race()
  tab.click(css(".results button", text: "Status"))
  expect tab.texts(css(".results tbody .badge"))[..5]
    == ["Held", "Held", "No finish", "Not seen", "Official"]
}
