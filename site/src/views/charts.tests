import test_tabs { BrowserTab, css }
import ../helpers { open_race, open_runner }

with test_tabs

fn spot(tab: BrowserTab, selector: Str) -> Text {
  "{tab.attribute(css(selector), "cx") else "?"} {tab.attribute(css(selector), "cy") else "?"}"
}

// The race's chart runs from 8:38 to 10:03, which is 85 minutes.
test "the race's chart has a line for everyone who was seen, and the noise around them" {
  tab = open_race()
  expect tab.count(css(".race-chart polyline")) == 7
  expect tab.count(css(".race-chart polyline.held")) == 2
  expect tab.attribute(css(".race-chart polyline.unranked"), "points")
    == "25.88,100 37.65,80 55.29,50 72.94,20"
  expect tab.count(css(".race-chart circle.unused")) == 2
  expect spot(tab, ".race-chart circle.unused:first-of-type") == "2.35% 0%"
}

// Dee's chart runs from 8:58 to 9:47, and she should have reached the turn at 9:22.
test "a runner's chart has an estimate where they were missed" {
  tab = open_race()
  open_runner(tab, "Dee")
  expect tab.count(css(".runner circle.measured")) == 4
  expect spot(tab, ".runner circle.estimated") == "48.98% 50%"
  expect tab.count(css(".runner .leg.skips")) == 1 and tab.count(css(".runner .leg.too-odd")) == 0
}

// Eli's runs from 8:58 to 9:37, and his impossible leg is from 9:08 to 9:11.
test "a runner's chart marks the leg that's impossible" {
  tab = open_race()
  open_runner(tab, "Eli")
  expect ["x1", "y1", "x2", "y2"].map(name => tab.attribute(css(".leg.too-odd"), name) else "")
    == ["25.64%", "80%", "33.33%", "50%"]
}
