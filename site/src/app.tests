import test_tabs { css, open_tab }
import ./helpers { open_race, open_screen }

with test_tabs

test "a first visit shows the sample race, with finishes to review" {
  tab = open_tab("/")
  expect tab.texts(css("h1")) == ["Saltmarsh Marathon"]
  expect tab.texts(css(".masthead .badge")) == ["7"]
}

test "every screen fits a phone" {
  set_time_limit(120s)
  tab = open_tab("/")
  tab.resize(390, 800)
  for screen in Screen.all {
    open_screen(tab, screen.title)
    expect not tab.overflows_horizontally(css("html"))
  }
}

test "clicking and typing at random breaks nothing" {
  set_time_limit(120s)
  tab = open_race()
  for screen in Screen.all {
    tab.reload()
    open_screen(tab, screen.title)
    tab.run_random_steps(20)
  }
}
