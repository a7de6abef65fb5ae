import test_tabs { css, open_tab }

with test_tabs

test "a first visit shows the sample race" {
  tab = open_tab("/")
  expect tab.texts(css("h1")) == ["Saltmarsh Marathon"]
}
