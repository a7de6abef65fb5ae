import test_tabs { css, open_tab }
import ./helpers { open_screen, open_sheet, warnings }
import ./sheets/sheet { Sheet }

const readme: [u8] = embed "../../README.md"

// Each row of its tables of results, as the page's own row reads.
fn results_in(text: Str) -> List<Text> {
  text.lines()
    .filter(it => it.ends_with("| Official |") or it.ends_with("| Held |"))
    .map(row => row.words().list().filter(it => it != "|").join(" "))
}

test "the small race in README.md gives the results that it shows" with test_tabs {
  text = readme.utf8_lossy()
  pieces = text.split_text("```\n").list()
  tab = open_tab("/")
  tab.click("Time your own race")
  for at, sheet in Sheet.all[..4] {
    open_sheet(tab, sheet.title)
    tab.paste("{sheet.title} sheet", pieces[2 * at + 1])
  }

  expect warnings(tab).is_empty()
  at_first = tab.texts(css(".results tbody tr"))
  open_screen(tab, "Review")
  expect tab.texts(css(".case .doubts li")) == ["No read at Half."]
  tab.click(css(".ruling button", text: "Accept 39:00"))
  open_screen(tab, "Results")
  expect at_first + tab.texts(css(".results tbody tr")) == results_in(text)
}
