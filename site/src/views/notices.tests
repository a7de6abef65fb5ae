import test_tabs { open_tab }
import ../helpers { open_race, places, text_of, type_over, warnings }
import ../sample/sample { make_sample }
import ../sheets/sheet { Sheet, Sheets }

with test_tabs

// The sample swaps the chips of bibs 124 and 242.
const own_race = Sheets {
  course: "Start,0,START\nHalf,21.1,HALF\nFinish,42.195,FINISH",
  waves: "All,9:00:00",
  runners: "1,Ann\n124,Bea\n242,Cat",
  reads: ["1", "124", "242"]
    .map(bib => "START,{bib},9:01:00\nHALF,{bib},10:45:00\nFINISH,{bib},12:31:00")
    .join("\n"),
}

const all_first: List<Text> = ["1 Ann 3:30:00", "1 Bea 3:30:00", "1 Cat 3:30:00"]
const remove = "Remove the sample's lines"

fn made_up(sheets: Str) -> Text { "Some of the sample's made-up lines are still in {sheets}." }

test "a race that's pasted over the sample is warned of its lines, until they're removed" {
  set_time_limit(120s)
  tab = open_tab("/")
  expect warnings(tab).is_empty()
  for sheet in Sheet.all[..4] { type_over(tab, sheet, own_race.text(sheet)) }
  checks = text_of(tab, :clocks)
  kept = checks.lines().filter(it => not it.starts_with("BRIDGE") and not it.starts_with("PIER"))
  type_over(tab, :clocks, "{kept.map(it => Text(it)).join("\n")}\nHALF,9:00:00,9:00:00")
  expect warnings(tab) == [made_up("Chip swaps and Mat clocks")]
  tab.reload()
  expect warnings(tab) == [made_up("Chip swaps and Mat clocks")]

  tab.click(remove)
  expect warnings(tab).is_empty() and places(tab) == all_first
  tab.reload()
  expect text_of(tab, :clocks) == "mat, shown, actual\nHALF,9:00:00,9:00:00"
  expect text_of(tab, :swaps) == "bib, chip, time\n"
}

test "a check of the crew's own isn't taken for the sample's, though it means the same" {
  tab = open_race(Sheets { ..own_race, clocks: "FINISH,8:00:00,8:00:00" })
  expect warnings(tab).is_empty() and places(tab) == all_first
}

// This takes the lines from the sample, so it would notice one that's added to any optional sheet.
test "no line of the sample's is left in a race unannounced, even if it stops the results" {
  set_time_limit(120s)
  made = make_sample().sheets
  for sheet in Sheet.all.filter(it => own_race.text(it).is_empty()) {
    for line in made.text(sheet).lines().filter(it => it != sheet.header) {
      tab = open_race(own_race.with_text(sheet, "# ours\r\n{line}\r\n"))
      expect warnings(tab) == [made_up(sheet.title)]
      tab.click(remove)
      expect warnings(tab).is_empty() and places(tab) == all_first
      tab.close()
    }
  }
}
