import json
import test_tabs { BrowserTab, css, open_tab, wait }
import ./helpers { open_race, open_runner, open_screen, open_sheet, places, type_over }

with test_tabs

const unreadable_heading = "The saved race can't be read"

test "sheets that can't be read aren't passed off as the sample, which is replaced with no warning" {
  tab = open_race()
  tab.store_file("sheets/race", `{"course":5}`.bytes)
  tab.reload()
  expect tab.texts(css("h1")) == [unreadable_heading]
}

test "decisions that can't be read don't put a disqualified runner back on the podium" {
  tab = open_race()
  tab.store(:local, "rulings", `{"decisions":{"3":"disqualified","4":"from_a_later_version"}}`)
  tab.reload()
  expect tab.texts(css("h1")) == [unreadable_heading]
  tab.click("Go on without it")
  expect places(tab).first() == "1 Cy 39:00"
}

test "wherever either part of a saved race is cut short, the page says so and leaves it alone" {
  tab = open_race()
  open_screen(tab, "Review")
  tab.click("Disqualify Eli")
  var pasted = tab.stored_file("sheets/race")?.text() else panic("the sheets are saved")
  var decided = tab.stored(:unsent, "rulings") else panic("the decision is saved")
  edit damaged = if each(true, false) { pasted } else { decided }
  damaged.truncate(damaged.size * each(1..5) / 5)
  tab.store_file("sheets/race", pasted.bytes)
  tab.store(:unsent, "rulings", decided)
  tab.reload()
  expect tab.texts(css("h1")) == [unreadable_heading]
  expect tab.stored_file("sheets/race")?.text() == pasted
    and tab.stored(:unsent, "rulings") == decided
}

// No test can kill the browser. Of its areas, :unsent is the one that outlasts that.
test "a decision is kept where a crash can't take it, with those that an earlier version saved" {
  tab = open_race()
  tab.store(:local, "rulings", `{"decisions":{"3":"disqualified"}}`)
  tab.reload()
  open_screen(tab, "Review")
  tab.click("Accept Dee")
  expect (tab.stored(:unsent, "rulings") else "").contains("accepted")
  tab.reload()
  expect places(tab) == ["1 Ada 40:01", "1 Bo 40:01", "3 Dee 44:00", "4 Hana 50:00"]
}

test "what was just typed outlasts a reload, or else the browser asks first" {
  tab = open_race()
  open_sheet(tab, "Chip swaps")
  tab.type("Chip swaps sheet", "1,N1")
  wait(1s)
  tab.reload()
  open_sheet(tab, "Chip swaps")
  expect tab.value("Chip swaps sheet") == "1,N1" and tab.browser_messages().is_empty()
  tab.type("Chip swaps sheet", "1,N2")
  tab.reload()
  expect tab.browser_messages() == ["Leave site?"]
}

const cleared_notice = "The sample's decisions and strikes were cleared."

const own_race = Sheets {
  course: "Start,0,S\nFinish,5,F",
  waves: "All,9:00:00",
  runners: "139,Ann\n140,Bea",
  reads: "S,139,9:00:00\nF,139,9:20:00\nS,140,9:00:00\nF,140,9:25:00",
}

fn clear_sheet(tab: BrowserTab, sheet: Sheet) {
  open_sheet(tab, sheet.title)
  tab.click("Clear")
  tab.click("Clear it")
}

test "a decision on the sample doesn't pass to a real runner, whose own outlasts the sheets" {
  set_time_limit(120s)
  tab = open_tab("/")
  open_screen(tab, "Review")
  expect tab.texts(css(".case header")).has("139 Tess Novak Held")
  tab.click("Disqualify Tess Novak")
  type_over(tab, :course, own_race.course)
  is_said = tab.is_visible(cleared_notice)
  for sheet in Sheet.all[1..] { type_over(tab, sheet, own_race.text(sheet)) }
  expect places(tab) == ["1 Ann 20:00", "2 Bea 25:00"] and is_said
  tab.reload()
  expect places(tab) == ["1 Ann 20:00", "2 Bea 25:00"]

  open_runner(tab, "Ann")
  tab.click("Disqualify Ann")
  tab.click("Close")
  clear_sheet(tab, :reads)
  type_over(tab, :reads, own_race.reads)
  expect places(tab) == ["1 Bea 25:00"] and not tab.is_visible(cleared_notice)
  expect tab.texts(css(".results tbody .badge")) == ["Official", "Disqualified"]
}

type Way = typing | typing_and_leaving | pasting | adding_a_file | dropping_a_file | clearing

fn change_sheet(tab: BrowserTab, sheet: Sheet, way: Way) {
  open_sheet(tab, sheet.title)
  tab.add_file("more.csv", "text/csv", "# more".bytes)
  match way {
    :typing | :typing_and_leaving => tab.type("{sheet.title} sheet", "# mine")
    :pasting => tab.paste("{sheet.title} sheet", "# mine\n")
    :adding_a_file => tab.type(css(".editor input[type=file]"), "more.csv")
    :dropping_a_file => tab.drop_files(css(".editor"), ["more.csv"])
    :clearing => clear_sheet(tab, sheet)
  }

  if way is :typing_and_leaving { open_screen(tab, "Steps") } else { wait(1s) }
}

const undecided = Rulings { title: "Harbor 5K", settings: Settings { basis: :gun } }

fn rulings_with(has_decision: Bool = true, has_strike: Bool = true) -> Rulings {
  var made = undecided
  if has_decision { made.decisions["139"] = :disqualified }
  if has_strike {
    made.strikes.push(Strike { mat: "F", chip: "139", shown: 0 })
  }

  made
}

fn stored_rulings(tab: BrowserTab) -> Rulings? {
  json.try_decode<Rulings>(try tab.stored(:unsent, "rulings"))
}

fn open_sample(made: Rulings) -> BrowserTab {
  tab = open_tab("/")
  tab.store(:unsent, "rulings", json.encode(made))
  tab
}

// Each way is tried on a different sheet.
test "any first change to the sample's sheets clears just its decisions and strikes" {
  set_time_limit(120s)
  tab = open_sample(rulings_with())
  at = each(0..6)
  change_sheet(tab, Sheet.all[at], Way.all[at])
  expect stored_rulings(tab) == undecided and tab.is_visible(cleared_notice)
}

test "the page says that it cleared them just when there were any" {
  (has_decision, has_strike) = (each(true, false), each(true, false))
  tab = open_sample(rulings_with(has_decision: has_decision, has_strike: has_strike))
  change_sheet(tab, :swaps, :typing)
  expect stored_rulings(tab) == undecided
  expect tab.is_visible(cleared_notice) == (has_decision or has_strike)
}

test "typing that leaves the sample as it was isn't its first change" {
  tab = open_sample(rulings_with())
  open_sheet(tab, "Waves")
  before = tab.value("Waves sheet")
  tab.type("Waves sheet", "oops")
  tab.type("Waves sheet", before)
  wait(1s)
  expect stored_rulings(tab) == rulings_with()
  change_sheet(tab, :waves, :typing)
  expect stored_rulings(tab) == undecided
}

test "no change to a sheet clears what the crew decided, even if the sample is standing in" {
  set_time_limit(120s)
  tab = open_race()
  tab.store(:unsent, "rulings", json.encode(rulings_with()))
  if each(false, true) {
    tab.store_file("sheets/race", `{"course":5}`.bytes)
    tab.reload()
    tab.click("Go on without it")
  }

  change_sheet(tab, :swaps, Way.all[each(0..6)])
  expect stored_rulings(tab) == rulings_with() and not tab.is_visible(cleared_notice)
}

test "a new race asks before it replaces the decisions of one whose sheets can't be read" {
  tab = open_sample(rulings_with())
  tab.store_file("sheets/race", `{"course":5}`.bytes)
  tab.reload()
  tab.click("Go on without it")
  tab.click("Time your own race")
  expect stored_rulings(tab) == rulings_with() and tab.is_visible("Replace Harbor 5K?")
}
