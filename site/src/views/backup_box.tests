import random
import test_tabs { BrowserTab, css, open_tab, role, wait }
import ../helpers {
  backup_rows, open_race, open_runner, open_screen, places, race_via_40k, text_of, to_40k, verdict,
}
import ../sheets/sheet { Sheets }

with test_tabs

const box = "Backup time"
const ask_for_seconds = "Type the seconds too, as two digits, from the video or the stopwatch."

// Ann and Bea are read everywhere but the finish.
fn open_anns_box(backups: Str = "", clocks: Str = "") -> BrowserTab {
  tab = open_race(Sheets { ..race_via_40k([to_40k, to_40k], backups), clocks })
  open_runner(tab, "Ann")
  tab
}

fn switch_to(tab: BrowserTab, name: Str) {
  tab.click("Close")
  open_runner(tab, name)
}

fn add(tab: BrowserTab, time: Str) {
  tab.type(box, time)
  tab.click("Add")
}

fn has_box(tab: BrowserTab) -> Bool { tab.count(css(".backup-box input")) == 1 }

// The drawer's due time if it has one, and then what's in the box.
fn due_and_box(tab: BrowserTab) -> List<Text> { tab.texts(css(".runner .due")) + [tab.value(box)] }

fn messages(tab: BrowserTab) -> List<Text> { tab.texts(css(".backup-box [role=alert]")) }

test "a time from the drawer is a held finish, which is official once it's accepted" {
  tab = open_anns_box()
  expect due_and_box(tab) == ["Due at about 12:30:55", "12:30:"]
  add(tab, "12:31:00.2")
  expect verdict(tab) == ["Held", "Accept 3:30:01"] and not has_box(tab)
  expect backup_rows(tab) == ["12:31:00.2 1 Used as their finish Strike out"]
  tab.click("Accept Ann")
  tab.click("Close")
  expect text_of(tab, :backups) == "1,12:31:00.2"
  tab.reload()
  expect places(tab) == ["1 Ann 3:30:01"]
  expect tab.texts(css(".official-time .source")) == ["Backup"]
}

test "Enter adds a time too, and someone with no start is timed from the gun" {
  tab = open_race(race_via_40k([to_40k, "H 10:45:00, K 12:20:00"], ""))
  open_runner(tab, "Bea")
  expect due_and_box(tab) == ["Due at about 12:30:58", "12:30:"]
  tab.type(box, "12:31:30")
  tab.press_in(box, "enter")
  expect verdict(tab) == ["Held", "Accept 3:31:30"]
  expect tab.texts(css(".runner .doubts li"))
    .has("No start after their gun, so they're timed from the gun.")
  tab.press("tab")
  expect tab.is_focused("Accept Bea")
}

test "someone who stopped early or was never seen can be given a time" {
  tab = open_race(race_via_40k([to_40k, to_40k, "S 9:01:00, H 10:45:00", ""], ""))
  open_runner(tab, "Cat")
  expect due_and_box(tab) == [""]
  add(tab, "12:40:00")
  expect verdict(tab) == ["Held", "Accept 3:39:00"]
  expect tab.texts(css(".runner .doubts li")).has("No read at 40K.")
  switch_to(tab, "Di")
  expect due_and_box(tab) == [""]
  add(tab, "12:45:00")
  expect verdict(tab) == ["Held", "Accept 3:45:00"]
}

test "there's no box for someone who is official, held or disqualified, even with no finish" {
  tab = open_race(race_via_40k([to_40k, "{to_40k}, F 12:31:00"], "1,12:31:00"))
  open_runner(tab, "Bea")
  expect verdict(tab) == ["Official"] and not has_box(tab)
  switch_to(tab, "Ann")
  expect verdict(tab)[0] == "Held" and not has_box(tab)
  tab.click("Disqualify Ann")
  tab.click("Strike out the backup time 12:31:00")
  expect verdict(tab) == ["Disqualified"] and not has_box(tab)
  tab.click("Reopen Ann")
  expect has_box(tab)
}

test "a time that can't be used is refused, with a message that goes when they type again" {
  tab = open_anns_box()
  add(tab, "noon")
  expect messages(tab) == ["That isn't a time of day like 9:05:00 or 13:05:00.25."]
  for typed in ["12:31", "12:30:5"] {
    add(tab, typed)
    expect messages(tab) == [ask_for_seconds]
  }

  add(tab, "9:00:00")
  expect messages(tab)
    == ["That's 09:00:00 by the race clock, which isn't after their gun at 09:00:00."]
  tab.type(box, "")
  expect messages(tab).is_empty()
  tab.click("Add")
  expect messages(tab) == ["Type their finish time, from the video or the stopwatch."]
  expect verdict(tab) == ["No finish"]
  tab.click("Close")
  expect text_of(tab, :backups) == ""
}

test "the box isn't added as it stands, but is once the crew types any seconds" {
  tab = open_anns_box()
  if each(true, false) { tab.click("Add") } else { tab.press_in(box, "enter") }
  expect messages(tab) == [ask_for_seconds]
  expect verdict(tab) == ["No finish"] and backup_rows(tab).is_empty()
  seconds = each("55", "58")
  tab.type(box, "{tab.value(box)}{seconds}")
  tab.press_in(box, "enter")
  expect verdict(tab) == ["Held", "Accept 3:29:{seconds}"]
}

test "a stray space doesn't turn the due time into a backup time" {
  tab = open_anns_box()
  tab.type(box, "{tab.value(box)} ")
  tab.press_in(box, "enter")
  expect verdict(tab) == ["No finish"] and messages(tab) == [ask_for_seconds]
  tab.click("Close")
  expect text_of(tab, :backups) == ""
}

// Each edit begins from what the box offered, and presses up to three keys anywhere in it.
test "no keys but digits make a backup time of what the box offers" {
  set_time_limit(120s)
  tab = open_anns_box()
  offered = tab.value(box)
  var rng = random.new(each(1, 2))
  for _ in 0..25 {
    var text = copy offered
    for _ in 0..rng.below(4) {
      at = rng.below(text.size + 1)
      pressed = [" ", ":", ".", ",", "-", "s", ""][rng.below(7)]
      rest = if rng.chance(0.5) { at } else { min(at + 1, text.size) }
      text = "{text[..at]}{pressed}{text[rest..]}"
    }

    add(tab, text)
    expect verdict(tab) == ["No finish"] and messages(tab).size == 1
  }

  tab.click("Close")
  expect text_of(tab, :backups) == ""
}

// From the gun, she's due at 12:30:58.5.
test "the box follows the due time as passages are struck out, until the crew types in it" {
  tab = open_anns_box(clocks: "F,8:59:30,9:00:00")
  tab.click("Strike out S at 09:01:00.0")
  expect due_and_box(tab) == ["Due at about 12:30:58", "12:30:"]
  tab.click("Strike out K at 12:20:00.0")
  expect due_and_box(tab) == [""]
  tab.type(box, "12:33:00")
  tab.click("Restore K at 12:20:00.0")
  expect due_and_box(tab) == ["Due at about 12:30:58", "12:33:00"]
}

test "a time follows the sheet's own columns, and changes nobody else's" {
  tab = open_anns_box(backups: "time;bib 12:32:00;2")
  add(tab, "12:31:00")
  expect verdict(tab) == ["Held", "Accept 3:30:00"]
  switch_to(tab, "Bea")
  expect verdict(tab) == ["Held", "Accept 3:31:00"]
  tab.click("Close")
  expect text_of(tab, :backups) == "time;bib\n12:32:00;2\n12:31:00;1"
  expect tab.texts(css(".sheet-label")).last() == "Backup times 2 times"
}

test "a time is typed by the backup timer's clock" {
  tab = open_anns_box(clocks: "Backup,8:59:30,9:00:00")
  expect due_and_box(tab) == ["Due at about 12:30:55", ""]
  tab.click("Add")
  expect messages(tab) == ["Type their finish time, from the video or the stopwatch."]
  add(tab, "12:30:40")
  expect verdict(tab) == ["Held", "Accept 3:30:10"]
}

test "a stopwatch that was started at the gun has its times typed as it shows them" {
  tab = open_anns_box(clocks: "Backup,0:00:00,9:00:00")
  expect due_and_box(tab) == ["Due at about 12:30:55", ""]
  add(tab, "3:31:00")
  expect verdict(tab) == ["Held", "Accept 3:30:00"]
  expect backup_rows(tab) == ["12:31:00 1 Used as their finish Strike out"]
  tab.click("Close")
  expect text_of(tab, :backups) == "1,3:31:00"
}

test "striking out a time brings the box back, and adding one never undoes a strike" {
  tab = open_anns_box()
  add(tab, "12:31:00")
  tab.click("Strike out the backup time 12:31:00")
  expect verdict(tab) == ["No finish"] and messages(tab).is_empty()
  expect tab.value(box) == "12:30:"
  add(tab, "12:31:00.0")
  expect verdict(tab) == ["No finish"]
  expect messages(tab) == ["That time is struck out. To use it, restore it below."]
  add(tab, "12:31:20")
  expect verdict(tab) == ["Held", "Accept 3:30:20"]
  expect backup_rows(tab)
    == ["12:31:00 1 Struck out Restore", "12:31:20 3 Used as their finish Strike out"]
}

test "closing the drawer drops what wasn't added" {
  tab = open_anns_box()
  tab.type(box, "12:33:00")
  if each(true, false) { tab.click("Close") } else { tab.press("escape") }
  open_runner(tab, "Bea")
  expect tab.value(box) == "12:30:"
  switch_to(tab, "Ann")
  expect tab.value(box) == "12:30:"
  tab.click("Close")
  expect text_of(tab, :backups) == ""
}

test "two tabs that are typing at once each add their own time" {
  tab = open_anns_box()
  other = open_tab("/")
  open_runner(other, "Bea")
  tab.type(box, "12:31:00")
  add(other, "12:32:00")
  wait(1s)
  tab.click("Add")
  wait(1s)
  other.click("Close")
  expect text_of(other, :backups) == "2,12:32:00\n1,12:31:00"
}

test "on the sample, an added time clears the decisions as any change does, and a refusal doesn't" {
  set_time_limit(120s)
  cleared = "The sample's decisions and strikes were cleared."
  tab = open_tab("/")
  open_screen(tab, "Review")
  tab.click("Disqualify Tess Novak")
  tab.click("See who")
  tab.click("Leila Jansen")
  add(tab, "noon")
  expect not tab.is_visible(cleared)
  add(tab, "11:45:00")
  expect verdict(tab) == ["Held", "Accept 2:44:24"] and tab.is_visible(cleared)
}
