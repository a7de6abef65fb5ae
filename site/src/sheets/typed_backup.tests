import ../rules/race { Policy }
import ../rules/times { clock_text }
import ../rules/tracking { track_race }
import ./inputs { read_inputs }
import ./sheet { Sheets }

// The second runner goes an hour after the first, and has a bib that needs quotes.
fn sheets_with(clocks: Str = "", guns: Str = "Red,9:00:00\nBlue,10:00:00") -> Sheets {
  Sheets {
    course: "Start,0,S\nFinish,10,F",
    waves: guns,
    runners: "1,Ann,,,Red\n\"b,2\",Bea,,,Blue",
    reads: "S,1,9:01:00",
    clocks,
  }
}

fn race_in(sheets: Sheets) -> Race {
  (read_inputs(sheets).race else panic("the sheets make a race")).value
}

fn added(typed: Str, sheets: Sheets = sheets_with(), at: Int = 0) -> Text {
  race = race_in(sheets)
  with_typed_backup(sheets.backups, typed, race.runners[at], race)
}

test "a time is added as it was typed, without the spaces round it" {
  expect added(" 9:45:00.20\u{a0}") == "1,9:45:00.20"
  expect added("10:45:00,2", at: 1) == `"B,2","10:45:00,2"`
}

test "nothing but one time is added" {
  expect added(each("", " \t")) fails Refusal.blank
  expect added(
    each("noon", "12:61:", "12:31:60", "2,12:31:00", "12:31:00\n2,12:32:00")
  ) fails Refusal.unreadable
}

test "a time is refused until it has two digits of seconds" {
  expect added(
    each("12:31", "12:31:", "12:31: ", "12:31:5", "12:31: 55", "12:31:.5")
  ) fails Refusal.no_seconds
}

test "what the box starts from needs its seconds, and is that minute once it has them" (
  due: Millis,
) {
  offered = without_seconds(due)
  expect added(offered) fails Refusal.no_seconds
  expect "{offered}{(due.floor_mod(minute) / 1000).zero_pad(2)}" == clock_text(due)
}

test "a time has to be after the runner's own gun, by the race clock" {
  expect added("10:00:00", at: 1) fails Refusal.too_early(_)
  expect added("10:00:00.001", at: 1).ends_with("10:00:00.001")
  expect added("8:59:31", sheets: sheets_with(clocks: "Backup,8:59:30,9:00:00")) == "1,8:59:31"
  expect added(
    "9:00:30",
    sheets: sheets_with(clocks: "Backup,9:00:30,9:00:00"),
  ) fails Refusal.too_early(32_400_000)
  expect added("0:30:00", sheets: sheets_with(guns: "Red,23:00:00\nBlue,23:10:00")) == "1,0:30:00"
}

test "a time is taken just when that line typed into the sheet gives a finish, and does the same" (
  minutes: u16,
  clock_error: u8,
  is_bea: Bool,
) {
  shown_at_nine = clock_text(9 * hour + Int(clock_error) * 7 * minute)
  sheets = sheets_with(clocks: each("", "Backup,{shown_at_nine},9:00:00"))
  (at, bib) = if is_bea { (1, `"b,2"`) } else { (0, "1") }
  typed = "{minutes / 60 % 100}:{(Int(minutes) % 60).zero_pad(2)}:00"
  policy = Policy { gap: 20_000 }
  by_hand = track_race(race_in(sheets.with_text(:backups, "{bib},{typed}")), policy)
  has_finish = by_hand.tracks[at].route.time_at(1) is not none
  text = added(typed, sheets: sheets, at: at) catch _ {
    expect not has_finish
    return
  }

  expect has_finish and track_race(race_in(sheets.with_text(:backups, text)), policy) == by_hand
  expect by_hand.tracks[1 - at].backups.is_empty()
}
