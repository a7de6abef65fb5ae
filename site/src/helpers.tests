// A small race whose results were worked out by hand, for the page's tests.
import json
import test_tabs { BrowserTab, css, open_tab, wait }
import ./sheets/sheet { Sheet, Sheets }

// The course goes out and back over mat B, whose clock is a minute fast.
//
//   1 Ada    warms up, runs 40:00.2 and wanders back over the finish
//   2 Bo     runs 40:00.9 from the later wave, on a new chip from 9:25
//   3 Cy     runs 39:00.0, and has the best gun time too
//   4 Dee    runs 44:00.0 but isn't read at the turn
//   5 Eli    covers the 3 km to the turn in 3 minutes, and finishes in 35:00.0
//   6 Fay    is read everywhere but the finish
//   7 Gus    stays home
//   8 Hana   runs 50:00.0
pub const small_race = Sheets {
  course: "Start,0,S\nOut,2,B\nTurn,5,T\nBack,8,B\nFinish,10,F",
  waves: "Early,9:00:00\nLate,9:10:00",
  runners: """
    1,Ada,F,34,Early
    2,Bo,M,41,Late
    3,Cy,M,47,Early
    4,Dee,F,36,Early
    5,Eli,M,22,Early
    6,Fay,F,58,Early
    7,Gus,M,30,Late
    8,Hana,F,39,Late
    """,
  reads: [
    "F,1,8:40:00 S,1,9:00:28 S,1,9:00:30 B,1,9:09:30 T,1,9:20:30 B,1,9:33:30",
    "F,1,9:40:30.2 F,1,9:40:31 F,1,9:50:00",
    "S,2,9:10:10 B,2,9:19:10 T,N2,9:30:10 B,N2,9:43:10 F,N2,9:50:10.9",
    "S,3,9:00:05 B,3,9:09:05 T,3,9:20:05 B,3,9:32:05 F,3,9:39:05",
    "S,4,9:01:00 B,4,9:10:00 B,4,9:36:00 F,4,9:45:00",
    "S,5,9:00:00 B,5,9:09:00 T,5,9:11:00 B,5,9:27:00 F,5,9:35:00",
    "S,6,9:00:00 B,6,9:11:00 T,6,9:25:00 B,6,9:41:00",
    "S,8,9:11:00 B,8,9:22:00 T,8,9:36:00 B,8,9:52:00 F,8,10:01:00",
    "T,DOG,9:15:00",
  ]
    .map(line => Text(line))
    .join(" ")
    .replace(" ", "\n"),
  swaps: "2,N2,9:25:00",
  clocks: "B,8:01:00,8:00:00",
}

// Here a place among women isn't the place in an age group. Ann runs 40:00, Bea 41:00, Cat 42:00
// and Di 43:00. Eve ties with Cat, but isn't read at halfway.
pub const club_race = Sheets {
  course: "Start,0,S\nHalf,5,H\nFinish,10,F",
  waves: "All,9:00:00",
  runners: "1,Ann,F,30\n2,Bea,F,45\n3,Cat,F,31\n4,Di,F,46\n5,Eve,F,47",
  reads: """
    S,1,9:00:00 H,1,9:20:00 F,1,9:40:00
    S,2,9:00:00 H,2,9:20:28 F,2,9:41:00
    S,3,9:00:00 H,3,9:21:00 F,3,9:42:00
    S,4,9:00:00 H,4,9:21:30 F,4,9:43:00
    S,5,9:00:00 F,5,9:42:00
    """.replace(" ", "\n"),
}

const marathon_course = "Start,0,S\nHalf,21.1,H\n35K,35,B\n42K,42,C\nFinish,42.195,F"

// The 42K mat misses Ann, who finishes in 3:30:00 and then walks back over it. Bea runs 3:44:00.
pub const ann_reads = "S 9:01:00, H 10:45:00, B 11:55:00, F 12:31:00, C 12:37:00"
pub const bea_reads = "S 9:01:00, H 10:50:00, B 12:05:00, C 12:44:00, F 12:45:00"

// Takes the reads of Ann, Bea, Cat, Di, Eve and Fay in turn, for as many as run. The gun is at
// 9:00:00.
pub fn race_with(reads: [Str], course: Str = marathon_course) -> Sheets {
  var sheets = Sheets { course, waves: "All,9:00:00" }
  for at, theirs in reads {
    bib = at + 1
    sheets.runners += "{bib},{["Ann", "Bea", "Cat", "Di", "Eve", "Fay"][at]},F,{30 + at}\n"
    if theirs.is_empty() { continue }
    for it in theirs.split_text(", ") { sheets.reads += "{it.replace(" ", ",{bib},")}\n" }
  }

  sheets
}

// The reads of someone whom only the finish mat missed, in a `race_via_40k`.
pub const to_40k = "S 9:01:00, H 10:45:00, K 12:20:00"

// A marathon whose last mat before the finish is K, at 40 km. Spaces separate the backup lines.
pub fn race_via_40k(reads: [Str], backups: Str) -> Sheets {
  course = "Start,0,S\nHalf,21.1,H\n40K,40,K\nFinish,42.195,F"
  Sheets { ..race_with(reads, course: course), backups: backups.replace(" ", "\n") }
}

pub fn open_race(sheets: Sheets = small_race) -> BrowserTab {
  tab = open_tab("/")
  tab.store_file("sheets/race", json.encode(sheets).bytes)
  tab.reload()
  tab
}

pub fn open_screen(tab: BrowserTab, title: Str) {
  tab.click(css(".masthead [role=tab] span", text: title))
}

pub fn open_sheet(tab: BrowserTab, title: Str) {
  open_screen(tab, "Data")
  tab.click(css(".sheet-label b", text: title))
}

pub fn type_over(tab: BrowserTab, sheet: Sheet, text: Str) {
  open_sheet(tab, sheet.title)
  tab.type("{sheet.title} sheet", text)
  wait(1s)
}

pub fn text_of(tab: BrowserTab, sheet: Sheet) -> Text {
  open_sheet(tab, sheet.title)
  tab.value("{sheet.title} sheet")
}

// The place, name and time of each official finisher, as the Results screen shows them.
pub fn places(tab: BrowserTab) -> List<Text> {
  open_screen(tab, "Results")
  tab.texts(css(".results tbody tr")).filter(row => row.ends_with("Official")).map(row => {
    cells = row.words().list()
    "{cells[0]} {cells[2]} {cells[3]}"
  })
}

pub fn change_setting(tab: BrowserTab, field: Str, text: Str) {
  open_screen(tab, "Steps")
  tab.type(field, text)
  tab.press("enter")
}

// The bib, name and status on each card of the Review screen.
pub fn cases(tab: BrowserTab) -> List<Text> {
  open_screen(tab, "Review")
  tab.texts(css(".case header"))
}

pub fn times_to_accept(tab: BrowserTab) -> List<Text> {
  open_screen(tab, "Review")
  tab.texts(css(".ruling .primary")).map(it => it.replace("Accept ", ""))
}

// The warnings above the results.
pub fn warnings(tab: BrowserTab) -> List<Text> {
  open_screen(tab, "Results")
  tab.texts(css(".notice.warning p"))
}

pub fn open_runner(tab: BrowserTab, name: Str) {
  tab.click(css(".results .runner-link", text: name))
}

// The open drawer's status, and its button to accept a time if it has one.
pub fn verdict(tab: BrowserTab) -> List<Text> {
  tab.texts(css(".runner-heading .badge, .runner .ruling .primary"))
}

pub fn backup_rows(tab: BrowserTab) -> List<Text> { tab.texts(css(".backups tbody tr")) }
