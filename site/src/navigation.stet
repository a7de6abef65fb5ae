// Which part of the page is showing.
import ./sheets/sheet { Sheet }

pub table Screen | title: Str {
  results        | "Results"
  age_groups     | "Age groups"
  review         | "Review"
  exceptions     | "Exceptions"
  steps          | "Steps"
  sheets         | "Data"
}

pub var screen = Screen.results
pub var sheet = Sheet.course

// The bib of the runner whose drawer is open.
pub var runner: Text? = none

pub fn show(next: Screen) {
  if next != @screen { scroll_to_top() }
  @screen = next
}

pub fn show_sheet(next: Sheet) {
  show(:sheets)
  @sheet = next
}

pub fn scroll_to_top() { Window.scroll_to("masthead") }

pub fn open_runner(bib: Str) { @runner = bib }

pub fn close_runner() { @runner = none }
