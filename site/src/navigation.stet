// Which part of the page is showing.
import ./sheets/sheet { Sheet }

pub table Screen | title: Str {
  results        | "Results"
  sheets         | "Data"
}

pub var screen = Screen.results
pub var sheet = Sheet.course

pub fn show(next: Screen) { @screen = next }

pub fn show_sheet(next: Sheet) { (@screen, @sheet) = (:sheets, next) }
