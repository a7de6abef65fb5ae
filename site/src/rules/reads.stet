// A read is one detection of one chip by one mat, or else one time from the crew's backup timer.
import ./times { Millis }

// The name that the backup timer has in place of a mat's, as in the checks of its clock.
pub const backup_timer = "BACKUP"

pub data Read {
  // The line of the pasted text that it came from, which tells it from every other read.
  key line: Int,
  mat: Text,
  chip: Text,
  // What the mat's own clock said.
  shown: Millis,
  // The race's time, which is `shown` until the clocks have been corrected.
  time: Millis,
  // A backup time has the runner's bib in place of a chip. A real mat may have the timer's name, so
  // that can't tell the two apart.
  is_backup: Bool = false,
}

pub fn Read.backup(line: Int, bib: Str, shown: Millis) -> Read {
  Read { line, mat: backup_timer, chip: bib, shown, time: shown, is_backup: true }
}
