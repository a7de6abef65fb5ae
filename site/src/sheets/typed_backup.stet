// Puts a time that was typed for one runner into the Backup times sheet.
import unicode
import ../rules/clocks { correct_reads, race_time }
import ../rules/reads { Read, backup_timer }
import ../rules/runners { Runner }
import ../rules/times { Millis, parse_time }
import ../rules/tracking { Race }
import ./rows { only_adds_lines, with_row }

// A time that's too early is given by the race clock.
pub type Refusal = blank | unreadable | too_early(Millis)

pub fn with_typed_backup(text: Str, typed: Str, runner: Runner, race: Race) -> Text {
  claim succeeds == (parse_time(unicode.trim(typed)) is some(it) and is_after_gun(it, runner, race))
  claim if succeeds { only_adds_lines(text, result) }

  cell = unicode.trim(typed)
  if cell.is_empty() { fail Refusal.blank }
  shown = parse_time(cell) else fail Refusal.unreadable
  time = correct_reads([timed_at(shown, runner)], race.clocks, race.gun)[0].time
  if time <= runner.wave.gun { fail Refusal.too_early(time) }
  with_row(:backups, text, [runner.bib, cell])
}

fn timed_at(shown: Millis, runner: Runner) -> Read {
  Read { line: 0, mat: backup_timer, chip: runner.bib, shown, time: shown, is_backup: true }
}

// It's after this runner's own gun, once it's corrected as a line of the sheet would be.
spec fn is_after_gun(shown: Millis, runner: Runner, race: Race) -> Bool {
  race_time(timed_at(shown, runner), race.clocks, race.gun) > runner.wave.gun
}
