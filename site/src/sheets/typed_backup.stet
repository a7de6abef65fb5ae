// Puts a time that was typed for one runner into the Backup times sheet.
import unicode
import ../rules/clocks { correct_reads, race_time }
import ../rules/race { Race }
import ../rules/reads { Read }
import ../rules/runners { Runner }
import ../rules/times { Millis, day, hour, minute, parse_time }
import ./rows { only_adds_lines, with_row }

// A time that's too early is given by the race clock.
pub type Refusal = blank | no_seconds | unreadable | too_early(Millis)

// What the box starts from, as in 12:30:. An estimate mustn't supply a finish, so the crew has to
// type the seconds.
pub fn without_seconds(due: Millis) -> Text {
  of_day = due.floor_mod(day)
  "{(of_day / hour).zero_pad(2)}:{(of_day % hour / minute).zero_pad(2)}:"
}

// Nothing that's done to the box can get the due time's seconds out of it.
pub proof fn seconds_are_not_offered(due: Millis, other: Millis) {
  require due.floor_div(minute) == other.floor_div(minute)
  claim without_seconds(due) == without_seconds(other)
}

pub fn with_typed_backup(text: Str, typed: Str, runner: Runner, race: Race) -> Text {
  claim succeeds == (parse_time(unicode.trim(typed)) is some(it) and is_after_gun(it, runner, race))
  claim if succeeds { only_adds_lines(text, result) }

  cell = unicode.trim(typed)
  if cell.is_empty() { fail Refusal.blank }
  shown = parse_time(cell)
    else fail if lacks_seconds(cell) { Refusal.no_seconds } else { Refusal.unreadable }
  time = correct_reads([Read.backup(0, runner.bib, shown)], race.clocks, race.first_gun)[0].time
  if time <= runner.wave.gun { fail Refusal.too_early(time) }
  with_row(:backups, text, [runner.bib, cell])
}

// It has an hour and a minute, but no two digits after them.
fn lacks_seconds(cell: Str) -> Bool {
  (hours, some(rest)) = cell.cut(':') else return false
  (minutes, seconds) = rest.cut(':')
  parse_time("{hours}:{minutes}:00") is not none
    and (seconds else "").first_bytes(2).bytes.count(it => it.is_digit()) < 2
}

// It's after this runner's own gun, once it's corrected as a line of the sheet would be.
spec fn is_after_gun(shown: Millis, runner: Runner, race: Race) -> Bool {
  race_time(Read.backup(0, runner.bib, shown), race.clocks, race.first_gun) > runner.wave.gun
}
