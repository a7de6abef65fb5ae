// What the page says about each sheet.
import ../sheets/sheet { Sheet }

pub table row_noun(sheet: Sheet) -> Str {
  :course  => "checkpoint"
  :waves   => "wave"
  :runners => "runner"
  :reads   => "read"
  :swaps   => "swap"
  :clocks  => "check"
  :backups => "time"
}

pub fn explanation(sheet: Sheet) -> Str {
  match sheet {
    :course => "The checkpoints in running order, from the start to the finish. For a mat that's crossed twice, list it twice."
    :waves => "When each wave's gun went, by the race clock."
    :runners => "Gender (F, M or X) and age may be blank. So may the wave if there's only one, and the chip if it's the same as the bib."
    :reads =>
      "Everything that the mats heard, in any order, by each mat's own clock. Repeats do no harm."
    :swaps => "From this time on, the runner wore this chip in place of their old one. Leave the time blank if they wore it all day."
    :clocks => "What a mat's clock showed at a known time. One check shifts the mat's reads, and a second corrects drift too. For the backup timer, write Backup as the mat."
    :backups => "Finish times from a stopwatch or a video, as times of day. One supplies a finish that the mats missed, and checks one that they didn't."
  }
}

pub table example(sheet: Sheet) -> Str {
  :course  => "Start, 0, LINE\nHalf, 21.0975, PIER\nFinish, 42.195, LINE"
  :waves   => "Red, 9:00:00\nBlue, 9:10:00"
  :runners => "101, Amara Okafor, F, 34, Red, C101"
  :reads   => "LINE, C101, 9:00:12.40\nPIER, C101, 10:41:55.08"
  :swaps   => "101, SPARE-1, 10:15:00"
  :clocks  => "PIER, 8:00:42, 8:00:00"
  :backups => "101, 12:31:00.2"
}
