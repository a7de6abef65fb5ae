// What became of each passage and backup time, so that the page can say why one wasn't used.
import ./course { Course }
import ./passages { Passage }
import ./reads { Read }
import ./route { Route }
import ./track { Track }

pub table Fate     | label: Str {
  accepted         | "Accepted"
  off_course       | "The mat isn't on the course"
  before_the_gun   | "Before their gun"
  before_the_start | "Before their start"
  after_the_finish | "After their finish"
  out_of_sequence  | "Doesn't fit their route"
  struck           | "Struck out"
}

pub fn fate_of(passage: Passage, course: Course, route: Route) -> Fate {
  if route.use_of(passage) is not none { return :accepted }
  if not course.has_mat(passage.mat) { return :off_course }
  if passage.last < route.gun { return :before_the_gun }
  if passage.first < route.started() { return :before_the_start }
  has_finished = route.time_at(course.finish()) is some(finished) and passage.first > finished
  if has_finished { :after_the_finish } else { :out_of_sequence }
}

// The first passage over a checkpoint's mat that fits nowhere. A warm-up or a walk back isn't a
// read of their race, but anything in between may be.
pub fn misfit_at(at: Int, track: Track, course: Course) -> read Passage? {
  track.passages.first_where(
    it => it.mat == course.checkpoints[at].mat
      and fate_of(it, course, track.route) is :out_of_sequence
  )
}

pub table BackupFate | label: Str {
  used               | "Used as their finish"
  agrees             | "Agrees"
  disagrees          | "Disagrees"
  too_early          | "Not after their gun"
  struck             | "Struck out"
}

pub fn fate_of_backup(backup: Read, track: Track, course: Course) -> BackupFate {
  if track.struck_backups.has(backup) { return :struck }

  // Any that was after their gun would have supplied one.
  if track.route.time_at(course.finish()) is none { return :too_early }
  if track.route.use_of(Passage(backup)) is not none { return :used }
  if track.doubts.has(:backup_disagrees(backup.time)) { :disagrees } else { :agrees }
}
