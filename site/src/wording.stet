// Puts the pipeline's findings into words.
import ./rules/course { Course, start }
import ./rules/doubts { Doubt }
import ./rules/fates { misfit_at }
import ./rules/legs { Leg }
import ./rules/times { Millis, clock_text, exact_clock_text, span_text }
import ./rules/track { Track }

// Writes 5000 meters as "5", and 42,195 as "42.195".
pub fn km_text(meters: Int) -> Text { "{F64(meters) / 1000.0}" }

pub fn pace_text(pace: Millis) -> Text { "{span_text(pace)}/km" }

pub fn leg_name(leg: Leg, course: Course) -> Text {
  "{course.name(leg.from)} to {course.name(leg.to)}"
}

// Writes "a", "a or b", or "a, b or c".
pub fn list_text(items: [Text], joiner: Str) -> Text {
  if items.size < 2 { return items.join("") }
  "{items[..items.size - 1].join(", ")} {joiner} {items[items.size - 1]}"
}

// Ends a sentence such as "The title “Club” isn't used."
pub fn unused_text(titles: [Text]) -> Text {
  named = list_text(titles.map(it => "“{it}”"), "and")
  if titles.size == 1 { "title {named} isn't used." } else { "titles {named} aren't used." }
}

pub fn explain(doubt: Doubt, track: Track, course: Course) -> Text {
  match doubt {
    :missed(at) if at == start => explain_missed_start(track, course)
    :missed(at) => explain_missed(at, track, course)
    :too_fast(leg) => "Too fast from {describe(leg, course)}."
    :too_slow(leg) => "Too slow from {describe(leg, course)}."
    :earlier_finish(time) if not doubt.is_about_start(track.route) =>
      "The finish mat also saw them earlier, at {clock_text(time)}."
    :earlier_finish(_) | :doubtful_start => explain_start(doubt, track, course)
    :seen_after_finish(at, time) =>
      "The {course.name(at)} mat saw them after this finish, at {clock_text(time)}."
    :backup_finish => "The mats gave no finish, so this is a backup time."
    :backup_disagrees(time) => explain_disagreement(time, track, course)
  }
}

fn describe(leg: Leg, course: Course) -> Text {
  "{leg_name(leg, course)}: {km_text(leg.meters)} km in {span_text(leg.span)}, or {pace_text(leg.pace())}"
}

fn explain_missed(at: Int, track: Track, course: Course) -> Text {
  if misfit_at(at, track, course) is some(it) {
    "The {course.name(at)} mat saw them at {clock_text(it.first)}, which doesn't fit their route."
  } else if at == course.finish() {
    "No read at the finish. An estimate can't stand in for one."
  } else {
    "No read at {course.name(at)}."
  }
}

fn explain_missed_start(track: Track, course: Course) -> Text {
  (mat, gun) = (course.checkpoints[start].mat, track.route.gun)
  opening = "No start after their gun, so they're timed from the gun."
  early = track.passages.last_where(it => it.mat == mat and it.last < gun) else return opening
  "{opening} The start mat saw them {span_text(gun - early.last)} before it, so check their wave."
}

fn explain_start(doubt: Doubt, track: Track, course: Course) -> Text {
  var sentences = List<Text>()
  if doubt is :earlier_finish(time) {
    sentences.push(
      "Their race may have begun before this start, since the finish mat saw them at {clock_text(time)}."
    )
    sentences.push("If this finish was a wander back, striking it out gives the earlier one.")
  }

  if track.start_reasons.earlier_wave is some(time) {
    sentences.push(
      "They may have started at {clock_text(time)}, when the start mat saw them before their gun, so check their wave."
    )
  }

  if track.start_reasons.missed_lap is some(lap) {
    began = track.route.crossings[0].passage
    has_another =
      track.passages.any(it => it.mat == began.mat and it.last >= track.route.gun and it != began)
    exception = if has_another {
      ", unless another passage is then taken for the start"
    } else {
      ""
    }

    sentences.push(
      "Their start, at {clock_text(began.first)}, may have been {course.name(lap)}, which is on the same mat."
    )
    sentences.push("Striking it out times them from the gun{exception}.")
  }

  sentences.join(" ")
}

fn explain_disagreement(time: Millis, track: Track, course: Course) -> Text {
  finished = track.route.time_at(course.finish()) else panic("only a finish is disagreed with")
  opening = "A backup time of {exact_clock_text(time)} disagrees with this finish, at {exact_clock_text(finished)}."
  if time <= track.route.gun {
    return "{opening} It isn't after their gun, so it can't be used."
  }

  "{opening} To use the backup time instead, strike out this finish."
}
