// The box in a drawer that gives a backup time to a runner who has no finish.
import ../desk
import ../rules/course { Course }
import ../rules/reads { backup_timer }
import ../rules/splits { split_at }
import ../rules/times { Millis, clock_text, exact_clock_text }
import ../rules/track { Track }
import ../sheets/typed_backup { Refusal, without_seconds }

pub view BackupBox(track: Track, course: Course) {
  var typed: Text? = none
  var problem: Text? = none
  live due = due_time(track, course)

  // The due time is by the race clock, and a backup time is typed by its timer's.
  live has_own_clock = desk.inputs.race?.clocks.has(backup_timer) == true
  live suggestion: Text = if not @has_own_clock and @due is some(time) {
    without_seconds(time)
  } else {
    ""
  }

  live text: Text = @typed else @suggestion

  fn add() {
    desk.add_backup(track.runner, @text) catch refusal {
      @problem = explain(refusal, track)
      return
    }

    // Any other time gives them a finish, and then the box has gone.
    @problem = "That time is struck out. To use it, restore it below."
  }

  <form class="backup-box" on.submit={add()}>
    <label>
      "Backup time"
      <input
        autocomplete="off"
        aria-describedby="backup-problem"
        aria-invalid={@problem is not none}
        value={@text}
        on.input={(@typed, @problem) = (value, none)}
      />
    </label>
    <button>"Add"</button>
    if @due is some(time) { <span class="due">"Due at about {clock_text(time)}"</span> }
    if @problem is some(message) {
      <p id="backup-problem" class="danger" role="alert">{message}</p>
    }
  </form>
}

fn due_time(track: Track, course: Course) -> Millis? {
  :estimated(time) = split_at(course, track.route, course.finish()) else return none
  time
}

fn explain(refusal: Refusal, track: Track) -> Text {
  match refusal {
    :blank => "Type their finish time, from the video or the stopwatch."
    :no_seconds => "Type the seconds too, as two digits, from the video or the stopwatch."
    :unreadable => "That isn't a time of day like 9:05:00 or 13:05:00.25."
    :too_early(time) => "That's {exact_clock_text(time)} by the race clock, which isn't after their gun at {exact_clock_text(track.runner.wave.gun)}."
  }
}
