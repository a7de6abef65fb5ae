// The box in a drawer that gives a backup time to a runner who has no finish.
import ../desk
import ../rules/times { exact_clock_text }
import ../rules/tracking { Track }
import ../sheets/typed_backup { Refusal }

pub view BackupBox(track: Track) {
  var typed = ""
  var problem: Text? = none

  fn add() {
    desk.add_backup(track.runner, @typed) catch refusal {
      @problem = explain(refusal, track)
      return
    }

    // Any other time gives them a finish, and then the box has gone.
    @problem = "That time is struck out. To use it, restore it below."
  }

  <form class="backup-box" on.submit={add()}>
    <label>
      "Backup time"
      <input
        autocomplete="off"
        aria-describedby="backup-problem"
        aria-invalid={@problem is not none}
        value={edit @typed}
        on.input={@problem = none}
      />
    </label>
    <button>"Add"</button>
    if @problem is some(message) {
      <p id="backup-problem" class="danger" role="alert">{message}</p>
    }
  </form>
}

fn explain(refusal: Refusal, track: Track) -> Text {
  match refusal {
    :blank => "Type their finish time, from the video or the stopwatch."
    :unreadable => "That isn't a time of day like 9:05:00 or 13:05:00.25."
    :too_early(time) => "That's {exact_clock_text(time)} by the race clock, which isn't after their gun at {exact_clock_text(track.runner.wave.gun)}."
  }
}
