// One runner's splits, and the passages and backup times that they were chosen from.
import fields
import extra/data_table { Table, column }
import ../desk
import ../rules/course { Course }
import ../rules/fates { BackupFate, Fate, fate_of, fate_of_backup }
import ../rules/legs { legs_of }
import ../rules/passages { Passage }
import ../rules/splits { split_at }
import ../rules/times { clock_text, exact_clock_text, span_text }
import ../rules/track { Track }
import ../wording { km_text, pace_text }

data SplitRow {
  at: Int,
  checkpoint: Text,
  km: Text,
  clock: Text = "",
  elapsed: Text = "",
  pace: Text = "",
  is_estimate: Bool = false,
  is_impossible: Bool = false,
}

SplitRow is fields.Fields

fn split_row(track: Track, course: Course, at: Int) -> SplitRow {
  var row = SplitRow { at, checkpoint: course.name(at), km: km_text(course.meters(at)) }
  began = track.route.started()
  match split_at(course, track.route, at) {
    :measured(time) => (row.clock, row.elapsed) = (clock_text(time, 1), span_text(time - began, 1))
    :estimated(time) => (row.elapsed, row.is_estimate) = ("≈ {span_text(time - began)}", true)
    :unknown => row.elapsed = "–"
  }

  if legs_of(course, track.route).first_where(leg => leg.to == at) is some(leg) {
    (row.pace, row.is_impossible) =
      (pace_text(leg.pace()), not leg.is_possible(desk.settings.limits))
  }

  row
}

pub view Splits(track: Track, course: Course) {
  live rows = List.filled_by(course.checkpoints.size, at => split_row(track, course, at))
  live table = data_table.table(
    @rows,
    row => "{row.at}",
    columns: [
      column("checkpoint", "Checkpoint", sortable: false),
      column("km", "km", sortable: false, numeric: true),
      column("clock", "Time of day", sortable: false, numeric: true),
      column("elapsed", "Split", sortable: false, numeric: true),
      column("pace", "Pace", sortable: false, numeric: true),
    ],
    is_paged: false,
  )

  <Table table={@table} label="Splits" cards={false} class="splits">
    view cell(row, field) {
      <span
        class.estimate={row.is_estimate}
        class.impossible={row.is_impossible and field == "pace"}
      >
        if row.is_estimate and field == "clock" {
          "estimated"
        } else {
          "{@table.cell_text(row, field)}"
        }
      </span>
    }
  </Table>
}

// `name` tells this row's button from the others, for someone who can't see the row.
view StrikeButton(passage: Passage, name: Str, is_struck: Bool) {
  verb = if is_struck { "Restore" } else { "Strike out" }

  <button
    class="link"
    aria-label="{verb} {name}"
    on.click={if is_struck { desk.restore(passage) } else { desk.strike_out(passage) }}
  >
    {verb}
  </button>
}

data PassageRow { line: Int, mat: Text, clock: Text, chip: Text, reads: Int, use: Text, fate: Fate }
PassageRow is fields.Fields

fn passage_row(passage: Passage, track: Track, course: Course) -> PassageRow {
  first = passage.reads[0]
  fate = if track.struck.has(passage) { Fate.struck } else { fate_of(passage, course, track.route) }
  PassageRow {
    line: first.line,
    mat: passage.mat,
    clock: clock_text(passage.first, 1),
    chip: first.chip,
    reads: passage.reads.size,
    use: match track.route.use_of(passage) {
      some(at) => course.name(at)
      none => fate.label
    },
    fate,
  }
}

pub view Passages(track: Track, course: Course) {
  live passages = track.all_passages().sorted_by(it => it.first)
  live by_line = Map.of(@passages, it => (it.reads[0].line, it))
  live columns = [
    column("clock", "First read", sortable: false, width: 104),
    column("mat", "Mat", sortable: false, width: 100),
    column("chip", "Chip", sortable: false, width: 100),
    column("reads", "Reads", sortable: false, width: 64, numeric: true),
    column("line", "From line", sortable: false, width: 96, numeric: true),
    column("use", "Used for", sortable: false, width: 196),
    data_table.actions_column("Strike out or restore", 90),
  ]
  live rows = @passages.map(it => passage_row(it, track, course))
  live table = data_table.table(@rows, row => "{row.line}", @columns, is_paged: false)

  <Table
    table={@table}
    label="Passages"
    empty="No mat read their chip."
    cards={false}
    class="passages"
  >
    view cell(row, field) {
      if field == "actions" {
        passage = @by_line.get(row.line) else return
        <StrikeButton
          passage={passage}
          name="{row.mat} at {row.clock}"
          is_struck={row.fate is :struck}
        />
      } else {
        <span
          class.muted={row.fate is not :accepted}
          class.struck={row.fate is :struck and field != "use"}
        >
          {@table.cell_text(row, field)}
        </span>
      }
    }
  </Table>
}

data BackupRow { line: Int, clock: Text, verdict: Text, fate: BackupFate }
BackupRow is fields.Fields

pub view Backups(track: Track, course: Course) {
  live backups = (track.backups + track.struck_backups).sorted_by(it => (it.time, it.line))
  live by_line = Map.of(@backups, it => (it.line, it))
  live columns = [
    column("clock", "Time of day", sortable: false, width: 120),
    column("line", "From line", sortable: false, width: 96, numeric: true),
    column("verdict", "Verdict", sortable: false, width: 196),
    data_table.actions_column("Strike out or restore", 90),
  ]
  live rows = @backups.map(it => {
    fate = fate_of_backup(it, track, course)
    BackupRow { line: it.line, clock: exact_clock_text(it.time), verdict: fate.label, fate }
  })

  live table = data_table.table(@rows, row => "{row.line}", @columns, is_paged: false)

  if @rows.is_empty() { return }
  <h3>"Backup times"</h3>
  <Table table={@table} label="Backup times" cards={false} class="backups">
    view cell(row, field) {
      if field == "actions" {
        backup = @by_line.get(row.line) else return
        <StrikeButton
          passage={Passage(backup)}
          name="the backup time {row.clock}"
          is_struck={row.fate is :struck}
        />
      } else {
        <span
          class.muted={row.fate is :struck | :too_early}
          class.struck={row.fate is :struck and field != "verdict"}
          class.warning={row.fate is :disagrees and field == "verdict"}
        >
          {@table.cell_text(row, field)}
        </span>
      }
    }
  </Table>
}
