// The missed checkpoints and the impossible paces. They stay listed after a decision, as a record.
import extra/data_table { DataTable, column }
import ../desk
import ../exceptions { misses, odd_paces }
import ../rules/course { Course }
import ../rules/times { second, span_text }
import ../wording { km_text, pace_text }
import ./parts { Bib, RunnerLink, StatusBadge }

pub view Exceptions(course: Course) {
  <MissedCheckpoints course={course}/>
  <ImpossiblePaces course={course}/>
}

view MissedCheckpoints(course: Course) {
  live columns = [
    column("checkpoint", "Checkpoint", filter: true),
    column("meters", "km", numeric: true, searchable: false),
    column("bib", "Bib"),
    column("name", "Name"),
    column("estimate", "Estimated split", numeric: true, searchable: false),
    column("status", "Status", filter: true, searchable: false),
  ]
  live table =
    data_table.table(misses(desk.outcomes, course), it => "{it.meters} {it.bib}", @columns)

  <section class="stack">
    <hgroup>
      <h2>"Missed checkpoints"</h2>
      <p>"An estimate is only a guide. It never gives anyone a finish time or a place."</p>
    </hgroup>
    <DataTable
      table={@table}
      label="Missed checkpoints"
      empty="Nobody missed a checkpoint."
      class="misses"
    >
      view cell(miss, field) {
        match field {
          "checkpoint" => "{miss.checkpoint}"
          "meters" => "{km_text(miss.meters)}"
          "bib" => <Bib bib={miss.bib}/>
          "name" => <RunnerLink bib={miss.bib} name={miss.name}/>
          "estimate" => if miss.estimate is some(span) {
            <span class="estimate">"≈ {span_text(span)}"</span>
          }
          else => <StatusBadge kind={miss.kind}/>
        }
      }
    </DataTable>
  </section>
}

view ImpossiblePaces(course: Course) {
  live columns = [
    column("leg", "Leg", filter: true),
    column("bib", "Bib"),
    column("name", "Name"),
    column("meters", "km", numeric: true, searchable: false),
    column("span", "Time", numeric: true, searchable: false),
    column("pace", "Pace", numeric: true, searchable: false),
    column("fault", "Problem", filter: true, searchable: false),
    column("status", "Status", filter: true, searchable: false),
  ]
  live table =
    data_table.table(odd_paces(desk.outcomes, course), it => "{it.to} {it.bib}", @columns)
  live limits = desk.settings.limits

  <section class="stack">
    <hgroup>
      <h2>"Impossible paces"</h2>
      <p>
        "Legs faster than {pace_text(@limits.fastest * second)} or slower than {pace_text(@limits.slowest * second)}."
      </p>
    </hgroup>
    <DataTable
      table={@table}
      label="Impossible paces"
      empty="Every pace is possible."
      class="paces"
    >
      view cell(odd, field) {
        match field {
          "leg" => "{odd.leg}"
          "bib" => <Bib bib={odd.bib}/>
          "name" => <RunnerLink bib={odd.bib} name={odd.name}/>
          "meters" => "{km_text(odd.meters)}"
          "span" => "{span_text(odd.span)}"
          "pace" => <span class="impossible">{pace_text(odd.pace)}</span>
          "fault" => "{odd.fault}"
          else => <StatusBadge kind={odd.kind}/>
        }
      }
    </DataTable>
  </section>
}
