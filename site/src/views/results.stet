// The overall results.
import extra/data_table { DataTable, column }
import ../desk
import ../listing { Entry }
import ../rules/course { Course }
import ./charts { RaceChart }
import ./parts { Bib, RunnerLink, StatusBadge, official_text }
import ./podiums { Leaders }

pub view Results(course: Course) {
  <div class="overview">
    <section class="stack">
      <hgroup>
        <h2>"The race, as the mats heard it"</h2>
        <p>"Each line is a runner, and steeper is faster. Click one to see their splits."</p>
      </hgroup>
      <RaceChart course={course}/>
    </section>
    <Leaders/>
  </div>
  <Overall/>
}

view Overall() {
  live columns = [
    column("place", "Place", numeric: true, searchable: false),
    column("bib", "Bib"),
    column("name", "Name"),
    column("time", desk.settings.basis.label, numeric: true, searchable: false),
    column("gender", "Gender", filter: true, searchable: false),
    column("group", "Age group", filter: true, searchable: false),
    column("wave", "Wave", filter: true, searchable: false),
    column("status", "Status", filter: true, searchable: false),
  ]
  live table = data_table.table(desk.entries, entry => entry.bib, @columns)

  <section class="stack">
    <h2>"Overall results"</h2>
    <DataTable table={@table} label="Overall results" cards={false} class="results">
      view cell(entry, field) { <Cell entry={entry} field={field}/> }
    </DataTable>
  </section>
}

view Cell(entry: Entry, field: Str) {
  match field {
    "place" => if entry.place is some(place) { <b>"{place}"</b> }
    "bib" => <Bib bib={entry.bib}/>
    "name" => <RunnerLink bib={entry.bib} name={entry.name}/>
    "time" => if entry.time is some(time) {
      <span class="official-time">
        <b>{official_text(time)}</b>
        if entry.source is some(:backup) { " " <small class="source">"Backup"</small> }
      </span>
    }
    "gender" => <PlaceIn group={entry.gender} place={entry.gender_place}/>
    "group" => <PlaceIn group={entry.group} place={entry.group_place}/>
    "wave" => "{entry.wave}"
    else => <StatusBadge kind={entry.kind}/>
  }
}

view PlaceIn(group: Str, place: Int?) {
  <span>
    {group}
    if place is some(number) { <span class="muted">" #{number}"</span> }
  </span>
}
