// All that's known about one runner, in a drawer.
import icons { Icon }
import widgets/dialog
import ../desk
import ../listing { Entry }
import ../navigation
import ../rules/course { Course }
import ../rules/standings { Outcome }
import ../rules/times { clock_text }
import ./backup_box { BackupBox }
import ./charts { RunnerChart, RunnerKey }
import ./parts { Bib, Doubts, StatusBadge, official_text }
import ./review { Ruling }
import ./runner_tables { Backups, Passages, Splits }

pub view RunnerSheet(bib: Str, course: Course) {
  outcome = desk.outcomes.first_where(it => it.track.runner.bib == bib) else return
  entry = desk.entries.first_where(it => it.bib == bib) else return

  <dialog.Sheet
    side={:right}
    class="runner"
    aria-label={entry.name}
    on.close={navigation.close_runner()}
  >
    <div class="stack">
      <Heading outcome={outcome} entry={entry}/>
      <Places entry={entry}/>
      <Doubts track={outcome.track.value} course={course}/>
      // This takes the focus when the box goes, so that Accept is the next stop.
      <div class="stack deciding" tabindex="-1">
        <Ruling outcome={outcome}/>
        if outcome.status is :no_finish | :not_seen {
          <BackupBox key={bib} track={outcome.track.value} course={course}/>
        }
      </div>
      <RunnerChart track={outcome.track} course={course}/>
      <RunnerKey/>
      <h3>"Splits"</h3>
      <Splits track={outcome.track.value} course={course}/>
      <h3>"Passages"</h3>
      <p class="muted">
        "If you know that one is wrong, strike it out, and the route is chosen again without it."
      </p>
      <Passages track={outcome.track.value} course={course}/>
      <Backups track={outcome.track.value} course={course}/>
    </div>
  </dialog.Sheet>
}

view Heading(outcome: Outcome, entry: Entry) {
  wave = outcome.track.runner.wave

  <header class="runner-heading">
    <Bib bib={entry.bib}/>
    <hgroup>
      <h2>{entry.name}</h2>
      <p>
        if not entry.group.is_empty() { "{entry.group} · " }
        "{wave.name} wave, gun at {clock_text(wave.gun)}"
      </p>
    </hgroup>
    <StatusBadge kind={entry.kind}/>
    <button class="ghost icon" aria-label="Close" on.click={navigation.close_runner()}>
      <Icon name={icons.x}/>
    </button>
  </header>
}

view Places(entry: Entry) {
  time = entry.time else return

  <dl class="stats">
    <div><dt>{desk.settings.basis.label}</dt><dd>{official_text(time)}</dd></div>
    <Place label="Overall" place={entry.place}/>
    <Place label={entry.gender} place={entry.gender_place}/>
    <Place label={entry.group} place={entry.group_place}/>
  </dl>
}

view Place(label: Str, place: Int?) {
  if place is some(number) { <div><dt>{label}</dt><dd>"#{number}"</dd></div> }
}
