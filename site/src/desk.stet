// The page's state: what the crew has pasted and decided, and all that follows from it.
import router
import storage
import widgets/toasts
import ./listing { Entry, list_everyone }
import ./race_file { RaceFile, Rulings }
import ./rules/course { Course }
import ./rules/batches { Batch }
import ./rules/passages { Passage }
import ./rules/race { Policy }
import ./rules/runners { Runner }
import ./rules/settings { Settings }
import ./rules/standings { Outcome, Standing, judge, standings_of }
import ./rules/status { Evidence }
import ./rules/strikes { Strike }
import ./rules/times { second }
import ./rules/tracking { Tracking, track_race }
import ./sample/leftovers { sheets_with_leftovers, without_leftovers }
import ./sample/sample
import ./sheets/inputs { read_inputs }
import ./sheets/sheet { Sheet, Sheets }
import ./sheets/typed_backup { with_typed_backup }
import ./tally { Tally, tally_of }

const sheets_key = "race"

// The sheets can run to megabytes, which is more than a slot holds.
live saved_sheets = storage.records<Sheets>("sheets")

// Only :unsent outlasts a crash. Earlier versions used :local, which is read until the first save.
live earlier_rulings = storage.slot("rulings", Rulings { title: sample.title })
live saved_rulings = storage.slot("rulings", @earlier_rulings.value, area: :unsent)

pub live is_loading = @saved_sheets.is_loading
pub live is_sample = not @saved_sheets.all.has(sheets_key)

live are_sheets_unreadable =
  @is_sample and (@saved_sheets.is_unavailable or @saved_sheets.unreadable.has(sheets_key))

// The sample also shows in place of sheets that can't be read, but the rulings are still the
// crew's.
pub live is_own_race = not @is_sample or @are_sheets_unreadable

// Storage stands in the sample or the default rulings for these, which mustn't pass for the race.
pub live is_unreadable = @saved_rulings.is_unreadable
  or (@saved_rulings.found is none and @earlier_rulings.is_unreadable)
  or @are_sheets_unreadable

pub live sheets: Sheets = @saved_sheets.all.get(sheets_key) else sample.make_sample().sheets

// The sheets that still have some of the sample's swaps or checks, once it's no longer the sample.
pub live leftovers: List<Sheet> = if @is_sample { [] } else { sheets_with_leftovers(@sheets) }

pub live rulings = @saved_rulings.value
pub live title = if @rulings.title.is_blank() { "Untitled race" } else { @rulings.title }
pub live settings = @rulings.settings
pub live decisions = @rulings.decisions

// The slow steps read only this, so a decision or a change of rounding doesn't run them again.
live policy = Policy {
  gap: @settings.gap_seconds * second,
  limits: @settings.limits,
  strikes: @rulings.strikes,
  tolerance_seconds: @settings.tolerance_seconds,
}

pub live inputs = read_inputs(@sheets)
pub live course: Course? = @inputs.race?.course

pub live tracking: Tracking = match @inputs.race {
  some(race) => track_race(race.value, @policy)
  none => Tracking { tracks: [], unclaimed: [] }
}

pub live tally: Tally? = @inputs.race.map(race => tally_of(race.value, @tracking))

pub live outcomes: List<Outcome> = match @course {
  some(course) => judge(@tracking.tracks, course, @decisions, @settings)
  none => []
}

pub live held: List<Outcome> = @outcomes.filter(it => it.status is :held(_))
pub live standings: List<Standing> = standings_of(@outcomes, @settings.age_bands)
pub live entries: List<Entry> = list_everyone(@standings, @outcomes, @settings.age_bands)

// What has been typed but not yet saved. It waits for a pause, since a large race takes a while to
// time.
pub var draft: (Sheet, Text)? = none

pub action type_into(sheet: Sheet, text: Text) {
  restart if running

  @draft = (sheet, text)
  await sleep(300ms)
  save_draft()
}

// Saving on the way out wouldn't do, since a browser drops what a closing page has yet to write.
task guard_draft {
  run while @draft is not none

  await router.ask_before_leaving("What you just typed isn't saved yet. Leave anyway?")
}

pub fn save_draft() {
  (sheet, text) = @draft.take() else return
  save_sheet(sheet, text)
}

pub fn set_sheet(sheet: Sheet, text: Str) {
  save_draft()
  save_sheet(sheet, text)
}

// Every change to a sheet comes here. The first one turns the sample into the crew's own race.
fn save_sheet(sheet: Sheet, text: Str) {
  if not @is_own_race {
    if text == @sheets.text(sheet) { return }
    clear_sample_decisions()
  }

  @saved_sheets.set(sheets_key, @sheets.with_text(sheet, text))
}

// They go by bib and chip, so they'd pass to real runners.
fn clear_sample_decisions() {
  if @decisions.is_empty() and @rulings.strikes.is_empty() { return }
  @saved_rulings.change(it => {
    it.decisions.clear()
    it.strikes.clear()
  })

  toasts.show("The sample's decisions and strikes were cleared.", duration: 15s)
}

// The sheet's own header goes first, so that the new lines aren't read by an earlier file's.
pub fn add_to_sheet(sheet: Sheet, text: Str) {
  save_draft()
  before = @sheets.text(sheet).trim_end()
  set_sheet(sheet, if before.is_empty() { text } else { "{before}\n{sheet.header}\n{text}" })
}

pub fn remove_leftovers() {
  save_draft()
  for sheet in copy @leftovers {
    set_sheet(sheet, without_leftovers(sheet, @sheets.text(sheet)))
  }
}

// Fails, and adds nothing, if the time is refused.
pub fn add_backup(runner: Runner, typed: Str) {
  save_draft()
  race = @inputs.race else panic("a drawer is only open while there's a race")
  set_sheet(:backups, with_typed_backup(@sheets.backups, typed, runner, race.value))
}

// Accepts these finishes as they were seen. Another tab may have disqualified one since, which
// stands.
fn accept_all(seen: [Outcome]) {
  @saved_rulings.change(rulings => {
    for outcome in seen {
      track = outcome.track
      if rulings.decisions.get(track.runner.bib) is some(:disqualified) { continue }
      rulings.decisions[track.runner.bib] = :accepted(Evidence.of(track.route, track.doubts))
    }
  })
}

pub fn accept(seen: Outcome) { accept_all([seen]) }

// This is the only way to accept a list of finishes. A read that doesn't fit may have come since
// they were seen, and wouldn't make an acceptance lapse, so it looks again.
pub fn accept_together(batch: Batch, seen: [Outcome], seen_on: Course) {
  proved require every it in seen { batch.takes(it, seen_on) }

  now_on = @course else return
  bibs = Set.of(@held.filter(it => batch.takes(it, now_on)).map(it => it.track.runner.bib))
  accept_all(seen.filter(it => bibs.has(it.track.runner.bib)))
}

pub fn disqualify(bib: Str) {
  @saved_rulings.change(it => it.decisions[bib] = :disqualified)
}

pub fn reopen(bib: Str) {
  @saved_rulings.change(it => _ = it.decisions.swap_remove(bib))
}

pub fn strike_out(passage: Passage) {
  @saved_rulings.change(it => it.strikes.push(Strike.of(passage)))
}

pub fn restore(passage: Passage) {
  @saved_rulings.change(it => it.strikes.retain(strike => not strike.hits(passage)))
}

pub fn set_settings(next: Settings) { @saved_rulings.change(it => it.settings = next) }

pub fn rename(name: Text) { @saved_rulings.change(it => it.title = name) }

pub fn replace_race(race: RaceFile) {
  @draft = none
  @saved_sheets.set(sheets_key, race.sheets)
  @saved_rulings.set(race.rulings)
}

pub fn restore_sample() {
  @draft = none
  @saved_sheets.remove(sheets_key)
  @saved_rulings.set(Rulings { title: sample.title })
}
