// Exporting the results, and starting, saving or opening a race.
import browser
import icons { Icon }
import json
import uploads
import widgets/dialog
import widgets/menus { Menu, MenuItem }
import widgets/toasts
import ../desk
import ../exceptions { misses, odd_paces }
import ../exports { misses_csv, paces_csv, results_csv }
import ../navigation
import ../race_file { RaceFile, Rulings }
import ../rules/course { Course }
import ../sheets/sheet { Sheets }

fn download(text: Str, ending: Str) { Files.download(File([text], "{desk.title} {ending}")) }

pub view ExportMenu(course: Course) {
  fn export_results() {
    download(results_csv(desk.entries, desk.outcomes, course, desk.settings), "results.csv")
  }

  <Menu>
    view label() { <Icon name={icons.download}/>"Export" }
    <MenuItem on.click={export_results()}>"Results and splits (CSV)"</MenuItem>
    <MenuItem
      on.click={download(misses_csv(misses(desk.outcomes, course)), "missed checkpoints.csv")}
    >
      "Missed checkpoints (CSV)"
    </MenuItem>
    <MenuItem
      on.click={download(paces_csv(odd_paces(desk.outcomes, course)), "impossible paces.csv")}
    >
      "Impossible paces (CSV)"
    </MenuItem>
  </Menu>
}

pub view RaceBar() {
  <div class="race-bar">
    <label>
      "Race name"
      <input value={desk.rulings.title} placeholder="Untitled race" on.input={desk.rename(value)}/>
    </label>
    <div class="row">
      <button on.click={save_race()}>"Save the race to a file"</button>
      <uploads.FileButton
        accept=".json"
        multiple={false}
        on.files={for file in value { open_race(file) }}
      >
        "Open a saved race"
      </uploads.FileButton>
      <button on.click={start_new_race()}>"Start a new race"</button>
      if not desk.is_sample {
        <button on.click={restore_sample()}>"Load the sample"</button>
      }
    </div>
  </div>
}

pub view SampleNotice() {
  <div class="alert notice">
    <p>
      "This is a made-up race, with warm-ups, bad clocks and a shortcut or two. Look around, or paste your own reads."
    </p>
    <button class="primary" on.click={start_new_race()}>"Time your own race"</button>
  </div>
}

fn save_race() {
  download(json.encode(RaceFile { sheets: desk.sheets, rulings: desk.rulings }), "race.json")
}

fn may_replace_race() -> Bool {
  if not desk.is_own_race { return true }
  await dialog.confirm(
    "Replace {desk.title}?",
    detail: "Its sheets and decisions will be gone from this browser. To keep them, save the race to a file first.",
    accept: "Replace it",
    is_destructive: true,
  )
}

action start_new_race() {
  skip if running

  if not await may_replace_race() { return }
  desk.replace_race(RaceFile { sheets: Sheets {}, rulings: Rulings {} })
  navigation.show_sheet(:course)
}

action restore_sample() {
  skip if running

  if await may_replace_race() { desk.restore_sample() }
}

action open_race(file: File) {
  queue if running

  text = await Files.read_text(file) else ""
  race = json.try_decode<RaceFile>(text) else {
    toasts.show("That isn't a race that this page saved.", kind: :error)
    return
  }

  if await may_replace_race() { desk.replace_race(race) }
}
