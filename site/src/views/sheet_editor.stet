// The screen where the crew pastes the seven sheets.
import uploads
import extra/code_view { CodeField, Mark }
import widgets/dialog
import widgets/tabs
import widgets/toasts
import ../desk
import ../navigation
import ../sheets/inputs { Report }
import ../sheets/lines { with_line_feeds }
import ../sheets/sheet { Problem, Sheet }
import ../wording { unused_text }
import ./sheet_help { example, explanation, row_noun }

const most_problems_listed = 20

// A browser takes seconds over each key in a field that has more than this.
const most_bytes_edited = 1_000_000
const preview_bytes = 3000

pub view SheetScreen() {
  <div class="sheets">
    <tabs.Tabs
      id="sheets"
      aria-label="Sheets"
      items={Sheet.all}
      selected={navigation.sheet}
      is_vertical
      on.select={navigation.show_sheet(value)}
    >
      view label(sheet) { <SheetLabel report={report_on(sheet)}/> }
    </tabs.Tabs>
    <tabs.Panel id="sheets"><Editor key={navigation.sheet} sheet={navigation.sheet}/></tabs.Panel>
  </div>
}

fn report_on(sheet: Sheet) -> Report {
  desk.inputs.reports.first_where(it => it.sheet == sheet) else panic("every sheet has a report")
}

view SheetLabel(report: Report) {
  <span class="sheet-label">
    <b>{report.sheet.title}</b>
    if not report.problems.is_empty() {
      <small class="danger">{report.problems.size.with_noun("problem")}</small>
    } else if report.is_missing() {
      <small class="warning">"Needed"</small>
    } else if report.rows == 0 {
      <small class="muted">"Optional"</small>
    } else {
      <small class="muted">{report.rows.with_noun(row_noun(report.sheet))}</small>
    }
  </span>
}

view Editor(sheet: Sheet) {
  var text = Text(desk.sheets.text(sheet))
  live saved = Text(desk.sheets.text(sheet))
  live problems = report_on(sheet).problems
  live unused = report_on(sheet).unused_titles()

  // A file, a new race or another tab can change the sheet too.
  task follow_saved {
    restart on @saved

    if desk.draft is none { @text = @saved }
  }

  // A browser takes many seconds to lay out a huge paste, so that goes straight to the sheet.
  fn paste(event: TextEvent) {
    if event.text.size <= most_bytes_edited or not @text.is_blank() { return }
    event.prevent_default()
    desk.set_sheet(sheet, event.text)
  }

  <uploads.DropZone class="stack editor" on.files={for file in value { add_file(sheet, file) }}>
    <Heading sheet={sheet}/>
    if @text.size <= most_bytes_edited {
      <CodeField
        aria-label="{sheet.title} sheet"
        placeholder="Paste lines like these:\n{example(sheet)}"
        indent={"\t"}
        marks={marks_for(@saved, @problems)}
        value={edit @text}
        on.input={desk.type_into(sheet, @text)}
        on.paste={paste(event)}
        on.blur={desk.save_draft()}
      />
    } else {
      <p class="alert">
        "This sheet is too long to edit here, so only its beginning is shown. You can still add files to it, or clear it."
      </p>
      <code_view.Lines text={with_line_feeds(@text.first_bytes(preview_bytes)).cut_last('\n').0}/>
    }
    if not @problems.is_empty() { <Problems sheet={sheet} problems={@problems}/> }
    if not @unused.is_empty() {
      <p class="alert warning unused-titles" role="status">"The {unused_text(@unused)}"</p>
    }
    <p class="muted">
      "Columns: " <code>{sheet.header}</code>
      ". Separate them by commas, tabs or semicolons. Under a header line they can be in any order."
    </p>
  </uploads.DropZone>
}

view Heading(sheet: Sheet) {
  <header class="section-heading">
    <h2>{sheet.title}</h2>
    <div class="row">
      <uploads.FileButton on.files={for file in value { add_file(sheet, file) }}>
        "Add a file"
      </uploads.FileButton>
      <button class="ghost" disabled={desk.sheets.text(sheet).is_empty()} on.click={clear(sheet)}>
        "Clear"
      </button>
    </div>
  </header>
  <p>{explanation(sheet)}</p>
}

action add_file(sheet: Sheet, file: File) {
  queue if running

  match await Files.read_text(file) {
    some(text) => desk.add_to_sheet(sheet, text)
    none => toasts.show("That file isn't UTF-8 text. Save it as CSV, and try again.", kind: :error)
  }
}

action clear(sheet: Sheet) {
  skip if running

  question = "Clear the {sheet.title} sheet?"
  if await dialog.confirm(question, accept: "Clear it", is_destructive: true) {
    desk.set_sheet(sheet, "")
  }
}

fn marks_for(text: Str, problems: [Problem]) -> List<Mark> {
  if problems.is_empty() { return [] }
  plain = with_line_feeds(text)
  lines = plain.lines()
  problems.first_items(most_problems_listed).filter_map(problem => {
    line = try Size.of(try problem.line)
    Mark { line, start: 0, end: (try lines.get(line - 1)).size }
  })
}

view Problems(sheet: Sheet, problems: [Problem]) {
  <div class="alert danger problems" role="status">
    <div>
      <b>
        if sheet.is_vital {
          "There are no results until this is mended."
        } else {
          "These lines are left out."
        }
      </b>
      <ul>
        for at, problem in problems.first_items(most_problems_listed) key at {
          <li>
            if problem.line is some(line) { "Line {line}: " }
            {problem.message}
          </li>
        }
      </ul>
      if problems.size > most_problems_listed {
        <p>"And {(problems.size - most_problems_listed).with_commas()} more."</p>
      }
    </div>
  </div>
}
