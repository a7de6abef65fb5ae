// The screen where the crew pastes the six sheets.
import extra/code_view { CodeField, Mark }
import widgets/tabs
import ../desk
import ../navigation
import ../sheets/inputs { Report }
import ../sheets/sheet { Problem, Sheet }
import ./sheet_help { example, explanation, row_noun }

const most_problems_listed = 20

pub view SheetScreen() {
  <div class="sheets">
    <tabs.Tabs
      id="sheets"
      aria-label="Sheets"
      items={Sheet.all}
      selected={navigation.sheet}
      is_vertical
      on.select={navigation.show_sheet(value)}
    >
      view label(sheet) { <SheetLabel report={report_on(sheet)}/> }
    </tabs.Tabs>
    <tabs.Panel id="sheets"><Editor key={navigation.sheet} sheet={navigation.sheet}/></tabs.Panel>
  </div>
}

fn report_on(sheet: Sheet) -> Report {
  desk.inputs.reports.first_where(it => it.sheet == sheet) else panic("every sheet has a report")
}

view SheetLabel(report: Report) {
  <span class="sheet-label">
    <b>{report.sheet.title}</b>
    if not report.problems.is_empty() {
      <small class="danger">{report.problems.size.with_noun("problem")}</small>
    } else if report.is_missing() {
      <small class="warning">"Needed"</small>
    } else if report.rows == 0 {
      <small class="muted">"Optional"</small>
    } else {
      <small class="muted">{report.rows.with_noun(row_noun(report.sheet))}</small>
    }
  </span>
}

view Editor(sheet: Sheet) {
  var text = Text(desk.sheets.text(sheet))
  live saved = Text(desk.sheets.text(sheet))
  live problems = report_on(sheet).problems

  // A file, a new race or another tab can change the sheet too.
  task follow_saved {
    restart on @saved

    if desk.draft is none { @text = @saved }
  }

  <div class="stack">
    <hgroup>
      <h2>{sheet.title}</h2>
      <p>{explanation(sheet)}</p>
    </hgroup>
    <p class="muted">
      "Columns: " <code>{sheet.header}</code>
      ". Separate them by commas, tabs or semicolons. With a header line they can be in any order."
    </p>
    <CodeField
      aria-label="{sheet.title} sheet"
      placeholder={example(sheet)}
      indent={"\t"}
      marks={marks_for(@saved, @problems)}
      value={edit @text}
      on.input={desk.type_into(sheet, @text)}
      on.blur={desk.save_draft()}
    />
    if not @problems.is_empty() { <Problems sheet={sheet} problems={@problems}/> }
  </div>
}

fn marks_for(text: Str, problems: [Problem]) -> List<Mark> {
  if problems.is_empty() { return [] }
  lines = text.lines()
  problems.first_items(most_problems_listed).filter_map(problem => {
    line = try Size.of(try problem.line)
    Mark { line, start: 0, end: (try lines.get(line - 1)).size }
  })
}

view Problems(sheet: Sheet, problems: [Problem]) {
  <div class="alert danger problems" role="status">
    <div>
      <b>
        if sheet.is_vital {
          "There are no results until this is mended."
        } else {
          "These lines are left out."
        }
      </b>
      <ul>
        for at, problem in problems.first_items(most_problems_listed) key at {
          <li>
            if problem.line is some(line) { "Line {line}: " }
            {problem.message}
          </li>
        }
      </ul>
      if problems.size > most_problems_listed {
        <p>"And {(problems.size - most_problems_listed).with_commas()} more."</p>
      }
    </div>
  </div>
}
