// What the page says when the sheets are missing, can't be read or have mistakes.
import icons { Icon }
import ../desk
import ../navigation
import ../sheets/inputs { Report }
import ../wording { list_text, unused_text }

pub view NoResultsYet() {
  <div class="empty">
    <Icon name={icons.clipboard_paste}/>
    <h2>"No results yet"</h2>
    <p>"They appear as soon as these sheets are ready."</p>
    <div class="row">
      for report in desk.inputs.reports if report.stops_results() { <MendButton report={report}/> }
    </div>
  </div>
}

pub view UnreadableRace(on.go_on) {
  <main class="empty">
    <Icon name={icons.triangle_alert}/>
    <h1>"The saved race can't be read"</h1>
    <p>
      "This browser wouldn't give the page all of its sheets and decisions, or another version saved them. "
      "Reloading may help. If you go on, they're left out, and your next change may replace them."
    </p>
    <button on.click={on.go_on()}>"Go on without it"</button>
  </main>
}

pub view LeftOutLines() {
  for report in desk.inputs.reports if not report.problems.is_empty() {
    <div class="alert warning notice left-out">
      <p>
        "These results leave out {report.problems.size.with_noun("bad line")} of the {report.sheet.title} sheet."
      </p>
      <MendButton report={report}/>
    </div>
  }
}

pub view DoubtfulHeaders() {
  for at, header in desk.inputs.reports.flat_map(it => it.doubtful_headers()) key at {
    outcome = if header.missing.has("chip") { ", so these results are going by bibs" } else { "" }
    <div class="alert warning notice">
      <p>
        "A header of the Runners sheet has no {list_text(header.missing, "or")} column{outcome}. "
        "Its {unused_text(header.unused)}"
      </p>
      <button on.click={navigation.show_sheet(:runners)}>"Check the header"</button>
    </div>
  }
}

pub view SampleLeftovers() {
  if desk.leftovers.is_empty() { return }

  named = list_text(desk.leftovers.map(it => Text(it.title)), "and")

  <div class="alert warning notice">
    <p>"Some of the sample's made-up lines are still in {named}."</p>
    <button on.click={desk.remove_leftovers()}>"Remove the sample's lines"</button>
  </div>
}

// A few stray chips are normal. When most are, the runners' chips are probably in the wrong column.
pub view UnmatchedReads() {
  tally = desk.tally else return

  if tally.matched * 2 >= tally.reads { return }
  <div class="alert warning notice unmatched">
    <p>
      "{(tally.reads - tally.matched).with_commas()} of the {tally.reads.with_commas()} reads are of chips that no runner had."
    </p>
    <button on.click={navigation.show_sheet(:runners)}>"Check the runners"</button>
  </div>
}

view MendButton(report: Report) {
  verb = if report.is_missing() { "Paste" } else { "Mend" }

  <button on.click={navigation.show_sheet(report.sheet)}>
    "{verb} the {report.sheet.title.lower_ascii()}"
  </button>
}
