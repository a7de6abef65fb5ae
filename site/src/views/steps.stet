// The pipeline, step by step: what each did, and the settings that it follows.
import ../desk
import ../navigation
import ../rules/clocks { Check }
import ../rules/fates { Fate }
import ../rules/times { clock_text, span_text }
import ../tally { Tally }
import ./setting_fields { GapField, PaceFields, RankingFields, ToleranceField }

const most_chips_listed = 8

pub view Steps() {
  tally = desk.tally else return

  <ol class="steps">
    <Step
      title="Correct the mat clocks"
      figure="{tally.corrected.with_commas()} of {tally.reads.with_noun("read")} corrected"
    >
      <ClockErrors/>
      view controls() {
        <button on.click={navigation.show_sheet(:clocks)}>"Edit the clock checks"</button>
      }
    </Step>
    <Step title="Match chips to runners" figure="{tally.matched.with_noun("read")} matched">
      <p>"Each read goes to whoever had its chip at that moment."</p>
      <StrayChips tally={tally}/>
      view controls() {
        <button on.click={navigation.show_sheet(:swaps)}>"Edit the chip swaps"</button>
      }
    </Step>
    <Step title="Collapse bursts" figure={tally.passages.with_noun("passage")}>
      <p>
        "Reads that follow closely on one mat are one passage. A start is timed by its last read, and any other checkpoint by its first."
      </p>
      view controls() { <GapField/> }
    </Step>
    <Step
      title="Choose each runner's route"
      figure="{tally.count(:accepted).with_noun("passage")} accepted"
    >
      <p>
        "The route that fits the most passages in course order wins, and then the one with the most believable pace. "
        "If it has no finish, the earliest spare finish read at a possible pace is held for review, as is a lone start that could be one."
      </p>
      <Fates tally={tally}/>
      view controls() {
        <button on.click={navigation.show_sheet(:course)}>"Edit the course"</button>
      }
    </Step>
    <Step
      title="Use the backup times"
      figure="{tally.supplied.with_noun("finish", "finishes")} supplied, {tally.disputed.with_noun("finish", "finishes")} with a disagreement"
    >
      <p>
        "If the mats give no finish, the runner's earliest backup time after their gun supplies one. "
        "A backup time disagrees if it's further from their finish than the tolerance."
      </p>
      view controls() {
        <ToleranceField/>
        <button on.click={navigation.show_sheet(:backups)}>"Edit the backup times"</button>
      }
    </Step>
    <Step title="Hold doubtful finishes" figure="{desk.held.size.with_commas()} held">
      <p>
        "A finish waits for review if a checkpoint was missed, a pace is impossible, the finish mat saw the runner earlier, or their start could have been a finish or a lap. "
        "So does one that's a backup time, or that a backup time disagrees with."
      </p>
      view controls() { <PaceFields/> }
    </Step>
    <Step title="Round and rank" figure="{desk.standings.size.with_commas()} ranked">
      <p>"Times that are equal after rounding share a place, and the next place is skipped."</p>
      <Ties/>
      view controls() { <RankingFields/> }
    </Step>
  </ol>
}

view Step(title: Str, figure: Str, children: view(), controls: view()) {
  <li class="step">
    <div class="stack">
      <h2>{title} <span class="figure">{figure}</span></h2>
      children()
    </div>
    <div class="stack controls">controls()</div>
  </li>
}

view ClockErrors() {
  race = desk.inputs.race else return

  <p>"A mat whose clock wasn't checked is trusted."</p>
  <ul class="facts">
    for mat, clock in race.clocks {
      <li><code>{mat}</code>" was {clock.checks.map(describe).join(", and ")}"</li>
    }
  </ul>
}

fn describe(check: Check) -> Text {
  error = check.shown - check.actual
  state = if error == 0 {
    "right"
  } else {
    "{span_text(error.abs(), 1)} {if error > 0 { "fast" } else { "slow" }}"
  }

  "{state} at {clock_text(check.actual)}"
}

view StrayChips(tally: Tally) {
  <ul class="facts">
    for (chip, count) in tally.stray_chips.first_items(most_chips_listed) key chip {
      <li><code>{chip}</code>" was read {count.with_noun("time")} while nobody had it"</li>
    }
    if tally.stray_chips.size > most_chips_listed {
      <li>"And {(tally.stray_chips.size - most_chips_listed).with_noun("more chip")}"</li>
    }
  </ul>
}

view Fates(tally: Tally) {
  live unused = Fate.all.filter(fate => fate != :accepted and tally.count(fate) > 0)
  live most = @unused.map(fate => tally.count(fate)).max() else 1

  if not @unused.is_empty() { <p>"These weren't used:"</p> }
  <ul class="fates">
    for fate in @unused {
      <li>
        <span>{fate.label}</span>
        <b>{tally.count(fate).with_commas()}</b>
        <div style.width="{max(tally.count(fate) * 100 / @most, 1)}%"></div>
      </li>
    }
  </ul>
  if not tally.stray_mats.is_empty() {
    <p class="warning">"These mats aren't on the course: {tally.stray_mats.join(", ")}"</p>
  }
}

view Ties() {
  live tied =
    desk.standings.chunks_by(it => it.overall).filter(it => it.size > 1).sum(it => it.size)

  <p class="ties">
    if @tied == 0 { "Nobody is tied." } else { "{@tied.with_commas()} runners share a place." }
  </p>
}

// The whole pipeline in four numbers.
pub view Funnel(tally: Tally) {
  <dl class="funnel">
    <div><dt>"Reads"</dt><dd>{tally.reads.with_commas()}</dd></div>
    <div><dt>"Passages"</dt><dd>{tally.passages.with_commas()}</dd></div>
    <div><dt>"Accepted"</dt><dd>{tally.count(:accepted).with_commas()}</dd></div>
    <div><dt>"Ranked"</dt><dd>{desk.standings.size.with_commas()}</dd></div>
  </dl>
}
