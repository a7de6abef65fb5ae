// The finishes that are in doubt, and what the crew has decided about them.
import icons { Icon }
import extra/data_table/pagination { Pagination }
import widgets/dialog
import ../desk
import ../navigation
import ../rules/course { Course }
import ../rules/batches { Batch }
import ../rules/standings { Outcome }
import ./charts { RunnerChart, RunnerKey }
import ./parts { Bib, Doubts, RunnerLink, StatusBadge, official_text }

const cards_a_page = 12

pub view Review(course: Course) {
  var chosen_page = 1
  live cases = cases_to_review(course)
  live page_count = @cases.size.ceil_div(cards_a_page)
  live page_number = max(min(@chosen_page, @page_count), 1)

  fn turn_to(number: Int) {
    @chosen_page = number
    navigation.scroll_to_top()
  }

  <MissingFinishes course={course}/>
  if @cases.is_empty() {
    <div class="empty">
      <Icon name={icons.circle_check}/>
      <h2>"Nothing to review"</h2>
      <p>"No finish has a missed checkpoint or an impossible pace."</p>
    </div>
    return
  }

  <section class="stack">
    <Summary course={course}/>
    <RunnerKey/>
    <div class="cases">
      for outcome in @cases.chunk_up_to(@page_number - 1, cards_a_page)
          key outcome.track.runner.bib {
        <Case outcome={outcome} course={course}/>
      }
    </div>
    if @page_count > 1 {
      <Pagination page={@page_number} page_count={@page_count} on.change={turn_to(value)}/>
    }
  </section>
}

// The fastest come first, since prizes depend on them. A decision doesn't move a card, so that the
// second half of a double click can't land on someone else's.
fn cases_to_review(course: Course) -> List<Outcome> {
  desk.outcomes
    .filter(it => it.status is :disqualified or is_doubtful_finish(it, course))
    .sorted_by(it => match it.track.route.time_at(course.finish()) {
      some(finished) => (0, finished - it.track.route.started())
      none => (1, 0)
    })
}

fn is_doubtful_finish(outcome: Outcome, course: Course) -> Bool {
  not outcome.track.doubts.is_empty() and outcome.track.route.time_at(course.finish()) is not none
}

// These have no time to accept, so they aren't among the cases, but they mustn't be overlooked.
view MissingFinishes(course: Course) {
  live count = desk.outcomes.count(
    it => it.status is :no_finish and it.track.doubts.has(:missed(course.finish()))
  )

  if @count == 0 { return }
  <div class="alert notice missing-finishes">
    <p>
      "{@count.with_noun("runner")} reached {course.name(course.finish() - 1)} with no time at the finish. "
      "If a backup timer has their time, add it to the Backup times sheet."
    </p>
    <div class="row">
      <button on.click={navigation.show(:exceptions)}>"See who"</button>
      <button on.click={navigation.show_sheet(:backups)}>"Add backup times"</button>
    </div>
  </div>
}

view Summary(course: Course) {
  live split_count = desk.held.count(it => Batch.one_split.takes(it, course))
  live backup_count = desk.held.count(it => Batch.backups.takes(it, course))

  action accept_batch(batch: Batch) {
    skip if running

    // This is filtered here, where the proof of `accept_together` can see it.
    seen_on = copy course
    seen = desk.held.filter(it => batch.takes(it, seen_on))
    is_sure = await dialog.confirm(
      "Accept {seen.size.with_noun("finish", "finishes")}?",
      detail: warning_for(batch),
      accept: "Accept them",
    )
    if is_sure { desk.accept_together(batch, seen, seen_on) }
  }

  <header class="section-heading">
    <hgroup>
      <h2>
        if desk.held.is_empty() {
          "Every finish is decided"
        } else {
          "{desk.held.size.with_noun("finish", "finishes")} held for review"
        }
      </h2>
      <p>"A held finish has no place until you accept it."</p>
    </hgroup>
    <div class="row">
      if @backup_count > 0 {
        <button on.click={accept_batch(:backups)}>
          "Accept the {@backup_count.with_noun("backup finish", "backup finishes")} with no other doubt"
        </button>
      }
      if @split_count > 1 {
        <button on.click={accept_batch(:one_split)}>
          "Accept the {@split_count} that missed only one split"
        </button>
      }
    </div>
  </header>
}

table warning_for(batch: Batch) -> Str {
  :one_split => "Each has one split missing and no impossible pace. Someone who cut out a turnaround can look the same."
  :backups   => "Each has a backup time as its finish, and no other doubt. A mistyped bib can look the same."
}

view Case(outcome: Outcome, course: Course) {
  runner = outcome.track.runner

  <article class="card case" class.is-held={outcome.status is :held(_)}>
    <header>
      <Bib bib={runner.bib}/>
      <RunnerLink bib={runner.bib} name={runner.name}/>
      <StatusBadge kind={outcome.status.kind()}/>
    </header>
    <RunnerChart track={outcome.track} course={course}/>
    <Doubts track={outcome.track.value} course={course}/>
    <Ruling outcome={outcome}/>
  </article>
}

// What has been decided about a finish, and the buttons that change that.
pub view Ruling(outcome: Outcome) {
  runner = outcome.track.runner

  <div class="ruling" tabindex="-1">
    match outcome.status {
      :held(time) => {
        <button class="primary" aria-label="Accept {runner.name}" on.click={desk.accept(outcome)}>
          "Accept {official_text(time)}"
        </button>
        <Disqualify outcome={outcome}/>
        <small>"Would be #{1 + desk.standings.count(it => it.finisher.time < time)} overall"</small>
        if desk.decisions.get(runner.bib) is some(:accepted(_)) {
          <p class="warning">"This was accepted, but the evidence has changed since."</p>
        }
      }
      :official(time) if not outcome.track.doubts.is_empty() => <Decided
        outcome={outcome}
        text="Accepted at {official_text(time)}."
      />
      :official(_) => <Disqualify outcome={outcome}/>
      :disqualified => <Decided outcome={outcome} text="Disqualified."/>
      :no_finish | :not_seen => <small>
        "With no finish on their route, there's no time to accept."
      </small>
    }
  </div>
}

view Disqualify(outcome: Outcome) {
  runner = outcome.track.runner

  <button aria-label="Disqualify {runner.name}" on.click={desk.disqualify(runner.bib)}>
    "Disqualify"
  </button>
}

view Decided(outcome: Outcome, text: Str) {
  runner = outcome.track.runner

  <b>{text}</b>
  <button class="ghost end" aria-label="Reopen {runner.name}" on.click={desk.reopen(runner.bib)}>
    "Reopen"
  </button>
}
