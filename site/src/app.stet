// The page's frame.
import widgets/dialog
import widgets/tabs
import widgets/toasts
import ./desk
import ./navigation { Screen }
import ./views/exception_lists { Exceptions }
import ./views/notices {
  DoubtfulHeaders, LeftOutLines, NoResultsYet, SampleLeftovers, UnmatchedReads, UnreadableRace,
}
import ./views/podiums { AgeGroups }
import ./views/race_menus { ExportMenu, RaceBar, SampleNotice }
import ./views/results { Results }
import ./views/review { Review }
import ./views/runner_sheet { RunnerSheet }
import ./views/sheet_editor { SheetScreen }
import ./views/steps { Funnel, Steps }

// Finishes are only accepted together after a warning.
claim before desk.accept_together(_, _, _) { dialog.confirm returned true }

view Page() {
  var is_going_on = false

  if desk.is_loading { return }
  if desk.is_unreadable and not @is_going_on {
    <UnreadableRace on.go_on={@is_going_on = true}/>
    return
  }

  <div>
    <Masthead/>
    <main class="inner">
      <tabs.Panel id="screens" class="stack screen"><CurrentScreen/></tabs.Panel>
    </main>
    if navigation.runner is some(bib) and desk.course is some(course) {
      <RunnerSheet bib={bib} course={course}/>
    }
    <dialog.ConfirmDialog/>
    <toasts.ToastList/>
  </div>
}

view Masthead() {
  <header id="masthead" class="masthead dark">
    <div class="inner">
      <div class="masthead-top">
        <div>
          <p class="brand">"Mat to Medal"</p>
          <h1>{desk.title}</h1>
        </div>
        if desk.tally is some(tally) { <Funnel tally={tally}/> }
      </div>
      <div class="masthead-bottom">
        <ScreenTabs/>
        if desk.course is some(course) { <ExportMenu course={course}/> }
      </div>
    </div>
  </header>
}

view ScreenTabs() {
  <tabs.Tabs
    id="screens"
    aria-label="Screens"
    items={Screen.all}
    selected={navigation.screen}
    on.select={navigation.show(value)}
  >
    view label(screen) {
      <span>{screen.title}</span>
      if screen is :review and not desk.held.is_empty() {
        <b class="badge warning">{desk.held.size.with_commas()}</b>
      }
    }
  </tabs.Tabs>
}

view CurrentScreen() {
  if navigation.screen is :sheets {
    <RaceBar/>
    <SheetScreen/>
  } else if desk.course is some(course) {
    <SampleLeftovers/>
    <LeftOutLines/>
    <DoubtfulHeaders/>
    <UnmatchedReads/>
    match navigation.screen {
      :review => <Review course={course}/>
      :age_groups => <AgeGroups/>
      :exceptions => <Exceptions course={course}/>
      :steps => <Steps/>
      else => {
        if desk.is_sample { <SampleNotice/> }
        <Results course={course}/>
      }
    }
  } else {
    <SampleLeftovers/>
    <NoResultsYet/>
  }
}
