// Charts of distance against the time of day, where a steeper line is a faster runner.
import ../desk
import ../navigation
import ../plot { Scale, scale_for, thinned, unused_spots }
import ../rules/course { Course }
import ../rules/legs { Leg, legs_of }
import ../rules/splits { split_at }
import ../rules/standings { Outcome }
import ../rules/times { clock_text }
import ../rules/track { Track }

// More lines than these only blur together, and are slow to draw.
const most_lines = 240
const most_held_lines = 40

pub view RaceChart(course: Course) {
  live seen = desk.outcomes.filter(it => not it.track.route.crossings.is_empty())
  live drawn = thinned(@seen.filter(it => it.status is not :held(_)), most_lines)
    + thinned(@seen.filter(it => it.status is :held(_)), most_held_lines)
  live scale = scale_for(@drawn.map(it => it.track), course)

  <figure class="race-chart">
    <Plot scale={@scale} course={course} label="Each runner's progress" spacing={5.0}>
      for outcome in @drawn key outcome.track.runner.bib {
        <UnusedSpots track={outcome.track.value} course={course} scale={@scale} radius={2}/>
      }
      <svg viewBox="0 0 100 100" preserveAspectRatio="none">
        for outcome in @drawn key outcome.track.runner.bib {
          <RunnerLine outcome={outcome} course={course} scale={@scale}/>
        }
      </svg>
    </Plot>
    <figcaption>
      <span class="key line">"Official"</span>
      <span class="key line held">"Held for review"</span>
      <span class="key line unranked">"No result"</span>
      <span class="key unused">"Passage not used"</span>
      if @drawn.size < @seen.size {
        <span>"Showing {@drawn.size} of {@seen.size.with_commas()}"</span>
      }
    </figcaption>
  </figure>
}

view RunnerLine(outcome: Outcome, course: Course, scale: Scale) {
  runner = outcome.track.runner

  <polyline
    points={scale.points(outcome.track.route, course)}
    class.held={outcome.status is :held(_)}
    class.unranked={outcome.status is :no_finish | :disqualified}
    role="presentation"
    on.click={navigation.open_runner(runner.bib)}
  >
    <title>"{runner.bib} {runner.name}"</title>
  </polyline>
}

pub view RunnerChart(track: Frozen<Track>, course: Course) {
  live scale = scale_for([track], course)

  <Plot scale={@scale} course={course} label="{track.runner.name}'s progress" spacing={9.0}>
    gun = @scale.x(track.route.gun)
    <line class="gun" x1="{gun}%" x2="{gun}%" y1="0" y2="100%"/>
    for leg in legs_of(course, track.route) key leg.to {
      <LegLine leg={leg} track={track.value} course={course} scale={@scale}/>
    }
    <UnusedSpots track={track.value} course={course} scale={@scale} radius={3}/>
    for at, checkpoint in course.checkpoints key at {
      y = @scale.y(checkpoint.meters)
      match split_at(course, track.route, at) {
        :measured(time) => <circle class="measured" cx="{@scale.x(time)}%" cy="{y}%" r="4"/>
        :estimated(time) => <circle class="estimated" cx="{@scale.x(time)}%" cy="{y}%" r="4"/>
        :unknown => {}
      }
    }
  </Plot>
}

pub view RunnerKey() {
  <p class="keys">
    <span class="key measured">"Accepted"</span>
    <span class="key estimated">"Estimated"</span>
    <span class="key unused">"Not used"</span>
    <span class="key line too-odd">"Impossible pace"</span>
    <span class="key gun">"Their gun"</span>
  </p>
}

view LegLine(leg: Leg, track: Track, course: Course, scale: Scale) {
  arrived = track.route.time_at(leg.to) else return

  <line
    class="leg"
    class.skips={leg.to > leg.from + 1}
    class.too-odd={not leg.is_possible(desk.settings.limits)}
    x1="{scale.x(arrived - leg.span)}%"
    y1="{scale.y(course.meters(leg.from))}%"
    x2="{scale.x(arrived)}%"
    y2="{scale.y(course.meters(leg.to))}%"
  />
}

view UnusedSpots(track: Track, course: Course, scale: Scale, radius: Int) {
  for at, (time, meters) in unused_spots(track, course) key at {
    <circle class="unused" cx="{scale.x(time)}%" cy="{scale.y(meters)}%" r="{radius}"/>
  }
}

view Plot(scale: Scale, course: Course, label: Str, spacing: F64, children: view()) {
  <div class="plot">
    <svg role="img" aria-label={label}>
      for at in scale.labeled(course, spacing) {
        y = scale.y(course.meters(at))
        <line class="rule" x1="0" x2="100%" y1="{y}%" y2="{y}%"/>
        <text x="-10" y="{y}%" dy="0.35em" text-anchor="end">{shortened(course.name(at))}</text>
      }
      for time in scale.ticks(7) {
        <text x="{scale.x(time)}%" y="100%" dy="1.7em" text-anchor="middle">
          {clock_text(time).first_bytes(5)}
        </text>
      }
      children()
    </svg>
  </div>
}

fn shortened(name: Str) -> Text {
  if name.size <= 8 { name } else { "{name.first_bytes(7)}…" }
}
