// The fields that change the race's settings.
import ../desk
import ../rules/legs { Limits, Pace }
import ../rules/rounding { Rounding }
import ../rules/settings { AgeBands, Basis, Settings }
import ../rules/times { parse_time, second, span_text }

pub view GapField() {
  <label>
    "Longest gap in a burst, in seconds"
    <input
      inputmode="numeric"
      value={desk.settings.gap_seconds}
      on.change={desk.set_settings(Settings { ..desk.settings, gap_seconds: value })}
    />
  </label>
}

pub view ToleranceField() {
  <label>
    "Tolerance, in seconds"
    <input
      inputmode="numeric"
      value={desk.settings.tolerance_seconds}
      on.change={desk.set_settings(Settings { ..desk.settings, tolerance_seconds: value })}
    />
  </label>
}

pub view PaceFields() {
  var problem: Text? = none

  fn set_limits(fastest: Pace?, slowest: Pace?) {
    if fastest is some(low) and slowest is some(high) and low < high {
      @problem = none
      desk.set_settings(Settings {
        ..desk.settings,
        limits: Limits { fastest: low, slowest: high },
      })
    } else if fastest is none or slowest is none {
      @problem = "Give a pace in minutes and seconds, from 0:30 to 59:59."
    } else {
      @problem = "The fastest pace has to be faster than the slowest."
    }
  }

  <label>
    "Fastest possible pace, per km"
    <input
      value={span_text(desk.settings.limits.fastest * second)}
      on.change={set_limits(parse_pace(value), desk.settings.limits.slowest)}
    />
  </label>
  <label>
    "Slowest possible pace, per km"
    <input
      value={span_text(desk.settings.limits.slowest * second)}
      on.change={set_limits(desk.settings.limits.fastest, parse_pace(value))}
    />
  </label>
  if @problem is some(message) { <p class="danger" role="alert">{message}</p> }
}

fn parse_pace(text: Str) -> Pace? {
  Pace.of((try parse_time("0:{text.trim().pad_start(5, '0')}")) / second)
}

pub view RankingFields() {
  <label>
    "Rank by"
    <select
      value={desk.settings.basis}
      on.change={desk.set_settings(Settings { ..desk.settings, basis: value })}
    >
      for basis in Basis.all { <option value={basis.name}>{basis.label}</option> }
    </select>
  </label>
  <label>
    "Round times"
    <select
      value={desk.settings.rounding}
      on.change={desk.set_settings(Settings { ..desk.settings, rounding: value })}
    >
      for rounding in Rounding.all { <option value={rounding.name}>{rounding.label}</option> }
    </select>
  </label>
  <label>
    "Age groups span"
    <select
      value={desk.settings.age_bands}
      on.change={desk.set_settings(Settings { ..desk.settings, age_bands: value })}
    >
      for bands in AgeBands.all { <option value={bands.name}>"{bands.years} years"</option> }
    </select>
  </label>
}
