// Small pieces that several screens share.
import icons { Icon }
import ../desk
import ../navigation
import ../rules/course { Course }
import ../rules/status { StatusKind }
import ../rules/times { Millis, span_text }
import ../rules/track { Track }
import ../wording { explain }

// Writes a time that has been rounded, to as many decimals as the rounding keeps.
pub fn official_text(time: Millis) -> Text { span_text(time, desk.settings.rounding.decimals) }

pub view Bib(bib: Str) {
  <span class="bib">{bib}</span>
}

pub view StatusBadge(kind: StatusKind) {
  <span
    class="badge"
    class.success={kind is :official}
    class.warning={kind is :held}
    class.danger={kind is :disqualified}
  >
    {kind.label}
  </span>
}

pub view RunnerLink(bib: Str, name: Str) {
  <button class="link runner-link" on.click={navigation.open_runner(bib)}>{name}</button>
}

pub view Doubts(track: Track, course: Course) {
  if track.doubts.is_empty() { return }
  <ul class="doubts">
    for at, doubt in track.doubts key at {
      is_pace = doubt is :too_fast(_) | :too_slow(_)
      <li class.is-pace={is_pace}>
        <Icon name={if is_pace { icons.gauge } else { icons.circle_dashed }}/>
        <span>{explain(doubt, track, course)}</span>
      </li>
    }
  </ul>
}
