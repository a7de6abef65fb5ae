// Small pieces that several screens share.
import ../desk
import ../rules/times { Millis, span_text }

// Writes a time that has been rounded, to as many decimals as the rounding keeps.
pub fn official_text(time: Millis) -> Text { span_text(time, desk.settings.rounding.decimals) }

pub view Bib(bib: Str) {
  <span class="bib">{bib}</span>
}

pub view StatusBadge(label: Str) {
  <span
    class="badge"
    class.success={label == "Official"}
    class.warning={label == "Held"}
    class.danger={label == "Disqualified"}
  >
    {label}
  </span>
}
