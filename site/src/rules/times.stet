// Times of day and spans of time, both in whole milliseconds.

pub type Millis = Int

pub const second = 1000
pub const minute = 60 * second
pub const hour = 60 * minute
pub const day = 24 * hour

// Reads a time of day such as 9:03:07 or 09:03:07.25. The seconds are required, since a spreadsheet
// that has cut them off would otherwise give wrong results in silence.
pub fn parse_time(text: Str) -> Millis? {
  (whole, fraction) = text.cut(if text.has(',') { ',' } else { '.' })
  [hours, minutes, seconds] = whole.split(':').list() else return none
  if hours.size > 2 { return none }

  (try hours.parse_digits(10)) * hour
    + (try parse_sixtieths(minutes)) * minute
    + (try parse_sixtieths(seconds)) * second
    + (try parse_fraction(fraction else "0"))
}

fn parse_sixtieths(text: Str) -> Int? {
  number = try text.parse_digits(10)
  if text.size == 2 and number < 60 { number } else { none }
}

fn parse_fraction(digits: Str) -> Millis? {
  if digits.is_empty() or not digits.bytes.all(c => c.is_digit()) { return none }
  digits.first_bytes(3).pad_end(3, '0').parse_digits(10)
}

// The gun that the others follow most closely, so 23:50 comes before 00:10. With none, it's
// midnight.
pub fn first_to_go(guns: [Millis]) -> Millis {
  guns.min_by(gun => guns.map(other => (other - gun).floor_mod(day)).max() else 0) else 0
}

// A race's day begins six hours before its first gun, so 00:30 comes after a gun at 23:00.
pub fn on_race_day(time: Millis, first_gun: Millis) -> Millis {
  claim first_gun - 6 * hour <= result < first_gun + 18 * hour and (result - time) % day == 0

  dawn = first_gun - 6 * hour
  dawn + (time - dawn).floor_mod(day)
}

// Writes a time of day as 09:03:07, with up to three decimals, which are cut and not rounded.
pub fn clock_text(time: Millis, decimals: Int = 0) -> Text {
  of_day = time.floor_mod(day)
  "{(of_day / hour).zero_pad(2)}:{minutes_and_seconds(of_day)}{decimals_text(of_day, decimals)}"
}

// Writes a time of day with just the decimals that it has, so that two that differ never look
// alike.
pub fn exact_clock_text(time: Millis) -> Text {
  part = time.floor_mod(second)
  clock_text(
    time,
    if part == 0 { 0 } else if part % 100 == 0 { 1 } else if part % 10 == 0 { 2 } else { 3 },
  )
}

// Writes a span as 3:41:07, or as 41:07 if it's under an hour.
pub fn span_text(span: Millis, decimals: Int = 0) -> Text {
  if span < 0 { return "−{span_text(-span, decimals)}" }

  if span >= hour { return long_span_text(span, decimals) }
  "{span / minute}:{(span % minute / second).zero_pad(2)}{decimals_text(span, decimals)}"
}

// Writes a span with its hours, even if that's 0:41:07.
pub fn long_span_text(span: Millis, decimals: Int = 0) -> Text {
  claim if decimals is 0 | 1 { spells_span(result, span, decimals) }

  "{span / hour}:{minutes_and_seconds(span)}{decimals_text(span, decimals)}"
}

// The text has the span's whole hours, minutes and seconds, and its tenths if there's a decimal.
// This says nothing of a negative span, which no route has.
pub spec fn spells_span(text: Str, span: Millis, decimals: Int) -> Bool {
  if span < 0 { return true }
  (hours, minutes, seconds) = (span / 3_600_000, span / 60_000 % 60, span / 1000 % 60)
  whole = "{hours}:{minutes / 10}{minutes % 10}:{seconds / 10}{seconds % 10}"
  if decimals == 0 { text == whole } else { text == whole + ".{span / 100 % 10}" }
}

fn minutes_and_seconds(time: Millis) -> Text {
  "{(time % hour / minute).zero_pad(2)}:{(time % minute / second).zero_pad(2)}"
}

fn decimals_text(time: Millis, decimals: Int) -> Text {
  if decimals == 0 { "" } else { ".{(time % second).zero_pad(3).first_bytes(decimals)}" }
}
