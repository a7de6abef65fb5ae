expect parse_time("9:03:07") == 32_587_000
expect parse_time("09:03:07.25") == 32_587_250
expect parse_time("09:03:07,5") == 32_587_500
expect parse_time("09:03:07.123999") == 32_587_123
expect parse_time("25:00:00") == 90_000_000

test "anything but a whole time of day is refused" {
  text = each(
    "",
    "9:03",
    "03:07.5",
    "9:3:07",
    "9:60:00",
    "9:00:60",
    "-9:00:00",
    "100:00:00",
    "9:00:00.",
    "9:00:00.1234x",
    "9:00:00 PM",
    "1:02:03:04",
  )
  expect parse_time(text) is none
}

test "a written time reads back" (time: u32) {
  expect parse_time(clock_text(time, decimals: 3)) == Int(time) % day
}

expect clock_text(32_587_999) == "09:03:07"
expect clock_text(-1000) == "23:59:59"
expect span_text(13_267_000) == "3:41:07"
expect span_text(65_490, decimals: 1) == "1:05.4"
expect span_text(-5000) == "−0:05"

expect on_race_day(30 * minute, 23 * hour) == day + 30 * minute
expect on_race_day(22 * hour, 23 * hour) == 22 * hour
expect on_race_day(23 * hour, 1 * hour) == -1 * hour
expect on_race_day(6 * hour, 9 * hour) == 6 * hour

expect [0, 100, 250, 1, -10].map(it => exact_clock_text(it))
  == ["00:00:00", "00:00:00.1", "00:00:00.25", "00:00:00.001", "23:59:59.99"]
