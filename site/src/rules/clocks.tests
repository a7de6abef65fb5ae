import ./times { hour }

fn clock_of(checks: [(Millis, Millis)]) -> Clock {
  var clock = Clock()
  for (shown, actual) in checks { _ = clock.add(Check { shown, actual }) }
  clock
}

test "one check shifts every time by the same amount" {
  clock = clock_of([(5000, 3000)])
  expect [clock.correct(4000), clock.correct(9000)] == [2000, 7000]
}

test "two checks spread the drift evenly between them, in whichever order they're given" {
  clock = clock_of([(21_000, 20_000), (10_000, 10_000)])
  expect [9000, 10_000, 15_500, 21_000, 25_000].map(shown => clock.correct(shown))
    == [9000, 10_000, 15_000, 20_000, 24_000]
}

test "a check that would turn the clock back is refused" {
  var clock = clock_of([(100, 100)])
  expect not clock.add(Check { shown: 200, actual: 50 })
  expect not clock.add(Check { shown: 100, actual: 150 })
}

test "correcting never swaps two reads of one mat" (checks: List<(u8, u8)>, a: u8, b: u8) {
  clock = clock_of(checks.map(((shown, actual)) => (Int(shown), Int(actual))))
  expect clock.correct(min(a, b)) <= clock.correct(max(a, b))
}

test "a clock corrects only its own mat's reads" {
  reads = ["A", "B"].map(mat => Read { line: 1, mat, chip: "7", shown: 900, time: 900 })
  clocks = Map.of(["A"], mat => (Text(mat), clock_of([(500, 400)])))
  expect correct_reads(reads, clocks, 0).map(it => (it.shown, it.time)) == [(900, 800), (900, 900)]
}

test "a mat's midnight needn't be the race's" {
  reads = [23, 1].map(at => Read { line: 1, mat: "A", chip: "7", shown: at * hour, time: 0 })
  clocks = Map.of(["A"], mat => (Text(mat), clock_of([(22 * hour, 9 * hour)])))
  expect correct_reads(reads, clocks, 9 * hour).map(it => it.time / hour) == [10, 12]
  expect correct_reads(reads, Map(), 22 * hour).map(it => it.time / hour) == [23, 25]
}
