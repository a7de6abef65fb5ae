import random
import ../rules/times { clock_text, hour, minute }

fn complaints(problems: [Problem]) -> List<Text> {
  problems.map(it => "{it.line else 0}: {it.message}")
}

test "a course is read to the meter, and its mats in capitals" {
  parsed = parse_course("Start,0,a\nHalf;21,0975;b\nFinish,42.195,A")
  expect parsed.value?.checkpoints.map(it => "{it.meters} {it.mat}").join(" ")
    == "0 A 21098 B 42195 A"
}

test "a course begins at 0 and only goes forward" {
  expect complaints(parse_course("5K,5,A\nStart,0,A\nOops,0,B\nFar,nan,C").problems) == [
    "1: The first checkpoint is the start, so it has to be at 0 km.",
    "3: It has to be further along than Start.",
    "4: “nan” isn't a distance in kilometers, like 42.195.",
    "0: The course needs a finish as well as a start.",
  ]
}

test "a wave can start after midnight, and can't be listed twice" {
  parsed = parse_waves("Red,23:50:00\nBlue,0:10:00\nred,1:00:00\nGreen,9:00")
  expect parsed.value.map(it => it.gun / minute) == [1430, 1450]
  expect parsed.problems.map(it => it.line else 0) == [3, 4]
}

fn waves(count: Int) -> List<Wave> {
  parse_waves("Red,9:00:00\nBlue,9:10:00").value[..count].list()
}

test "with one wave, a runner needs only a bib and a name" {
  expect parse_runners("7,Ada", waves(1)).value
    == [Runner { bib: "7", name: "Ada", gender: none, age: none, wave: waves(1)[0], chip: "7" }]
}

test "a runner who can't be placed is refused" {
  text =
    "1,A,female,30,blue,c1\n1,B,F,30,Red\n2,C,F,30,Red,C1\n3,D,Q\n4,E,F,1990\n5,F,F,30\n6,G,,,Pink"
  parsed = parse_runners(text, waves(2))
  expect parsed.value.map(it => "{it.wave.name} {it.chip}") == ["Blue C1"]
  expect complaints(parsed.problems) == [
    "2: There's already a bib 1.",
    "3: Chip C1 already belongs to bib 1.",
    "4: “Q” isn't F, M or X.",
    "5: “1990” isn't an age in years.",
    "6: The wave is missing.",
    "7: There's no wave Pink.",
  ]
}

test "a read keeps its line" {
  parsed = parse_reads("mat,chip,time\na,,9:00:00\na,x1,1:00:00.5")
  expect parsed.value == [Read { line: 3, mat: "A", chip: "X1", shown: 3_600_500, time: 3_600_500 }]
  expect complaints(parsed.problems) == ["2: The chip is missing."]
}

test "a swap needs a known bib, and can't give one chip to two runners at once" {
  runners = parse_runners("1,Ada\n2,Bo", waves(1)).value
  parsed = parse_swaps("1,x\n2,x\n2,x,10:00:00\n3,y", runners, 9 * hour)
  expect parsed.value.map(it => it.time) == [before_the_race, 10 * hour]
  expect complaints(parsed.problems)
    == ["2: Bib 1 was given chip X at the same time.", "4: There's no bib 3 among the runners."]
}

test "a clock check needs a known mat, and has to agree with the others" {
  course = parse_course("Start,0,A\nFinish,5,B").value
  parsed =
    parse_clocks("a,9:00:05,9:00:00\nA,10:00:00,8:00:00\nC,9:00:00,9:00:00", course, 9 * hour)
  expect parsed.value.get("A")?.correct(10 * hour) == 10 * hour - 5000
  expect complaints(parsed.problems)
    == ["2: This contradicts another check of A's clock.", "3: There's no mat C on the course."]
}

// The clocks may be right or hours out, and the checks are drawn from all round the day.
test "repeating any clock checks, anywhere below them, changes nothing" (seed: u32) {
  var rng = random.new(seed), agreed = 0
  for _ in 0..50 {
    (gun, error) = (rng.below(24) * hour, rng.below(3) * rng.below(24) * hour)
    var once = "", repeated = "", lines = List<Text>()
    for _ in 0..1 + rng.below(4) {
      actual = rng.below(24) * hour
      shown = actual + error + (rng.below(3) - 1) * minute
      lines.push("{["A", "B"][rng.below(2)]},{clock_text(shown)},{clock_text(actual)}\n")
      again = lines[rng.below(lines.size)].lower_ascii()

      // A blank line keeps the line numbers the same.
      once += "{lines[lines.size - 1]}\n"
      repeated += "{lines[lines.size - 1]}{again}"
    }

    expected = parse_clocks(once, none, gun)
    expect parse_clocks(repeated, none, gun) == expected
    if expected.problems.is_empty() { agreed += 1 }
  }

  expect agreed > 0
}
