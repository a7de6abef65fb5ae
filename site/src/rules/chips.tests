fn issued(bib: Str, chip: Str) -> Handover { Handover { bib, chip, time: before_the_race } }

fn Chips.wearer_at(self, chip: Str, time: Millis) -> Text? {
  @wearer(Read { line: 1, mat: "A", chip, shown: time, time })
}

test "a new chip counts from the swap on, and the old one stops" {
  chips = Chips([issued("1", "old"), Handover { bib: "1", chip: "new", time: 100 }])
  expect chips.wearer_at("old", 99) == "1" and chips.wearer_at("old", 100) is none
  expect chips.wearer_at("new", 99) is none and chips.wearer_at("new", 100) == "1"
}

test "two runners can have worn each other's chips all day" {
  chips = Chips([issued("1", "a"), issued("2", "b"), issued("1", "b"), issued("2", "a")])
  expect chips.wearer_at("a", 0) == "2" and chips.wearer_at("b", 0) == "1"
}

test "a chip that's handed on doesn't go back to its first runner" {
  chips = Chips([
    issued("1", "a"),
    Handover { bib: "2", chip: "c", time: 200 },
    Handover { bib: "2", chip: "a", time: 100 },
  ])
  expect [50, 150, 250].map(time => chips.wearer_at("a", time) else "nobody")
    == ["1", "2", "nobody"]
}

type Few = Int where 0 <= it <= 3

test "the wearer is whoever was last given the chip, unless they've had another since" (
  steps: List<(Few, Few, Few)>,
  chip: Few,
  now: Few,
) {
  handovers = steps.map(((bib, given, time)) => Handover { bib: "{bib}", chip: "{given}", time })
  so_far = handovers.filter(it => it.time <= now).sorted_by(it => it.time)
  var expected: Text? = none
  for handover in so_far {
    if handover.chip == "{chip}" {
      expected = handover.bib
    } else if expected == handover.bib {
      expected = none
    }
  }

  expect Chips(handovers).wearer_at("{chip}", now) == expected
}
