pub fn read_at(mat: Str, time: Millis, line: Int = 1) -> Read {
  Read { line, mat, chip: "7", shown: time, time }
}

fn bursts(reads: [(Str, Millis)], gap: Millis) -> List<Text> {
  collapse(reads.map(((mat, time)) => read_at(mat, time)), gap)
    .map(it => "{it.mat} {it.first}-{it.last} x{it.reads.size}")
}

expect bursts([], 10).is_empty()

test "a burst goes on while each read is within the gap of the one before" {
  expect bursts([("A", 0), ("A", 10), ("A", 20), ("A", 31)], 10) == ["A 0-20 x3", "A 31-31 x1"]
}

test "reads may be unsorted or repeated, and another mat's don't break a burst" {
  expect bursts([("A", 9), ("B", 4), ("A", 5), ("B", 12), ("A", 5)], 10)
    == ["A 5-9 x3", "B 4-12 x2"]
}

test "two passages over one mat are more than the gap apart" (times: List<(Bool, u8)>, gap: u8) {
  passages = collapse(times.map(((is_a, time)) => read_at(if is_a { "A" } else { "B" }, time)), gap)
  for i, later in passages {
    expect passages[..i].all(
      earlier => earlier.mat != later.mat or later.first - earlier.last > gap
    )
  }
}
