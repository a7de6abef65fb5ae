const small = Sheets {
  course: "Start,0,A\n5K,5,B\nFinish,10,A",
  waves: "All,9:00:00",
  runners: "1,Ada",
  reads: "A,1,9:00:00",
}

fn stoppers(sheets: Sheets) -> List<Sheet> {
  inputs = read_inputs(sheets)
  found = inputs.reports.filter(it => it.stops_results()).map(it => it.sheet)
  expect found.is_empty() == (inputs.race is not none)
  found
}

expect stoppers(small).is_empty()
expect stoppers(Sheets {}) == [:course, :waves, :runners, :reads]

test "a typo in the finish's line doesn't turn the checkpoint before it into the finish" {
  expect stoppers(Sheets { ..small, course: "Start,0,A\n5K,5,B\nFinish,1o,A" }) == [:course]
}

test "a bad clock check stops the results, but a bad read is only left out" {
  expect stoppers(Sheets { ..small, clocks: "A,9:00:00" }) == [:clocks]
  expect stoppers(Sheets { ..small, reads: "{small.reads}\nA,1,noon" }).is_empty()
}
