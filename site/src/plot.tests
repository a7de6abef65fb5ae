import ./rules/stories { out_and_back, route_of, track_of }

const scale = Scale { from: -25 * minute, to: 175 * minute, meters: 20_000 }

expect scale.points(route_of("A0 B25 B75 A101"), out_and_back()) == "12.5,100 25,75 50,25 63,0"
expect scale.ticks(4).map(time => time / minute) == [0, 60, 120]
expect scale.ticks(8).map(time => time / minute) == [0, 30, 60, 90, 120, 150]
expect scale.labeled(out_and_back(), 25.0) == [0, 1, 2, 3, 4]
expect scale.labeled(out_and_back(), 30.0) == [0, 2, 4]
expect thinned([1, 2, 3, 4, 5, 6], 3) == [1, 3, 5]
expect thinned([1, 2], 3) == [1, 2]

test "the scale has room for a finish that no mat saw" {
  track = Frozen.of(track_of("A1 B26", out_and_back(), backups: [101]))
  expect scale_for([track], out_and_back()).to == 103 * minute
}
