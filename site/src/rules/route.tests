import ./passages { collapse, read_at }

fn crossing(checkpoint: Int, first: Millis, last: Millis) -> Crossing {
  Crossing { checkpoint, passage: collapse([read_at("A", first), read_at("A", last)], 1000)[0] }
}

expect crossing(0, 10, 14).time() == 14
expect crossing(1, 10, 14).time() == 10

test "a runner can stand on the start mat before the gun, but can't leave it early" {
  expect Route(100).can_take(crossing(0, 50, 100))
  expect not Route(100).can_take(crossing(0, 50, 99))
}

test "each crossing is further along, and wholly later, than the one before" {
  (first, empty) = (crossing(1, 110, 120), Route(100))
  route = if empty.can_take(first) { empty.followed_by(first) } else { panic("it's after the gun") }
  expect route.can_take(crossing(3, 121, 121))
  expect not route.can_take(crossing(2, 120, 130)) and not route.can_take(crossing(1, 200, 200))
  expect route.started() == 100
}
