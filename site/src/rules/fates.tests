import ./stories { out_and_back, passages_of, route_of }

test "each passage that wasn't used has a reason" {
  story = "A-5 A1 Z9 B26 C30 A3 C51 B76 A101 A110"
  expect passages_of(story).map(it => fate_of(it, out_and_back(), route_of(story)).name).join(" ")
    == "before_the_gun before_the_start off_course accepted out_of_sequence accepted accepted accepted accepted after_the_finish"
}
