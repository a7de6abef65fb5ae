import ./stories { out_and_back, route_of }
import ./times { minute }

fn splits_in(story: Str) -> Text {
  [0, 1, 2, 3, 4]
    .map(at => match split_at(out_and_back(), route_of(story), at) {
      :measured(time) => "{time / minute}"
      :estimated(time) => "~{time / minute}"
      :unknown => "-"
    })
    .join(" ")
}

expect splits_in("A2 B22 A112") == "2 22 ~52 ~82 112"
expect splits_in("C50 B80 A110") == "- ~25 50 80 110"
expect splits_in("A2 B22 C52 B92") == "2 22 52 92 ~122"
expect splits_in("A2 B22 C52") == "2 22 52 - -"
expect splits_in("") == "- - - - -"
