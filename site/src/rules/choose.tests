import ./course { Checkpoint }
import ./legs { legs_of }
import ./passages { read_at }
import ./stories { out_and_back, passages_of, route_of }
import ./times { minute }

// The minute that was accepted for each checkpoint.
fn chosen(story: Str) -> Text {
  route = route_of(story)
  [0, 1, 2, 3, 4].map(at => route.time_at(at).map(time => "{time / minute}") else "-").join(" ")
}

expect chosen("") == "- - - - -"
expect chosen("A1 B26 C51 B76 A101") == "1 26 51 76 101"
expect chosen("A101 B76 B26 A1 C51 Z30") == "1 26 51 76 101"

test "a warm-up isn't a start, and the last of several starts counts" {
  expect chosen("A-20 B-10 A1 A4 B26 C51 B76 A101") == "4 26 51 76 101"
  expect chosen("A-20 B26 C51 B76 A101") == "- 26 51 76 101"
}

test "wandering back past the finish doesn't move it, even after a sprint" {
  expect chosen("A1 B31 C61 B91 A106 A121 A160") == "1 31 61 91 106"
}

test "one passage over a mat that's crossed twice serves the checkpoint that it fits" {
  expect chosen("A1 B26 C51 A101") == "1 26 51 - 101"
  expect chosen("A1 C51 B76 A101") == "1 - 51 76 101"
  expect chosen("A1 B40 A161") == "1 40 - - 161"
  expect chosen("A1 B120 A161") == "1 - - 120 161"
}

test "a runner who stops isn't moved further along the course" {
  expect chosen("A1") == "1 - - - -"
  expect chosen("A1 B50") == "1 50 - - -"
}

test "an impossible pace is kept as evidence, unless another passage explains it" {
  expect chosen("A1 B26 C30 B76 A101") == "1 26 30 76 101"
  expect chosen("A1 B26 C30 C51 B76 A101") == "1 26 51 76 101"
}

// Every route that there is, by taking or leaving each passage at each checkpoint.
fn every_route(course: Course, passages: [Passage]) -> List<Route> {
  var routes: List<Route> = [Route(0)]
  for at, checkpoint in course.checkpoints {
    for route in copy routes {
      for passage in passages {
        next = Crossing { checkpoint: at, passage }
        if passage.mat == checkpoint.mat and route.can_take(next) {
          routes.push(route.followed_by(next))
        }
      }
    }
  }

  routes
}

fn badness(route: Route) -> (Int, Int, Int, Int) {
  legs = legs_of(out_and_back(), route)
  reached = (route.crossings.last()?.checkpoint else -1) + 1
  (
    -route.crossings.size,
    legs.count(leg => leg.span < 150 * leg.meters or leg.span > 900 * leg.meters),
    reached - route.crossings.size,
    legs.sum(leg => leg.span * leg.span / leg.meters),
  )
}

type Mat = a | b | c

test "no route is better than the one that's chosen" (steps: List<(Mat, u8)>) {
  story = steps.first_items(10).map(((mat, at)) => "{mat.name.upper_ascii()}{at}").join(" ")
  expect badness(route_of(story))
    == every_route(out_and_back(), passages_of(story)).map(badness).min()
}

test "each of a track marathon's 105 laps has its own passage" {
  track = Course.of(List.filled_by(106, lap => Checkpoint {
    name: "",
    meters: lap * 400,
    mat: "A",
  })) else panic("the distances increase")

  passages = List.filled_by(106, lap => Passage(read_at("A", lap * 2 * minute)))
  expect choose_route(track, 0, passages, Limits {}).crossings.map(it => it.passage) == passages
}
