import ./grid { edge, square }
import ./sketch { sketch }
import ./survey { survey }

fn warnings(plan: Plan) -> List<Text> { warnings_of(survey(plan)) }

test "an unfinished floor says what's still to be placed" {
  expect warnings(sketch(["W..Z..", "......", "......"]))
    == ["Place a chair. Every route serves one.", "Still to place: Pack, Store, Entrance."]
}

test "each reason for a missing route is given once" {
  var plan = sketch(["C..WPZS..", ".........", ".........", "...C..C..", ".........", "E........"])
  plan.add_partition(edge(square(5, 0), square(5, 1)))
  plan.remove_plumbing(square(3, 0))
  expect warnings(plan) == [
    "Trays can't reach chair 1. Clear the square behind its headrest, or turn it.",
    "Trays can't reach the sterilizer. Clear the square in front of it, or turn it.",
    "The washing station needs water, but isn't on plumbing.",
  ]
}
