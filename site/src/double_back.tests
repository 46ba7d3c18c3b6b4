import ./grid { edge, square }
import ./piece { Kind }
import ./sketch { sketch }

fn turns(rows: [Str]) -> List<(Kind, Int)> {
  find_double_backs(sketch(rows)).map(turn => (turn.station.kind, turn.steps))
}

fn turns_along(counter: Str) -> List<(Kind, Int)> { turns([counter, "........", "........"]) }

test "a counter that runs one way never doubles back" {
  expect turns_along("W.PZ...S") == [] and turns_along("S..Z.P.W") == []
}

test "each turn is found, with half of its extra walk" {
  expect turns_along("W..Z.P.S") == [(Kind.pack, 2), (:sterilize, 2)]
  expect turns_along("S..WP.Z.") == [(Kind.sterilize, 2)]
  expect turns_along("P..W.Z.S") == [(Kind.pack, 3)]
}

test "going round a galley isn't doubling back" {
  expect turns(["W..P..", "......", "......", "s..z.."]) == []
}

test "a partition can put a station out of the way" {
  var plan = sketch(["W.P.Z.S.", "........", "........", "........"])
  expect find_double_backs(plan).is_empty()

  // Pack is now at the end of an alcove that's one square deep.
  for x in [1, 2] { plan.add_partition(edge(square(x, 1), square(x + 1, 1))) }
  expect find_double_backs(plan).map(turn => (turn.station.kind, turn.steps)) == [(Kind.pack, 1)]
}

test "furniture can put a station out of the way, or on it" {
  expect turns(["W.P.Z.S.", ".#.#....", ".#.#....", "........"]) == [(Kind.pack, 2)]
  expect turns(["W...Z.S.", "........", "........", "..p....."]) == [(Kind.pack, 1)]
  expect turns(["W...Z.S.", "..#.....", "........", "..p....."]) == []
}

test "a station that's missing or blocked has no turn" {
  expect turns_along("W..Z.P..") == [(Kind.pack, 2)]
  expect turns(["W..Z.P.S", ".....#..", "........"]) == []
}
