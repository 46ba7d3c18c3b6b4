// On open floor there are many equally short walks. This picks the one that a careful person would
// take, which keeps clear of other traffic and doesn't zigzag.
import ./floor { Distances, Floor }
import ./grid { Square }
import ./traffic { Flow, Traffic }

// Returns none if there's no way through.
pub fn quietest_walk(
  floor: Floor,
  from: Square,
  to: Square,
  flow: Flow,
  traffic: Traffic,
) -> List<Square>? {
  claim if result is some(squares) { floor.is_shortest_walk(squares, from, to) }
  claim if result is none { floor.is_cut_off(from, to) }

  distances = floor.distances_to(to)
  var costs = Costs()
  _ = cheapest_way_on(distances, from, from, flow, traffic, edit costs)
  distances.walk_from(from, (walked, next) => {
    here = walked[walked.size - 1]
    costs[(here, next)] + cost_of_turn(walked[max(walked.size - 2, 0)], here, next)
  })
}

// For each step, the least that it and the rest of the walk after it can cost.
type Costs = Map<(Square, Square), Int>

// The least that it can cost to finish from `here`, having just come from `previous`.
fn cheapest_way_on(
  distances: Distances,
  previous: Square,
  here: Square,
  flow: Flow,
  traffic: Traffic,
  edit costs: Costs,
) -> Int {
  var totals = List<Int>()
  for next in distances.ways_on(here) {
    if not costs.has((here, next)) {
      rest = cheapest_way_on(distances, here, next, flow, traffic, edit costs)
      costs[(here, next)] = traffic.cost_of_step(flow, here, next) + rest
    }

    totals.push(costs[(here, next)] + cost_of_turn(previous, here, next))
  }

  totals.min() else 0
}

fn cost_of_turn(previous: Square, here: Square, next: Square) -> Int {
  if previous != here and previous.x != next.x and previous.y != next.y { 1 } else { 0 }
}
