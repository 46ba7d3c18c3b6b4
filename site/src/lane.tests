import ./grid { Edge, edge }
import ./routes { Leg, trace_routes }
import ./sketch { random_plan }

// Every shortest walk between a leg's ends.
fn rivals_of(floor: Floor, leg: Leg) -> List<List<Square>> {
  distances = floor.distances_to(leg.squares[leg.steps()]).steps
  var walks: List<List<Square>> = [[leg.squares[0]]]
  for taken in 0..leg.steps() {
    walks = walks.flat_map(
      walk => walk[taken].neighbors()
        .filter(
          next => floor.can_step(walk[taken], next) and distances[next] == leg.steps() - taken - 1
        )
        .map(next => walk + [next])
    )
  }

  walks
}

fn takes_step(leg: Leg, from: Square, to: Square) -> Bool {
  leg.squares.find(from) is some(i) and leg.squares.find(to) is some(j) and (i - j).abs() == 1
}

// A model of what a step costs, which goes by the earlier legs and not by their tally.
fn model_cost(earlier: [Leg], flow: Flow, from: Square, to: Square) -> Int {
  along = earlier.filter(leg => takes_step(leg, from, to))
  there = earlier.filter(leg => leg.squares.has(to))
  is_changed_here = there.any(leg => leg.from.kind is :chair | :sterilize and leg.squares[0] == to)
  is_handover = is_changed_here
    and there.all(
      leg => leg.flow != :visitors and (leg.squares.first() == to or leg.squares.last() == to)
    )
  has_met = there.any(leg => leg.flow == flow) and not is_handover
  meeting = if there.any(leg => leg.flow != flow) and not has_met { 500 } else { 0 }
  meeting + if along.is_empty() { 3 } else if along.any(leg => leg.flow == flow) { 0 } else { 1000 }
}

fn cost_of_walk(earlier: [Leg], flow: Flow, walk: [Square], edit known: Costs) -> Int {
  var total = 0
  for i in 1..walk.size {
    step = (walk[i - 1], walk[i])
    if not known.has(step) { known[step] = model_cost(earlier, flow, step.0, step.1) }
    is_turn = i > 1 and walk[i].x != walk[i - 2].x and walk[i].y != walk[i - 2].y
    total += known[step] + if is_turn { 1 } else { 0 }
  }

  total
}

test "no other shortest walk keeps clearer of the routes that were traced before" (seed: u32) {
  plan = random_plan(seed)
  (floor, routes) = (plan.floor(), trace_routes(plan))
  var earlier = List<Leg>()
  for route in routes.visits + routes.trays {
    for leg in route.legs {
      var known = Costs()
      chosen = cost_of_walk(earlier, leg.flow, leg.squares, edit known)
      for rival in rivals_of(floor, leg) {
        expect chosen <= cost_of_walk(earlier, leg.flow, rival, edit known)
      }

      if leg.flow != :visitors { earlier.push(leg) }
    }

    // A visitor's two legs are tallied together, once both have been found.
    earlier += route.legs.filter(leg => leg.flow == :visitors)
  }
}
