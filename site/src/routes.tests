import ./grid { edge, square }
import ./sketch { crowded_plan, path, random_plan, sketch }

fn small_office() -> Plan {
  sketch([
    "...WPZS.",  //
    "........",  //
    "C.......",  //
    "......R.",  //
    "........",  //
    ".......E",  //
  ])
}

test "a tray stops at each station in order, and is clean from the sterilizer on" {
  legs = trace_routes(small_office()).trays[0].legs
  expect legs.map(leg => leg.to.kind) == [:wash, :pack, :sterilize, :store, :chair]
  expect legs.map(leg => leg.flow) == [:used, :used, :used, :clean, :clean]
  expect legs.map(leg => leg.steps()) == [3, 1, 1, 1, 6]
}

test "walking past a station isn't a stop there" {
  plan = sketch(["...SZPW.", "........", "C.......", "........", "........"])
  legs = trace_routes(plan).trays[0].legs
  expect legs.map(leg => leg.to.kind) == [:wash, :pack, :sterilize, :store, :chair]
  expect legs.map(leg => leg.steps()) == [6, 1, 1, 1, 3]
}

test "a visitor calls at the desk, and then takes the nearest side of the chair" {
  legs = trace_routes(small_office()).visits[0].legs
  expect legs[0].squares == path([(7, 5), (7, 4)])
  expect legs[1].squares == path([(7, 4), (6, 4), (5, 4), (4, 4), (3, 4), (2, 4)])
}

test "a visitor takes the side of the chair that's nearest on foot, and not the one that looks it" {
  var plan = sketch(["...C....", "E.......", "........", "........", "........"])
  expect trace_routes(plan).visits[0].legs.map(leg => leg.squares)
    == [path([(0, 1), (1, 1), (2, 1)])]

  // The left side can still be reached, but only by way of the foot.
  for y in 0..4 { plan.add_partition(edge(square(1, y), square(2, y))) }
  plan.add_partition(edge(square(2, 3), square(2, 4)))
  leg = trace_routes(plan).visits[0].legs[0]
  expect leg.squares.last() == square(3, 3) and leg.steps() == 7
}

test "a visitor takes the end of the desk that's nearest on foot" {
  plan = sketch(["...R..C.", "E.#.....", "..##....", "........"])
  legs = trace_routes(plan).visits[0].legs
  expect legs[0].squares.last() == square(4, 1) and legs[0].steps() == 8
  expect legs[1].squares == path([(4, 1), (5, 1)])
}

// This is one of README.md's limits. By the desk's other end, the whole way would be 7 steps.
test "a visitor takes the desk's nearer end, even if a partition makes the whole way longer" {
  var plan = sketch(["...R....C.", "..........", "..........", "..........", "...E......"])
  for y in 1..4 { plan.add_partition(edge(square(3, y), square(4, y))) }
  expect trace_routes(plan).visits[0].legs.map(leg => leg.steps()) == [3, 9]
}

test "a visitor doesn't reach a chair over a partition" {
  var plan = sketch(["...C....", "E.......", "........", "........", "........"])
  plan.add_partition(edge(square(2, 1), square(3, 1)))
  expect trace_routes(plan).visits[0].legs[0].squares.last() == square(2, 2)
}

test "with a station missing or walled off, there's no tray route, and the reason is given" {
  var plan = small_office()
  plan.add_partition(edge(square(4, 0), square(4, 1)))
  routes = trace_routes(plan)
  expect routes.trays.is_empty() and routes.visits.size == 1
  expect routes.problems == Set.of([Problem.no_room_for_trays(find(plan, :pack))])
  expect routes.traffic.squares.all((_, flows) => flows == Set.of([Flow.visitors]))

  plan.remove(1)
  expect trace_routes(plan).problems == Set.of([Problem.missing(:pack)])
}

test "a partition across the floor cuts off both trays and visitors" {
  var plan = small_office()
  for y in 0..6 { plan.add_partition(edge(square(2, y), square(3, y))) }
  chair = find(plan, :chair)
  expected = [Problem.no_way(find(plan, :reception), chair), :no_way(chair, find(plan, :wash))]
  expect trace_routes(plan).problems == Set.of(expected)
}

test "of two equally short walks, a clean tray takes the one that used trays don't" {
  plan =
    sketch(["....WPZS", "........", "........", "........", "C.......", "........", "........"])
  legs = trace_routes(plan).trays[0].legs
  (used, clean) = (legs[0].squares, legs[4].squares)
  expect used.filter(square => clean.has(square)) == [square(0, 3)]
}

test "each chair gets its routes or a reason, and the traffic is what they add up to" (seed: u32) {
  plan = random_plan(seed)
  routes = trace_routes(plan)
  is_complete = routes.trays.size + routes.visits.size == 2 * plan.chairs().size
  expect is_complete == routes.problems.is_empty()

  var traffic = Traffic()
  for leg in routes.legs() {
    traffic.add(leg.flow, leg.squares, leg.from.kind.is_handover())
  }

  expect traffic == routes.traffic
}

test "a clean tray doesn't go back past the sterilizer if another way is as short" {
  plan = sketch([".WPZS.", "......", "......", "..C...", "......", "......"])
  expect trace_routes(plan).trays[0].legs[4].squares == path([(4, 1), (4, 2), (3, 2), (2, 2)])
}

// Floods the floor the slow way, without the search that the routes use.
fn reachable(floor: Floor, start: Square) -> Set<Square> {
  var reached = Set.of([start])
  loop {
    next = floor.open.keys().first_where(
      to => not reached.has(to) and reached.keys().any(from => floor.can_step(from, to))
    )
    reached.add(next else return reached)
  }
}

test "a chair has a tray route whenever one can be walked" (seed: u32) {
  plan = random_plan(seed)
  (floor, routes) = (plan.floor(), trace_routes(plan))
  spots = plan.pieces.filter(piece => piece.kind.is_station()).map(piece => piece.tray_spot())
  for chair in plan.chairs() {
    reached = reachable(floor, chair.tray_spot().stand)
    is_walkable = spots.size == 4
      and (spots + [chair.tray_spot()]).all(spot => spot.is_free(floor) and reached.has(spot.stand))
    expect routes.trays.any(route => route.chair == chair) == is_walkable
  }
}

test "the random plans have both routes that can be walked and routes that can't" {
  walkable = List
    .filled_by(100, seed => trace_routes(random_plan(u32(seed))))
    .count(routes => routes.trays.size > 0)
  expect 20 <= walkable <= 90
}

test "most crowded plans have more than three tray routes, and some have a problem" {
  traced = List.filled_by(40, seed => trace_routes(crowded_plan(u32(seed))))
  expect traced.count(routes => routes.trays.size > 3) >= 25
  expect traced.count(routes => not routes.problems.is_empty()) >= 3
}
