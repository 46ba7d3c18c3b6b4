// The route of each chair's trays and of its visitors.
import ./floor { Floor }
import ./grid { Square }
import ./lane
import ./piece { Kind, Piece }
import ./plan { Plan }
import ./route_rules {
  are_circuits, are_real, are_routes_of, are_visits, has_no_room, is_circuit, is_out_of_reach,
  is_shown_in, is_visit, stops_trays, stops_visitors,
}
import ./traffic { Fact, Flow, Traffic, shows }

// A walk from one stop to the next.
pub data Leg { flow: Flow, from: Piece, to: Piece, squares: List<Square> }

pub fn Leg.steps(self) -> Int { @squares.size - 1 }

pub data Route { chair: Piece, legs: List<Leg> }

// Why a route can't be walked.
pub type Problem =
  | missing(Kind)
  | no_room_for_trays(Piece)
  | no_room_for_visitors(Piece)
  | no_way(from: Piece, to: Piece)

pub data Routes {
  trays: List<Route> = [],
  visits: List<Route> = [],
  problems: Set<Problem> = Set(),
  traffic: Traffic = Traffic(),
}

pub fn Routes.legs(self) -> List<Leg> { (@visits + @trays).flat_map(route => copy route.legs) }

pub spec fn Routes.has(self, leg: Leg) -> Bool {
  (any route in @visits { route.legs.has(leg) }) or (any route in @trays { route.legs.has(leg) })
}

// The traffic is all that the routes add up to, and nothing more.
pub spec fn Routes.is_tallied(self) -> Bool {
  every fact: Fact {
    @traffic.says(fact)
      == ((any route in @visits { route.shows(fact) })
        or (any route in @trays { route.shows(fact) }))
  }
}

spec fn Route.shows(self, fact: Fact) -> Bool {
  any leg in @legs {
    shows(leg.flow, leg.squares, leg.from.kind.is_handover(), fact)
  }
}

spec fn is_added(before: Traffic, route: Route, after: Traffic) -> Bool {
  every fact: Fact { after.says(fact) == (before.says(fact) or route.shows(fact)) }
}

// Visitors are routed first, since they pay no attention to where the trays go. Each route avoids
// those before it, so the order of the chairs matters, and `survey` passes a sorted plan.
pub fn trace_routes(plan: Plan) -> Routes {
  claim are_routes_of(plan, result)

  floor = plan.floor()
  chairs = plan.chairs()
  var routes = Routes {}
  for at, chair in chairs {
    invariant routes.trays.is_empty()
    invariant are_visits(plan, chairs[..at], routes.visits, routes.problems)
    invariant are_real(plan, routes.problems) and routes.is_tallied()

    visit = visit_to(plan, floor, chair, edit routes.traffic) catch problem {
      routes.problems.add(problem)
      continue
    }

    routes.visits.push(visit)
  }

  for at, chair in chairs {
    invariant are_visits(plan, chairs, routes.visits, routes.problems)
    invariant are_circuits(plan, chairs[..at], routes.trays, routes.problems)
    invariant are_real(plan, routes.problems) and routes.is_tallied()

    circuit = circuit_of(plan, floor, chair, edit routes.traffic) catch problem {
      routes.problems.add(problem)
      continue
    }

    routes.trays.push(circuit)
  }

  routes
}

// A tray that can't reach one of the stations gets no route at all, and never one that skips it.
fn circuit_of(plan: Plan, floor: Floor, chair: Piece, edit traffic: Traffic) -> Route {
  proved require identical(floor, plan.floor()) and plan.pieces.has(chair) and chair.kind == :chair
  claim if succeeds { is_circuit(plan, result) and result.chair == chair }
  claim if fails Problem(problem) { stops_trays(plan, chair, problem) }
  claim if succeeds {
    is_added(old traffic, result, traffic)
  } else {
    identical(traffic, old traffic)
  }

  (wash, pack) = (find(plan, :wash), find(plan, :pack))
  (sterilizer, store) = (find(plan, :sterilize), find(plan, :store))

  // The caller's traffic only changes once the whole circuit has been found.
  var tried = copy traffic
  legs: List<Leg> = [
    carry(floor, :used, chair, wash, edit tried),
    carry(floor, :used, wash, pack, edit tried),
    carry(floor, :used, pack, sterilizer, edit tried),
    carry(floor, :clean, sterilizer, store, edit tried),
    carry(floor, :clean, store, chair, edit tried),
  ]
  traffic = tried
  Route { chair, legs }
}

fn carry(floor: Floor, flow: Flow, from: Piece, to: Piece, edit traffic: Traffic) -> Leg {
  claim if succeeds {
    result.flow == flow
      and result.from == from
      and result.to == to
      and to.tray_spot().is_free(floor)
      and floor.is_shortest_walk(result.squares, from.tray_spot().stand, to.tray_spot().stand)
  }

  claim if fails Problem(problem) {
    match problem {
      :no_room_for_trays(stop) =>
        (stop == from or stop == to) and not stop.tray_spot().is_free(floor)
      else => problem == :no_way(from, to)
        and floor.is_cut_off(from.tray_spot().stand, to.tray_spot().stand)
    }
  }

  claim every fact: Fact {
    if succeeds {
      traffic.says(fact)
        == ((old traffic).says(fact) or shows(flow, result.squares, from.kind.is_handover(), fact))
    }
  }

  for piece in [from, to] {
    if not piece.tray_spot().is_free(floor) { fail Problem.no_room_for_trays(piece) }
  }

  (start, end) = (from.tray_spot().stand, to.tray_spot().stand)
  squares = lane.quietest_walk(floor, start, end, flow, traffic) else fail Problem.no_way(from, to)
  traffic.add(flow, squares, from.kind.is_handover())
  Leg { flow, from, to, squares }
}

// A visitor comes in, calls at the reception desk if there is one, and goes on to the chair. The
// way out is the same, so it isn't traced again.
fn visit_to(plan: Plan, floor: Floor, chair: Piece, edit traffic: Traffic) -> Route {
  proved require identical(floor, plan.floor())
  claim if succeeds { is_visit(plan, result) and result.chair == chair }
  claim if fails Problem(problem) { stops_visitors(plan, chair, problem) }
  claim if succeeds {
    is_added(old traffic, result, traffic)
  } else {
    identical(traffic, old traffic)
  }

  entrance = find(plan, :entrance)
  legs: List<Leg> = if plan.find(:reception) is some(desk) {
    to_desk = show_in(floor, entrance, entrance.corner, desk, traffic)
    at_desk = to_desk.squares[to_desk.steps()]
    [to_desk, show_in(floor, desk, at_desk, chair, traffic)]
  } else {
    [show_in(floor, entrance, entrance.corner, chair, traffic)]
  }

  for at, leg in legs {
    invariant every fact: Fact {
      traffic.says(fact)
        == ((old traffic).says(fact)
          or (any done in legs[..at] { shows(:visitors, done.squares, false, fact) }))
    }

    traffic.add(:visitors, leg.squares, starts_at_handover: false)
  }

  Route { chair, legs }
}

// Walks a visitor to the nearest spot from which they can use a piece.
fn show_in(floor: Floor, from: Piece, start: Square, to: Piece, traffic: Traffic) -> Leg {
  claim if succeeds { is_shown_in(floor, result, from, start, to) }
  claim if fails Problem(problem) {
    (problem == :no_room_for_visitors(to) and has_no_room(floor, to))
      or (problem == :no_way(from, to)
        and is_out_of_reach(floor, start, to)
        and (every origin: Square {
          floor.is_cut_off(origin, start) or is_out_of_reach(floor, origin, to)
        }))
  }

  spots = to.visitor_spots().filter(spot => spot.is_free(floor))
  if spots.is_empty() { fail Problem.no_room_for_visitors(to) }

  end = floor.nearest(start, spots.map(spot => spot.stand)) else fail Problem.no_way(from, to)
  squares = lane.quietest_walk(floor, start, end, :visitors, traffic)
    else panic("a spot that was reached has no walk")
  prove floor.is_distance(start, end, squares.size - 1)
  Leg { flow: :visitors, from, to, squares }
}

fn find(plan: Plan, kind: Kind) -> Piece { plan.find(kind) else fail Problem.missing(kind) }
