// What makes a plan's routes right. These are only for claims, and never run.
import ./floor { Floor }
import ./grid { Square }
import ./piece { Kind, Piece }
import ./plan { Plan }
import ./routes { Leg, Problem, Route, Routes }
import ./traffic { Flow }

pub spec fn are_routes_of(plan: Plan, routes: Routes) -> Bool {
  are_circuits(plan, plan.chairs(), routes.trays, routes.problems)
    and are_visits(plan, plan.chairs(), routes.visits, routes.problems)
    and are_real(plan, routes.problems)
    and routes.is_tallied()
}

// A tray leaves its chair, stops at all four stations in order, and comes back to the same chair.
// It's used until it reaches the sterilizer, and clean after that.
pub spec fn is_circuit(plan: Plan, route: Route) -> Bool {
  [to_wash, to_pack, to_sterilize, to_store, to_chair] = route.legs else return false
  is_carried(plan, to_wash, :used, route.chair, :wash)
    and is_carried(plan, to_pack, :used, to_wash.to, :pack)
    and is_carried(plan, to_sterilize, :used, to_pack.to, :sterilize)
    and is_carried(plan, to_store, :clean, to_sterilize.to, :store)
    and is_carried(plan, to_chair, :clean, to_store.to, :chair)
    and to_chair.to == route.chair
}

spec fn is_carried(plan: Plan, leg: Leg, flow: Flow, from: Piece, to: Kind) -> Bool {
  leg.flow == flow
    and leg.from == from
    and leg.to.kind == to
    and plan.pieces.has(leg.to)
    and leg.to.tray_spot().is_free(plan.floor())
    and plan.floor().is_shortest_walk(leg.squares, from.tray_spot().stand, leg.to.tray_spot().stand)
}

// A visitor starts at the entrance, calls at the reception desk if there is one, and goes on from
// that square to the chair.
pub spec fn is_visit(plan: Plan, route: Route) -> Bool {
  first = route.legs.first() else return false
  first.from.kind == :entrance and plan.pieces.has(first.from) and match route.legs {
    [to_chair] => plan.lacks(:reception)
      and is_shown_in(plan.floor(), to_chair, first.from, first.from.corner, route.chair)
    [to_desk, to_chair] => to_desk.to.kind == :reception
      and plan.pieces.has(to_desk.to)
      and is_shown_in(plan.floor(), to_desk, first.from, first.from.corner, to_desk.to)
      and is_shown_in(
        plan.floor(),
        to_chair,
        to_desk.to,
        to_desk.squares[to_desk.squares.size - 1],
        route.chair,
      )
    else => false
  }
}

// The leg ends where a visitor can use `to`, and no walk to any such place is shorter.
pub spec fn is_shown_in(floor: Floor, leg: Leg, from: Piece, start: Square, to: Piece) -> Bool {
  leg.flow == :visitors
    and leg.from == from
    and leg.to == to
    and (any spot in to.visitor_spots() {
      spot.is_free(floor) and floor.is_walk(leg.squares, start, spot.stand)
    })
    and (every spot in to.visitor_spots() {
      if spot.is_free(floor) {
        floor.takes_at_least(leg.squares.size - 1, start, spot.stand)
      }
    })
}

// Each chair has one tray route, or else a reason why none can be walked.
pub spec fn are_circuits(
  plan: Plan,
  chairs: [Piece],
  trays: [Route],
  problems: Set<Problem>,
) -> Bool {
  (every route in trays { chairs.has(route.chair) and is_circuit(plan, route) })
    and trays.all_distinct(route => route.chair)
    and (every chair in chairs {
      (any route in trays { route.chair == chair })
        or (any problem in problems { stops_trays(plan, chair, problem) })
    })
}

// The same goes for its visitors.
pub spec fn are_visits(
  plan: Plan,
  chairs: [Piece],
  visits: [Route],
  problems: Set<Problem>,
) -> Bool {
  (every route in visits { chairs.has(route.chair) and is_visit(plan, route) })
    and visits.all_distinct(route => route.chair)
    and (every chair in chairs {
      (any route in visits { route.chair == chair })
        or (any problem in problems { stops_visitors(plan, chair, problem) })
    })
}

// There are no false alarms.
pub spec fn are_real(plan: Plan, problems: Set<Problem>) -> Bool {
  every problem in problems {
    any chair in plan.chairs() {
      stops_trays(plan, chair, problem) or stops_visitors(plan, chair, problem)
    }
  }
}

pub spec fn stops_trays(plan: Plan, chair: Piece, problem: Problem) -> Bool {
  match problem {
    :missing(kind) => kind is :wash | :pack | :sterilize | :store and plan.lacks(kind)
    :no_room_for_trays(stop) =>
      is_tray_stop(plan, chair, stop) and not stop.tray_spot().is_free(plan.floor())
    :no_way(from, to) => is_tray_stop(plan, chair, from)
      and is_tray_stop(plan, chair, to)
      and plan.floor().is_cut_off(from.tray_spot().stand, to.tray_spot().stand)
    :no_room_for_visitors(_) => false
  }
}

spec fn is_tray_stop(plan: Plan, chair: Piece, stop: Piece) -> Bool {
  stop == chair or (plan.pieces.has(stop) and stop.kind is :wash | :pack | :sterilize | :store)
}

pub spec fn stops_visitors(plan: Plan, chair: Piece, problem: Problem) -> Bool {
  match problem {
    :missing(kind) => kind == :entrance and plan.lacks(kind)
    :no_room_for_visitors(stop) =>
      is_visitor_stop(plan, chair, stop) and has_no_room(plan.floor(), stop)
    :no_way(from, to) => plan.pieces.has(from)
      and from.kind is :entrance | :reception
      and is_visitor_stop(plan, chair, to)
      and (any entrance in plan.pieces {
        entrance.kind == :entrance and is_out_of_reach(plan.floor(), entrance.corner, to)
      })
    :no_room_for_trays(_) => false
  }
}

spec fn is_visitor_stop(plan: Plan, chair: Piece, stop: Piece) -> Bool {
  stop == chair or (plan.pieces.has(stop) and stop.kind == :reception)
}

pub spec fn has_no_room(floor: Floor, stop: Piece) -> Bool {
  every spot in stop.visitor_spots() { not spot.is_free(floor) }
}

pub spec fn is_out_of_reach(floor: Floor, start: Square, stop: Piece) -> Bool {
  every spot in stop.visitor_spots() {
    if spot.is_free(floor) { floor.is_cut_off(start, spot.stand) }
  }
}
