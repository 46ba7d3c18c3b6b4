// Arranging the counter takes no route from any chair. This is only a proof, and never runs.
import ./arrangement { Arrangement, is_allowed }
import ./floor {
  Floor, alike_floors_have_the_same_walks, are_alike, walks_go_both_ways, walks_join,
}
import ./grid { Square }
import ./piece { Kind, Piece }
import ./plan { Plan, is_same_floor }
import ./route_rules { is_circuit, is_out_of_reach, is_visit, stops_trays, stops_visitors }
import ./routes { Problem, Route }
import ./survey { Survey }

pub spec fn keeps_routes(before: Survey, after: Survey) -> Bool {
  (every route in before.routes.trays {
    any kept in after.routes.trays { kept.chair == route.chair }
  })
    and (every route in before.routes.visits {
      any kept in after.routes.visits { kept.chair == route.chair }
    })
}

pub proof fn arranging_keeps_routes(
  plan: Plan,
  arrangement: Arrangement,
  before: Survey,
  after: Survey,
) {
  require is_allowed(plan, arrangement) and identical(before.plan, plan)
  require after.plan.room == plan.room and after.plan.partitions == plan.partitions
  require after.plan.pieces == plan.pieces.map(piece => arrangement.in_place_of(piece))
  claim keeps_routes(before, after)

  only_the_counter_changes(plan, arrangement, after.plan)
  order_makes_no_difference(plan, before.sorted, after.plan, after.sorted)
  prove every route in before.routes.trays + before.routes.visits {
    after.sorted.chairs().has(route.chair)
  }

  prove every route in before.routes.trays {
    every problem: Problem { not stops_trays(after.sorted, route.chair, problem) }
  } by {
    nothing_stops_the_trays(before.sorted, after.sorted, route)
  }

  prove every route in before.routes.visits {
    every problem: Problem { not stops_visitors(after.sorted, route.chair, problem) }
  } by {
    nothing_stops_the_visitors(before.sorted, after.sorted, route)
  }
}

// The walking space and the other pieces are the same, and all four stations can be reached from
// where Wash was.
spec fn is_refit(before: Plan, after: Plan) -> Bool {
  are_alike(before.floor(), after.floor())
    and (every piece: Piece {
      if not piece.kind.is_counter() { after.pieces.has(piece) == before.pieces.has(piece) }
    })
    and (every kind: Kind {
      if kind.is_station() { not after.lacks(kind) }
    })
    and (every station in after.pieces {
      every wash in before.pieces {
        if station.kind.is_station() and wash.kind == :wash {
          is_linked(before.floor(), station, wash)
        }
      }
    })
}

spec fn is_linked(floor: Floor, stop: Piece, wash: Piece) -> Bool {
  stop.tray_spot().is_free(floor)
    and not floor.is_cut_off(stop.tray_spot().stand, wash.tray_spot().stand)
}

proof fn only_the_counter_changes(before: Plan, arrangement: Arrangement, after: Plan) {
  require is_allowed(before, arrangement)
  require after.room == before.room and after.partitions == before.partitions
  require after.pieces == before.pieces.map(piece => arrangement.in_place_of(piece))
  claim is_refit(before, after)

  prove every piece in before.pieces { piece.covers(piece.corner) }
  prove every i, piece in before.pieces {
    if piece.kind.is_counter() {
      after.pieces[i].kind.is_counter() and after.pieces[i].corner == piece.corner
    } else {
      after.pieces[i] == piece
    }
  }

  prove are_alike(before.floor(), after.floor())
  prove every station in arrangement.stations() { after.pieces.has(station) }
  prove every station in after.pieces {
    if station.kind.is_station() { arrangement.stations().has(station) }
  }
}

proof fn order_makes_no_difference(a: Plan, sorted_a: Plan, b: Plan, sorted_b: Plan) {
  require is_refit(a, b) and is_same_floor(sorted_a, a) and is_same_floor(sorted_b, b)
  claim is_refit(sorted_a, sorted_b)

  prove every piece: Piece { sorted_a.pieces.has(piece) == a.pieces.has(piece) }
  prove every piece: Piece { sorted_b.pieces.has(piece) == b.pieces.has(piece) }
  prove are_alike(a.floor(), sorted_a.floor()) and are_alike(b.floor(), sorted_b.floor())

  alike_floors_have_the_same_walks(a.floor(), sorted_a.floor())
}

proof fn nothing_stops_the_trays(before: Plan, after: Plan, route: Route) {
  require is_refit(before, after) and is_circuit(before, route)
  claim every problem: Problem { not stops_trays(after, route.chair, problem) }

  (floor, wash) = (after.floor(), route.legs[0].to)
  alike_floors_have_the_same_walks(before.floor(), floor)
  prove is_linked(before.floor(), route.chair, wash)
  prove is_linked(floor, route.chair, wash)
  prove every stop in after.pieces {
    if stop.kind.is_station() { is_linked(floor, stop, wash) }
  }

  hub = wash.tray_spot().stand
  prove every from: Square, to: Square {
    if not floor.is_cut_off(from, hub) and not floor.is_cut_off(to, hub) {
      not floor.is_cut_off(from, to)
    }
  } by {
    walks_go_both_ways(floor, to, hub)
    walks_join(floor, from, hub, to)
  }
}

proof fn nothing_stops_the_visitors(before: Plan, after: Plan, route: Route) {
  require is_refit(before, after) and is_visit(before, route)
  claim every problem: Problem { not stops_visitors(after, route.chair, problem) }

  (floor, entrance) = (before.floor(), route.legs[0].from)
  alike_floors_have_the_same_walks(floor, after.floor())
  if route.legs is [to_desk, to_chair] {
    walks_join(
      floor,
      entrance.corner,
      to_chair.squares[0],
      to_chair.squares[to_chair.squares.size - 1],
    )
    prove not is_out_of_reach(floor, entrance.corner, to_desk.to)
  }

  prove not is_out_of_reach(floor, entrance.corner, route.chair)
  prove every piece in after.pieces {
    if piece.kind == :entrance { piece == entrance }
  }

  prove every piece in after.pieces {
    if piece.kind == :reception { not is_out_of_reach(after.floor(), entrance.corner, piece) }
  }

  prove not is_out_of_reach(after.floor(), entrance.corner, route.chair)
}

// Once a tray has a route, each station can be reached from Wash.
pub proof fn trays_link_the_stations(mine: Survey) {
  require not mine.routes.trays.is_empty()
  claim any wash in mine.plan.pieces {
    wash.kind == :wash
      and (every station in mine.plan.pieces {
        if station.kind.is_station() { is_linked(mine.plan.floor(), station, wash) }
      })
  }

  (route, floor) = (mine.routes.trays[0], mine.sorted.floor())
  prove is_circuit(mine.sorted, route)
  (wash, pack, sterilizer, store) =
    (route.legs[0].to, route.legs[1].to, route.legs[2].to, route.legs[3].to)
  hub = wash.tray_spot().stand
  prove floor.is_walk([hub], hub, hub)
  walks_join(floor, hub, pack.tray_spot().stand, sterilizer.tray_spot().stand)
  walks_join(floor, hub, sterilizer.tray_spot().stand, store.tray_spot().stand)
  walks_go_both_ways(floor, hub, pack.tray_spot().stand)
  walks_go_both_ways(floor, hub, sterilizer.tray_spot().stand)
  walks_go_both_ways(floor, hub, store.tray_spot().stand)
  prove is_linked(floor, wash, wash)
    and is_linked(floor, pack, wash)
    and is_linked(floor, sterilizer, wash)
    and is_linked(floor, store, wash)
  prove every station in mine.sorted.pieces {
    if station.kind.is_station() { is_linked(floor, station, wash) }
  }

  prove every piece: Piece { mine.sorted.pieces.has(piece) == mine.plan.pieces.has(piece) }
  prove are_alike(floor, mine.plan.floor())
  alike_floors_have_the_same_walks(floor, mine.plan.floor())
}
