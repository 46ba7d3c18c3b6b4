// The smallest fix for a station without water, which is to move it to the nearest plumbing.
import ./advice_rules { keeps_pins, keeps_water }
import ./arrangement { Arrangement, is_allowed, keeps_what_is_fitted }
import ./counter { Place, a_station_is_on_a_place, is_place, places_of }
import ./floor { Distances, Floor }
import ./grid { Square }
import ./kept_routes { arranging_keeps_routes, keeps_routes, trays_link_the_stations }
import ./piece { Kind, Piece }
import ./plan { Plan }
import ./survey { Survey }

// A station of `plan` goes to `place`, and whatever stood there goes to the square that it left.
pub type WaterMove {
  pub readonly plan: Plan,
  pub readonly station: Piece,
  pub readonly place: Place,
  pub readonly after: Plan,
  arrangement: Arrangement,
}
  // These are on the type, so they hold of any move that the page offers.
  claim can_take(@plan, @station, @place) and is_nearest(@plan, @station, @place)
  claim changes_places(@plan, @station, @place, @after)
  claim is_allowed(@plan, @arrangement) and identical(@after, @plan.rearranged(@arrangement))
  // The station ends up on the square that's named, with water, and at no cost to what's fitted.
  claim @after.pieces.has(@place.holding(@station.kind)) and @after.plumbing.has(@place.corner)
  claim keeps_pins(@plan, @after) and keeps_water(@plan, @after)

// The stations that it moves, in the order of the sequence.
pub fn WaterMove.moved(self) -> List<Kind> { @arrangement.moves(@plan) }

pub proof fn moving_keeps_routes(mine: Survey, move: WaterMove, after: Survey) {
  require identical(mine.plan, move.plan) and identical(after.plan, move.after)
  claim keeps_routes(mine, after)

  arranging_keeps_routes(move.plan, move.arrangement, mine, after)
}

// Like the swaps, it's only advised once a tray has a route.
pub fn move_to_water(mine: Survey, station: Piece) -> WaterMove? {
  claim if result is some(move) { identical(move.plan, mine.plan) and move.station == station }
  claim (result is not none)
    == (not mine.routes.trays.is_empty()
      and mine.plan.pieces.has(station)
      and mine.plan.lacks_water(station)
      and (any place: Place { can_take(mine.plan, station, place) }))

  plan = mine.plan
  if mine.routes.trays.is_empty() or not plan.dry_stations().has(station) { return none }
  place = try nearest_water(plan, station)
  proof stations_are_on_places(mine)
  arrangement = arrangement_for(plan, station, place)
  proof keeps_what_is_fitted(plan, arrangement)
  WaterMove { plan, station, place, after: plan.rearranged(arrangement), arrangement }
}

fn nearest_water(plan: Plan, station: Piece) -> Place? {
  claim if result is some(place) {
    can_take(plan, station, place) and is_nearest(plan, station, place)
  } else {
    every place: Place { not can_take(plan, station, place) }
  }

  if plan.pins.has(station.kind) { return none }

  // Whatever gives up its place ends up on the dry square.
  staying = plan.pieces.filter(piece => plan.pins.has(piece.kind) or plan.needs_water(piece.kind))
  free = places_of(plan).filter(
    place => plan.plumbing.has(place.corner)
      and not staying.any(piece => piece.corner == place.corner)
  )
  prove every place: Place { free.has(place) == can_take(plan, station, place) }
  nearest_of(plan.floor(), station.tray_spot().stand, free)
}

fn nearest_of(floor: Floor, front: Square, places: [Place]) -> Place? {
  claim (result is none) == places.is_empty()
  claim if result is some(place) {
    places.has(place)
      and (every rival: Place {
        if places.has(rival) { is_as_near(floor, front, place, rival) }
      })
  }

  walks = floor.distances_to(front)
  places.min_by(place => (steps_from(place, walks), place.corner))
}

fn steps_from(place: Place, walks: Distances) -> Int {
  claim walks.floor.is_distance(place.front().stand, walks.goal, result)

  walks.steps_from(place.front().stand) else panic("a place can't be reached")
}

fn arrangement_for(plan: Plan, station: Piece, place: Place) -> Arrangement {
  proved require plan.pieces.has(station) and plan.lacks_water(station)
  proved require can_take(plan, station, place) and stand_on_places(plan)
  claim is_allowed(plan, result)
  claim if plan.rearranged(result) returns after { changes_places(plan, station, place, after) }

  prove every piece in plan.pieces { piece.covers(piece.corner) }
  prove every a in plan.pieces {
    every b in plan.pieces {
      if a.corner == b.corner or (a.kind == b.kind and a.kind.is_station()) { a == b }
    }
  }

  prove any other in plan.pieces { other.corner == place.corner and other.kind.is_counter() }
  Arrangement {
    wash: place_after(plan, :wash, station, place),
    pack: place_after(plan, :pack, station, place),
    sterilize: place_after(plan, :sterilize, station, place),
    store: place_after(plan, :store, station, place),
  }
}

fn place_after(plan: Plan, kind: Kind, moving: Piece, target: Place) -> Place {
  piece = plan.find(kind) else panic("a tray has a route without all four stations")
  if piece == moving { return target }
  place_under(if piece.corner == target.corner { moving } else { piece })
}

fn place_under(piece: Piece) -> Place { Place { corner: piece.corner, facing: piece.facing } }

spec fn can_take(plan: Plan, station: Piece, place: Place) -> Bool {
  is_place(plan, place)
    and plan.plumbing.has(place.corner)
    and not plan.pins.has(station.kind)
    and (every piece in plan.pieces {
      if piece.corner == place.corner {
        not plan.pins.has(piece.kind) and not plan.must_have_water(piece.kind)
      }
    })
}

spec fn is_nearest(plan: Plan, station: Piece, place: Place) -> Bool {
  every rival: Place {
    if can_take(plan, station, rival) {
      is_as_near(plan.floor(), station.tray_spot().stand, place, rival)
    }
  }
}

// The rival is a longer walk away, or else it's as long and isn't further left or higher.
spec fn is_as_near(floor: Floor, front: Square, place: Place, rival: Place) -> Bool {
  any steps: Int, rivals_steps: Int {
    floor.is_distance(place.front().stand, front, steps)
      and floor.is_distance(rival.front().stand, front, rivals_steps)
      and (steps, place.corner.x, place.corner.y) <= (rivals_steps, rival.corner.x, rival.corner.y)
  }
}

// The station and what's on the place change squares, and every other piece stays as it is.
spec fn changes_places(before: Plan, station: Piece, place: Place, after: Plan) -> Bool {
  after.pieces.size == before.pieces.size
    and (every i, piece in before.pieces {
      if piece == station {
        any other in before.pieces {
          other.corner == place.corner and after.pieces[i] == Piece { ..station, kind: other.kind }
        }
      } else {
        after.pieces[i]
          == if piece.corner == place.corner { place.holding(station.kind) } else { piece }
      }
    })
}

spec fn stand_on_places(plan: Plan) -> Bool {
  every piece in plan.pieces {
    if piece.kind.is_station() { is_place(plan, place_under(piece)) }
  }
}

proof fn stations_are_on_places(mine: Survey) {
  require not mine.routes.trays.is_empty()
  claim stand_on_places(mine.plan)

  trays_link_the_stations(mine)
  prove every station in mine.plan.pieces {
    if station.kind.is_station() { is_place(mine.plan, place_under(station)) }
  } by {
    a_station_is_on_a_place(mine.plan, station)
  }
}
