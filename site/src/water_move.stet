// The smallest fix for a station without water, which is to move it to the nearest plumbing.
import ./arrangement { Arrangement }
import ./counter { Place, places_of }
import ./piece { Kind, Piece }
import ./plan { Plan }
import ./survey { Survey }

// A station of `plan` goes to `place`, and whatever stood there goes to the square that it left.
pub type WaterMove {
  pub readonly plan: Plan,
  pub readonly station: Piece,
  pub readonly place: Place,
  pub readonly after: Plan,
  // The stations that it moves, in the order of the sequence.
  pub readonly moved: List<Kind>,
}

// Like the swaps, it's only advised once a tray has a route.
pub fn move_to_water(mine: Survey, station: Piece) -> WaterMove? {
  plan = mine.plan
  if mine.routes.trays.is_empty() or not plan.dry_stations().has(station) { return none }
  place = try nearest_water(plan, station)
  arrangement = Arrangement {
    wash: place_after(plan, :wash, station, place),
    pack: place_after(plan, :pack, station, place),
    sterilize: place_after(plan, :sterilize, station, place),
    store: place_after(plan, :store, station, place),
  }

  WaterMove {
    plan,
    station,
    place,
    after: plan.rearranged(arrangement),
    moved: arrangement.moves(plan),
  }
}

fn nearest_water(plan: Plan, station: Piece) -> Place? {
  if plan.pins.has(station.kind) { return none }

  // Whatever gives up its place ends up on the dry square.
  staying = plan.pieces.filter(piece => plan.pins.has(piece.kind) or plan.needs_water(piece.kind))
  free = places_of(plan).filter(
    place => plan.plumbing.has(place.corner)
      and not staying.any(piece => piece.corner == place.corner)
  )
  walks = plan.floor().distances_to(station.tray_spot().stand)
  free.min_by(place => {
    steps = walks.steps_from(place.front().stand) else panic("a place can't be reached")
    (steps, place.corner)
  })
}

fn place_after(plan: Plan, kind: Kind, moving: Piece, target: Place) -> Place {
  piece = plan.find(kind) else panic("a tray has a route without all four stations")
  if piece == moving { return target }
  place_under(if piece.corner == target.corner { moving } else { piece })
}

fn place_under(piece: Piece) -> Place { Place { corner: piece.corner, facing: piece.facing } }
