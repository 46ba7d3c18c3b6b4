// The counter, and the places on it where a station could stand.
import ./floor { Distances, Floor }
import ./grid { Direction, Square }
import ./piece { Kind, Piece, Spot }
import ./plan { Plan }

// A square of the counter, and the way that a station would face there.
pub data Place { corner: Square, facing: Direction }

pub fn Place.holding(self, kind: Kind) -> Piece { Piece { kind, corner: @corner, facing: @facing } }

pub fn Place.front(self) -> Spot { Spot { stand: @corner.toward(@facing), reach: @corner } }

pub fn places_of(plan: Plan) -> List<Place> {
  claim every place: Place { result.has(place) == is_place(plan, place) }
  claim result.all_distinct(place => place.corner)

  wash = plan.find(:wash) else return []
  to_wash = plan.floor().distances_to(wash.tray_spot().stand)
  prove every piece in plan.pieces { piece.covers(piece.corner) }
  prove plan.pieces.all_distinct(piece => piece.corner)
  counter = counter_of(plan)
  var places = List<Place>()
  for at, piece in counter {
    invariant every place: Place {
      places.has(place) == (any done in counter[..at] { is_place_of(plan, done, place) })
    }

    invariant places.all_distinct(place => place.corner)

    places.push(place_of(plan, piece, to_wash) else continue)
  }

  places
}

// The stations, and each worktop that's joined to one.
fn counter_of(plan: Plan) -> List<Piece> {
  claim every piece: Piece {
    result.has(piece) == (plan.pieces.has(piece) and is_joined(plan, piece))
  }

  claim result.all_distinct(piece => piece.corner)

  prove every piece in plan.pieces { piece.covers(piece.corner) }
  prove plan.pieces.all_distinct(piece => piece.corner)
  to_stations = slides_to_stations(plan)
  plan.pieces.filter(piece => joins_a_station(plan, piece, to_stations))
}

fn slides_to_stations(plan: Plan) -> List<Distances> {
  claim lead_to_stations(plan, result)

  top = top_of(plan)
  stations = plan.pieces.filter(piece => piece.kind.is_station())
  stations.map(station => top.distances_to(station.corner))
}

fn joins_a_station(plan: Plan, piece: Piece, to_stations: [Distances]) -> Bool {
  proved require lead_to_stations(plan, to_stations)
  claim result == is_joined(plan, piece)

  piece.kind.is_counter() and to_stations.any(slide => slide.steps_from(piece.corner) is not none)
}

spec fn lead_to_stations(plan: Plan, slides: [Distances]) -> Bool {
  (every slide in slides {
    identical(slide.floor, top_of(plan))
      and (any station in plan.pieces {
        station.kind.is_station() and station.corner == slide.goal
      })
  })
    and (every station in plan.pieces {
      if station.kind.is_station() {
        any slide in slides { slide.goal == station.corner }
      }
    })
}

// Two pieces are joined if a tray could be slid from one to the other, so this treats the tops of
// the stations and worktops as a floor of their own.
fn top_of(plan: Plan) -> Floor {
  claim identical(result.partitions, plan.partitions)
  claim every square: Square {
    result.open.has(square) == (any piece in plan.pieces {
      piece.corner == square and piece.kind is :wash | :pack | :sterilize | :store | :worktop
    })
  }

  tops = plan.pieces.filter(piece => piece.kind.is_counter()).map(piece => piece.corner)
  Floor { open: Set.of(tops), partitions: plan.partitions }
}

fn place_of(plan: Plan, piece: Piece, to_wash: Distances) -> Place? {
  proved require leads_to_wash(plan, to_wash)
  claim every place: Place { (result == place) == is_place_of(plan, piece, place) }

  ways: List<Direction> = [piece.facing, :north, :east, :south, :west]
  for facing in ways {
    place = Place { corner: piece.corner, facing }
    if can_reach(plan, place, to_wash) { return place }
  }

  none
}

fn can_reach(plan: Plan, place: Place, to_wash: Distances) -> Bool {
  proved require leads_to_wash(plan, to_wash)
  claim result == is_reached(plan, place)

  place.front().is_free(to_wash.floor) and to_wash.steps_from(place.front().stand) is not none
}

spec fn leads_to_wash(plan: Plan, distances: Distances) -> Bool {
  identical(distances.floor, plan.floor())
    and (any wash in plan.pieces {
      wash.kind == :wash and wash.tray_spot().stand == distances.goal
    })
}

pub spec fn is_place(plan: Plan, place: Place) -> Bool {
  any piece in plan.pieces { is_joined(plan, piece) and is_place_of(plan, piece, place) }
}

// A station faces as the piece in its place did, or else the first way round that can be reached.
spec fn is_place_of(plan: Plan, piece: Piece, place: Place) -> Bool {
  place.corner == piece.corner
    and is_reached(plan, place)
    and (place.facing == piece.facing
      or (every facing: Direction {
        if facing == piece.facing or Int(facing) < Int(place.facing) {
          not is_reached(plan, Place { ..place, facing })
        }
      }))
}

spec fn is_joined(plan: Plan, piece: Piece) -> Bool {
  piece.kind.is_counter()
    and (any station in plan.pieces {
      station.kind.is_station() and not top_of(plan).is_cut_off(piece.corner, station.corner)
    })
}

// Someone can stand in front of the place, and walk between there and the front of Wash.
spec fn is_reached(plan: Plan, place: Place) -> Bool {
  place.front().is_free(plan.floor())
    and (any wash in plan.pieces {
      wash.kind == :wash
        and not plan.floor().is_cut_off(place.front().stand, wash.tray_spot().stand)
    })
}

pub proof fn a_station_is_on_a_place(plan: Plan, station: Piece) {
  require plan.pieces.has(station) and station.kind.is_station()
  require station.tray_spot().is_free(plan.floor())
  require any wash in plan.pieces {
    wash.kind == :wash
      and not plan.floor().is_cut_off(station.tray_spot().stand, wash.tray_spot().stand)
  }

  claim is_place(plan, Place { corner: station.corner, facing: station.facing })

  place = Place { corner: station.corner, facing: station.facing }
  prove place.front() == station.tray_spot()
  prove top_of(plan).is_walk([station.corner], station.corner, station.corner)
  prove is_joined(plan, station) and is_place_of(plan, station, place)
}
