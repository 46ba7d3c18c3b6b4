// The counter, and the places on it where a station could stand.
import ./floor { Distances, Floor }
import ./grid { Direction, Square }
import ./piece { Kind, Piece, Spot }
import ./plan { Plan }

// A square of the counter, and the way that a station would face there.
pub data Place { corner: Square, facing: Direction }

pub fn Place.holding(self, kind: Kind) -> Piece { Piece { kind, corner: @corner, facing: @facing } }

fn Place.front(self) -> Spot { Spot { stand: @corner.toward(@facing), reach: @corner } }

pub fn places_of(plan: Plan) -> List<Place> {
  claim every place: Place { result.has(place) == is_place(plan, place) }
  claim result.all_distinct(place => place.corner)

  wash = plan.find(:wash) else return []
  to_wash = plan.floor().distances_to(wash.tray_spot().stand)
  counter_of(plan).filter_map(piece => place_of(piece, to_wash))
}

// The stations, and each worktop that's joined to one.
fn counter_of(plan: Plan) -> List<Piece> {
  claim result == plan.pieces.filter(piece => is_joined(plan, piece))

  top = top_of(plan)
  stations = plan.pieces.filter(piece => piece.kind.is_station()).map(piece => piece.corner)
  plan.pieces.filter(
    piece => piece.kind.is_counter() and top.nearest(piece.corner, stations) is not none
  )
}

// Two pieces are joined if a tray could be slid from one to the other, so this treats the tops of
// the stations and worktops as a floor of their own.
fn top_of(plan: Plan) -> Floor {
  claim identical(result.partitions, plan.partitions)
  claim every square: Square {
    result.open.has(square) == (any piece in plan.pieces {
      piece.corner == square and piece.kind is :wash | :pack | :sterilize | :store | :worktop
    })
  }

  tops = plan.pieces.filter(piece => piece.kind.is_counter()).map(piece => piece.corner)
  Floor { open: Set.of(tops), partitions: plan.partitions }
}

fn place_of(piece: Piece, to_wash: Distances) -> Place? {
  ways: List<Direction> = [piece.facing, :north, :east, :south, :west]
  ways
    .map(facing => Place { corner: piece.corner, facing })
    .first_where(
      place => place.front().is_free(to_wash.floor)
        and to_wash.steps_from(place.front().stand) is not none
    )
}

// A station faces as the piece in its place did, or else the first way round that can be reached.
pub spec fn is_place(plan: Plan, place: Place) -> Bool {
  is_reached(plan, place)
    and (any piece in plan.pieces {
      piece.corner == place.corner
        and is_joined(plan, piece)
        and (place.facing == piece.facing
          or (every facing: Direction {
            if facing == piece.facing or Int(facing) < Int(place.facing) {
              not is_reached(plan, Place { ..place, facing })
            }
          }))
    })
}

spec fn is_joined(plan: Plan, piece: Piece) -> Bool {
  piece.kind.is_counter()
    and (any station in plan.pieces {
      station.kind.is_station() and not top_of(plan).is_cut_off(piece.corner, station.corner)
    })
}

// Someone can stand in front of the place, and walk between there and the front of Wash.
spec fn is_reached(plan: Plan, place: Place) -> Bool {
  place.front().is_free(plan.floor())
    and (any wash in plan.pieces {
      wash.kind == :wash
        and not plan.floor().is_cut_off(place.front().stand, wash.tray_spot().stand)
    })
}
