// Moving, turning and adding pieces in the way that a person would expect. Each function returns
// the piece as it now stands.
import ./grid { Direction }
import ./piece { Piece }
import ./plan { Plan, Refusal, Room, most_columns }

// A part of the counter that's dropped on another changes places with it.
pub fn move_piece(edit plan: Plan, index: Size, moved: Piece) -> Piece {
  if moved.kind.is_counter()
      and plan.index_at(moved.corner) is some(other)
      and plan.pieces[other].kind.is_counter() {
    change_places(edit plan, index, other)
  } else {
    plan.put(moved, replacing: index)
  }

  plan.pieces[index]
}

// Each faces as the other did, except that a station picks its side in a worktop's place. It makes
// no difference which of the two was moved, or how.
fn change_places(edit plan: Plan, first: Size, second: Size) {
  (a, b) = (copy plan.pieces[first], copy plan.pieces[second])
  plan.exchange(first, second)
  for (index, arrived, displaced) in [(first, a, b), (second, b, a)] {
    if arrived.kind.is_station() and displaced.kind == :worktop {
      plan.put(in_place_of_worktop(plan, arrived, displaced), replacing: index) catch _ {
        panic("a station didn't fit its own square")
      }
    }
  }
}

// A new station that's put down on a worktop takes its place.
pub fn add_piece(edit plan: Plan, piece: Piece) -> Piece {
  if piece.kind.is_station()
      and plan.index_at(piece.corner) is some(index)
      and plan.pieces[index].kind == :worktop {
    plan.put(in_place_of_worktop(plan, piece, plan.pieces[index]), replacing: index)
    return plan.pieces[index]
  }

  plan.put(piece)
  piece
}

// The station as it stands on the worktop's square. A worktop may have been laid facing a wall, so
// the station faces the first of these sides that's free:
//   1. The way that the worktop faced.
//   2. The way that the station faced, or the opposite way if that's the outer wall.
//   3. North, east, south and west.
// If no side is free, it faces as the worktop did.
fn in_place_of_worktop(plan: Plan, station: Piece, worktop: Piece) -> Piece {
  (arrived, floor) = (Piece { ..station, corner: worktop.corner }, plan.floor())
  sides: List<Direction> = [
    worktop.facing,
    face_inward(plan.room, arrived).facing,
    :north,
    :east,
    :south,
    :west,
  ]
  free = sides.first_where(facing => Piece { ..arrived, facing }.tray_spot().is_free(floor))
  Piece { ..arrived, facing: free else worktop.facing }
}

// Goes to the next place in that direction where the piece fits, so that the keys can get it past
// whatever is in the way.
pub fn nudge_piece(edit plan: Plan, index: Size, direction: Direction) -> Piece {
  piece = copy plan.pieces[index]
  for distance in 1..most_columns {
    moved = piece.moved(direction.dx * distance, direction.dy * distance)
    return move_piece(edit plan, index, moved) catch _ { continue }
  }

  fail Refusal.off_the_floor
}

// Makes a quarter turn, shuffling over by a square if it has to. Where there's no room for that it
// makes a half turn, which always fits.
pub fn turn_piece(edit plan: Plan, index: Size) -> Piece {
  turned = plan.pieces[index].turned()
  for (right, down) in [(0, 0), (-1, 0), (0, -1), (1, 0), (0, 1)] {
    plan.put(turned.moved(right, down), replacing: index) catch _ { continue }
    return plan.pieces[index]
  }

  plan.put(turned.turned(), replacing: index) catch _ { panic("a half turn didn't fit") }
  plan.pieces[index]
}

// The nearest place to the piece's own that's inside the walls.
pub fn keep_inside(room: Room, piece: Piece) -> Piece {
  x = piece.corner.x.clamp(0, room.columns - piece.columns())
  y = piece.corner.y.clamp(0, room.rows - piece.rows())
  Piece { ..piece, corner: grid.square(x, y) }
}

// Turns a station that would face the outer wall, where nobody could use it.
pub fn face_inward(room: Room, piece: Piece) -> Piece {
  is_facing_out = piece.kind.is_station() and not room.has(piece.tray_spot().stand)
  if is_facing_out { piece.turned().turned() } else { piece }
}
