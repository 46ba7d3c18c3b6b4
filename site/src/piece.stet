// The things that stand on the floor, and the squares from which people use them.
import json { Json }
import ./floor { Floor }
import ./grid { Direction, Edge, Square, edge, square }

// A piece's width runs along its front. A floor has at most one piece of a kind that's unique.
pub table Kind | label: Str  | noun: Str         | width: Int | depth: Int | is_unique: Bool {
  chair        | "Chair"     | "chair"           | 2          | 3          | false
  wash         | "Wash"      | "washing station" | 1          | 1          | true
  pack         | "Pack"      | "packing station" | 1          | 1          | true
  sterilize    | "Sterilize" | "sterilizer"      | 1          | 1          | true
  store        | "Store"     | "storage station" | 1          | 1          | true
  worktop      | "Worktop"   | "worktop"         | 1          | 1          | false
  cabinet      | "Cabinet"   | "cabinet"         | 2          | 1          | false
  bench        | "Bench"     | "bench"           | 2          | 1          | false
  reception    | "Reception" | "reception desk"  | 2          | 1          | true
  entrance     | "Entrance"  | "entrance"        | 1          | 1          | true
}

pub Kind is Json

// The counter's stations, in the order that instruments have to visit them.
pub const stations: List<Kind> = [:wash, :pack, :sterilize, :store]

pub fn Kind.is_station(self) -> Bool { self is :wash | :pack | :sterilize | :store }

// A tray comes to these clean and leaves used, or the other way round.
pub fn Kind.is_handover(self) -> Bool { self is :chair | :sterilize }

pub fn Kind.is_counter(self) -> Bool { @is_station() or self == :worktop }

// `corner` is the top left square that it covers. A chair faces the way that a patient's feet
// point.
pub data Piece { kind: Kind, corner: Square, facing: Direction = :south }
pub Piece is Json

fn Piece.is_sideways(self) -> Bool { @facing is :east | :west }

pub fn Piece.columns(self) -> Int {
  if @is_sideways() { @kind.depth } else { @kind.width }
}

pub fn Piece.rows(self) -> Int {
  if @is_sideways() { @kind.width } else { @kind.depth }
}

pub fn Piece.covers(self, square: Square) -> Bool {
  0 <= square.x - @corner.x < @columns() and 0 <= square.y - @corner.y < @rows()
}

pub fn Piece.overlaps(self, other: Piece) -> Bool {
  claim result == (any square: Square { @covers(square) and other.covers(square) })

  first = square(max(@corner.x, other.corner.x), max(@corner.y, other.corner.y))
  @covers(first) and other.covers(first)
}

pub fn Piece.is_cut_by(self, partition: Edge) -> Bool {
  @covers(partition.first) and @covers(partition.second)
}

// The entrance is only a mat.
pub fn Piece.blocks(self, square: Square) -> Bool { @kind != :entrance and @covers(square) }

pub fn Piece.turned(self) -> Piece { Piece { ..self, facing: @facing.clockwise() } }

pub fn Piece.moved(self, right: Int, down: Int) -> Piece {
  Piece { ..self, corner: square(@corner.x + right, @corner.y + down) }
}

// A square where someone stands to use a piece, and the square of the piece that they reach into.
pub data Spot { stand: Square, reach: Square }

pub fn Spot.is_free(self, floor: Floor) -> Bool {
  floor.open.has(@stand) and not floor.partitions.has(edge(@stand, @reach))
}

// Trays are handed over behind a chair's headrest, and in front of a station.
pub fn Piece.tray_spot(self) -> Spot {
  if @kind == :chair { @spot((0, -1), (0, 0)) } else { @spot((0, 1), (0, 0)) }
}

// A patient can get into a chair from its foot or from beside it.
pub fn Piece.visitor_spots(self) -> List<Spot> {
  match @kind {
    :chair => [
      @spot((0, 3), (0, 2)), @spot((1, 3), (1, 2)), @spot((-1, 2), (0, 2)), @spot((2, 2), (1, 2)),
      @spot((-1, 1), (0, 1)),
    ]
    :reception => [@spot((0, 1), (0, 0)), @spot((1, 1), (1, 0))]
    else => []
  }
}

fn Piece.spot(self, stand: (Int, Int), reach: (Int, Int)) -> Spot {
  Spot { stand: @square_at(stand.0, stand.1), reach: @square_at(reach.0, reach.1) }
}

// Finds a square from where it would be, counting from the corner, if the piece faced south.
fn Piece.square_at(self, across: Int, forward: Int) -> Square {
  (back_across, backward) = (@kind.width - 1 - across, @kind.depth - 1 - forward)
  (right, down) = match @facing {
    :south => (across, forward)
    :west => (backward, across)
    :north => (back_across, backward)
    :east => (forward, back_across)
  }

  square(@corner.x + right, @corner.y + down)
}

test "a chair's tray spot stays behind its headrest as it turns" {
  chair = Piece { kind: :chair, corner: square(5, 5) }
  expect chair.tray_spot() == Spot { stand: square(5, 4), reach: square(5, 5) }
  expect chair.turned().tray_spot() == Spot { stand: square(8, 5), reach: square(7, 5) }
  expect chair.turned().turned().tray_spot() == Spot { stand: square(6, 8), reach: square(6, 7) }
  expect Piece { ..chair, facing: :east }.tray_spot()
    == Spot { stand: square(4, 6), reach: square(5, 6) }
}

test "people stand right beside what they use, and not on it" (kind: Kind, facing: Direction) {
  piece = Piece { kind, corner: square(5, 5), facing }
  for spot in piece.visitor_spots() + [piece.tray_spot()] {
    expect piece.covers(spot.reach) and not piece.blocks(spot.stand)
    expect spot.stand.is_beside(spot.reach)
  }
}
