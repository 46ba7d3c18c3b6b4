// The floor is a grid of squares. One square is as wide as a person walking, and as deep as a
// counter.
import json { Json }

const decimeters_per_square = 6

// This is far wider than any floor, so a piece can hang over the edge while it's dragged.
pub type Coordinate = Int where -1000 <= it <= 1000

// x counts from the left, and y from the top. Squares are ordered from left to right, and then from
// top to bottom.
pub data Square { x: Coordinate, y: Coordinate }
pub Square is Json
pub Square is Ordered

// The line between two squares that are side by side. A partition stands on one, and a step
// crosses one.
pub data Edge { first: Square, second: Square }
pub Edge is Json
pub Edge is Ordered

pub table Direction | dx: Int | dy: Int {
  north             | 0       | -1
  east              | 1       | 0
  south             | 0       | 1
  west              | -1      | 0
}

pub table Direction.clockwise(self) -> Direction {
  :north => :east
  :east  => :south
  :south => :west
  :west  => :north
}

pub fn square(x: Coordinate, y: Coordinate) -> Square { Square { x, y } }

pub fn Square.toward(self, direction: Direction) -> Square {
  Square { x: @x + direction.dx, y: @y + direction.dy }
}

pub fn Square.neighbors(self) -> List<Square> {
  [square(@x, @y - 1), square(@x + 1, @y), square(@x, @y + 1), square(@x - 1, @y)]
}

pub fn Square.is_beside(self, other: Square) -> Bool {
  (@x - other.x).abs() + (@y - other.y).abs() == 1
}

// The edge is the same whichever way it's crossed.
pub fn edge(a: Square, b: Square) -> Edge {
  claim result == Edge { first: a, second: b } or result == Edge { first: b, second: a }
  claim if a.is_beside(b) { result.first < result.second }

  if a.x < b.x or a.y < b.y { Edge { first: a, second: b } } else { Edge { first: b, second: a } }
}

pub fn Edge.has(self, square: Square) -> Bool { @first == square or @second == square }

// The length of so many squares or steps, as in "4.2 m".
pub fn meters(squares: Int) -> Text {
  require squares >= 0

  decimeters = squares * decimeters_per_square
  "{decimeters / 10}.{decimeters % 10} m"
}

expect meters(0) == "0.0 m" and meters(1) == "0.6 m" and meters(17) == "10.2 m"
expect every squares in 0..2000 { meters(squares) == "{(F64(squares) * 0.6).to_fixed(1)} m" }
expect edge(square(2, 3), square(2, 2)) == edge(square(2, 2), square(2, 3))
