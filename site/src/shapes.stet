// Turns squares into the coordinates and paths of a drawing, whose unit is a centimeter.
import ./grid { Direction, Edge, Square }
import ./piece { Piece }
import ./traffic { Flow }

pub const side = 60

pub fn middle(coordinate: Int) -> Int { coordinate * side + side / 2 }

pub table degrees_from_south(facing: Direction) -> Int {
  :south => 0
  :west  => 90
  :north => 180
  :east  => 270
}

pub fn center_of(piece: Piece) -> (Int, Int) {
  (
    piece.corner.x * side + piece.columns() * side / 2,
    piece.corner.y * side + piece.rows() * side / 2,
  )
}

// The line between an edge's two squares.
pub fn partition_path(line: Edge) -> Text {
  "M{line.second.x * side} {line.second.y * side}{if line.first.y == line.second.y { "v" } else { "h" }}{side}"
}

// Joins the middles of each edge's two squares.
pub fn steps_path(steps: [Edge]) -> Text {
  steps
    .map(
      step => "M{middle(step.first.x)} {middle(step.first.y)}L{middle(step.second.x)} {middle(step.second.y)}"
    )
    .join("")
}

// Each flow keeps to its own part of a square, so that all three show where they share a corridor.
table offset_of(flow: Flow) -> Int {
  :used     => -13
  :clean    => 0
  :visitors => 13
}

pub fn lane_point(flow: Flow, square: Square) -> (Int, Int) {
  (middle(square.x) + offset_of(flow), middle(square.y) + offset_of(flow))
}

const bend = 14

// A line through the squares, with rounded corners.
pub fn lane_path(flow: Flow, squares: [Square]) -> Text {
  var path = ""
  for index, here in squares {
    (x, y) = lane_point(flow, here)
    if index == 0 or index == squares.size - 1 {
      path.add("{if index == 0 { "M" } else { "L" }}{x} {y}")
      continue
    }

    (before, after) = (squares[index - 1], squares[index + 1])
    if before.x == after.x or before.y == after.y { continue }
    path.add("L{x + (before.x - here.x) * bend} {y + (before.y - here.y) * bend}")
    path.add("Q{x} {y} {x + (after.x - here.x) * bend} {y + (after.y - here.y) * bend}")
  }

  path
}

// Arrowheads along a walk. They go by the grid and not by the walk, so that those of routes which
// run together fall on top of each other.
pub fn arrows_path(flow: Flow, squares: [Square]) -> Text {
  var path = ""
  for index in 1..squares.size {
    (from, to) = (squares[index - 1], squares[index])
    if (to.x + to.y) % 3 != 0 and index != squares.size - 1 { continue }
    (dx, dy) = (to.x - from.x, to.y - from.y)
    (x, y) = lane_point(flow, to)
    path.add(
      "M{x - dx * 17} {y - dy * 17}l{-dx * 12 + dy * 6} {-dy * 12 + dx * 6}l{-dy * 12} {-dx * 12}z"
    )
  }

  path
}

test "a lane is drawn straight between its corners" {
  squares = [grid.square(0, 0), grid.square(1, 0), grid.square(2, 0), grid.square(2, 1)]
  expect lane_path(:clean, squares) == "M30 30L136 30Q150 30 150 44L150 90"
  expect lane_path(:used, squares[..2]) == "M17 17L77 17"
  expect arrows_path(:clean, squares[..2]) == "M73 30l-12 6l0 -12z"
}

expect partition_path(grid.edge(grid.square(1, 2), grid.square(2, 2))) == "M120 120v60"
expect partition_path(grid.edge(grid.square(1, 2), grid.square(1, 1))) == "M60 120h60"
