// What a press or a drag on the plan does to it.
import ./arrange
import ./grid { Direction, Edge, Square, edge, square }
import ./piece { Kind, Piece }
import ./plan { Plan, Room }

// A place on the floor, measured in squares from its top left corner.
pub data Point { x: F64, y: F64 }

pub fn Point.square_in(self, room: Room) -> Square {
  square(
    @x.floor().to_int_clamped(0, room.columns - 1),
    @y.floor().to_int_clamped(0, room.rows - 1),
  )
}

// Moves half a square, which reaches both the middles of squares and the lines between them.
pub fn Point.stepped(self, direction: Direction, room: Room) -> Point {
  Point {
    x: (F64(nearest(@x * 2.0) + direction.dx) / 2.0).clamp(0.5, F64(room.columns) - 0.5),
    y: (F64(nearest(@y * 2.0) + direction.dy) / 2.0).clamp(0.5, F64(room.rows) - 0.5),
  }
}

// What the pointer is doing.
pub type Task = move(Piece) | add(Kind, Direction) | partition | plumbing

pub data Gesture { task: Task, from: Point, to: Point }

// Changes the plan, and returns the piece that was moved or added, if any.
pub fn Gesture.apply(self, edit plan: Plan) -> Piece? {
  match @task {
    :move(piece) => {
      index = try plan.pieces.find(piece)
      arrange.move_piece(edit plan, index, try @carried_piece(plan.room))
    }
    :add(_, _) => arrange.add_piece(edit plan, try @carried_piece(plan.room))
    :partition => {
      toggle_partitions(edit plan, @edges(plan.room))
      none
    }
    :plumbing => {
      toggle_plumbing(edit plan, @squares(plan.room))
      none
    }
  }
}

// The piece that's under the pointer, whether or not it fits there.
pub fn Gesture.carried_piece(self, room: Room) -> Piece? {
  piece = match @task {
    :move(held) => held.moved(nearest(@to.x - @from.x), nearest(@to.y - @from.y))
    :add(kind, facing) => {
      unplaced = Piece { kind, corner: square(0, 0), facing }
      unplaced.moved(
        nearest(@to.x - F64(unplaced.columns()) / 2.0),
        nearest(@to.y - F64(unplaced.rows()) / 2.0),
      )
    }
    :partition | :plumbing => return none
  }

  inside = arrange.keep_inside(room, piece)
  if @task == :move(inside) { inside } else { arrange.face_inward(room, inside) }
}

// A drag runs straight along a grid line, from corner to corner. A click takes the nearest edge.
pub fn Gesture.edges(self, room: Room) -> List<Edge> {
  (across, down) = ((@to.x - @from.x).abs(), (@to.y - @from.y).abs())
  (x, y) = (nearest(@from.x), nearest(@from.y))
  run: List<Edge> = if max(across, down) < 0.6 {
    [@from.nearest_edge(room)]
  } else if across >= down {
    between(x, nearest(@to.x)).map(column => edge(square(column, y - 1), square(column, y)))
  } else {
    between(y, nearest(@to.y)).map(row => edge(square(x - 1, row), square(x, row)))
  }

  run.filter(line => room.has_edge(line))
}

pub fn Gesture.squares(self, room: Room) -> List<Square> {
  (a, b) = (@from.square_in(room), @to.square_in(room))
  var squares = List<Square>()
  for y in min(a.y, b.y)..=max(a.y, b.y) {
    for x in min(a.x, b.x)..=max(a.x, b.x) { squares.push(square(x, y)) }
  }

  squares
}

fn Point.nearest_edge(self, room: Room) -> Edge {
  inside = @square_in(room)
  (x, y) = (nearest(@x), nearest(@y))
  if (@x - F64(x)).abs() < (@y - F64(y)).abs() {
    edge(square(x - 1, inside.y), square(x, inside.y))
  } else {
    edge(square(inside.x, y - 1), square(inside.x, y))
  }
}

// Drawing over what's already there takes it away, so there's no need for an eraser.
fn toggle_partitions(edit plan: Plan, edges: [Edge]) {
  are_all_there = edges.all(line => plan.partitions.has(line) or not plan.can_partition(line))
  for line in edges {
    if are_all_there { plan.remove_partition(line) } else { plan.add_partition(line) }
  }
}

fn toggle_plumbing(edit plan: Plan, squares: [Square]) {
  are_all_there = squares.all(square => plan.plumbing.has(square))
  for square in squares {
    if are_all_there { plan.remove_plumbing(square) } else { plan.add_plumbing(square) }
  }
}

// The pointer can be far outside the plan, but beyond any wall one distance is as good as another.
fn nearest(squares: F64) -> Int { squares.round().to_int_clamped(-100, 100) }

fn between(a: Int, b: Int) -> List<Int> { List.filled_by((a - b).abs(), i => min(a, b) + i) }
