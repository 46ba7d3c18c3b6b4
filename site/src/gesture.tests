import random
import ./piece { stations }
import ./sketch { random_plan, sketch }

fn drag(task: Task, from: (F64, F64), to: (F64, F64)) -> Gesture {
  Gesture { task, from: Point { x: from.0, y: from.1 }, to: Point { x: to.0, y: to.1 } }
}

fn blank() -> Plan { Plan(Room { columns: 8, rows: 5 }) }

test "a chair moves by as much as the pointer did, and stops at the walls" {
  var plan = sketch(["C.......", "........", "........", "........"])
  moved = drag(:move(plan.pieces[0]), (1.9, 2.5), (4.2, 2.1)).apply(edit plan)
  expect moved?.corner == square(2, 0)
  flung = drag(:move(plan.pieces[0]), (2.5, 0.5), (9000.0, 9000.0)).apply(edit plan)
  expect flung?.corner == square(6, 1)
}

test "a new piece is centered on the pointer" {
  var plan = blank()
  expect drag(:add(:chair, :east), (0.0, 0.0), (4.5, 2.0)).apply(edit plan)?.corner == square(3, 1)
}

test "a wobbly drag draws a straight partition, and drawing over part of it makes a doorway" {
  var plan = blank()
  _ = drag(:partition, (4.1, 1.9), (0.9, 2.7)).apply(edit plan)
  expect plan.partitions == Set.of([1, 2, 3].map(x => edge(square(x, 1), square(x, 2))))
  _ = drag(:partition, (2.5, 2.1), (2.5, 2.1)).apply(edit plan)
  expect plan.partitions == Set.of([1, 3].map(x => edge(square(x, 1), square(x, 2))))
}

test "a drag that covers a partition and more extends it" {
  var plan = blank()
  _ = drag(:partition, (3.0, 0.0), (3.0, 1.0)).apply(edit plan)
  _ = drag(:partition, (3.0, 0.0), (3.0, 40.0)).apply(edit plan)
  expect plan.partitions == Set.of([0, 1, 2, 3, 4].map(y => edge(square(2, y), square(3, y))))
}

test "plumbing is marked and cleared in blocks" {
  var plan = blank()
  _ = drag(:plumbing, (2.9, 1.5), (1.1, -3.0)).apply(edit plan)
  _ = drag(:plumbing, (1.5, 1.5), (2.5, 1.5)).apply(edit plan)
  expect plan.plumbing == Set.of([square(1, 0), square(2, 0)])
}

test "a gesture that's refused changes nothing, wherever the pointer is" (
  seed: u32,
  task: Task,
  from: Point,
  to: Point,
) {
  before = random_plan(seed)
  var plan = copy before
  _ = Gesture { task, from, to }.apply(edit plan) catch _ { expect plan == before }
}

// A point in the room, to the nearest quarter of a square.
fn point_in(room: Room, quarters: (u8, u8)) -> Point {
  Point {
    x: F64(Int(quarters.0) % (4 * room.columns)) / 4.0,
    y: F64(Int(quarters.1) % (4 * room.rows)) / 4.0,
  }
}

test "whatever a drag draws, the same drag takes away" (seed: u32, from: (u8, u8), to: (u8, u8)) {
  before = random_plan(seed)
  for task in [Task.partition, Task.plumbing] {
    stroke = Gesture { task, from: point_in(before.room, from), to: point_in(before.room, to) }
    var plan = copy before
    for _ in 0..2 { _ = stroke.apply(edit plan) }
    expect plan.partitions.keys().all(line => before.partitions.has(line))
    expect plan.plumbing.keys().all(place => before.plumbing.has(place))
  }
}

fn drag_onto(moved: Piece, other: Piece) -> Gesture {
  (from, to) = (moved.corner, other.corner)
  drag(:move(moved), (F64(from.x) + 0.5, F64(from.y) + 0.5), (F64(to.x) + 0.5, F64(to.y) + 0.5))
}

// A station and then some worktops, facing any way. The room is small, so most stand by a wall.
fn scattered_counter(seed: u32) -> Plan {
  var dice = random.new(seed), plan = Plan(Room { columns: 6, rows: 3 })
  for kind in [stations[dice.below(4)]] + List.filled(7, Kind.worktop) {
    (corner, facing) = (square(dice.below(6), dice.below(3)), Direction.all[dice.below(4)])
    plan.put(Piece { kind, corner, facing }) catch _ { continue }
    if dice.below(4) == 0 { plan.add_partition(edge(corner, corner.toward(facing))) }
  }

  plan
}

test "a station and a worktop change places alike, whichever is dragged or nudged" (seed: u32) {
  before = scattered_counter(seed)
  station = before.pieces[0]
  for index in 1..before.pieces.size {
    worktop = before.pieces[index]
    var after = copy before
    _ = drag_onto(station, worktop).apply(edit after)
    placed = after.pieces[0]
    expect placed.corner == worktop.corner
    expect after.pieces[index] == Piece { ..station, kind: :worktop }

    free = Direction.all.filter(
      way => Piece { ..placed, facing: way }.tray_spot().is_free(after.floor())
    )
    if free.is_empty() or free.has(worktop.facing) {
      expect placed.facing == worktop.facing
    } else {
      expect free.has(placed.facing)
    }

    // Each move returns the piece that was moved, which stays selected.
    for (moved, other) in [(0, index), (index, 0)] {
      (from, to) = (before.pieces[moved], before.pieces[other])
      var dragged = copy before
      expect drag_onto(from, to).apply(edit dragged) == after.pieces[moved]
      expect dragged == after

      way = Direction.all.first_where(it => from.corner.toward(it) == to.corner) else continue
      var nudged = copy before
      expect arrange.nudge_piece(edit nudged, moved, way) == after.pieces[moved]
      expect nudged == after
    }
  }
}
