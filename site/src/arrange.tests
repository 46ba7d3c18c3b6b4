import ./grid { edge, square }
import ./sketch { random_plan, sketch }

test "a station that's moved onto another part of the counter changes places with it" {
  var plan = sketch(["W#....", "......", "p....."])
  moved = move_piece(edit plan, 0, plan.pieces[0].moved(0, 2))
  expect moved == Piece { kind: :wash, corner: square(0, 2), facing: :north }
  expect plan.find(:pack) == Piece { kind: :pack, corner: square(0, 0), facing: :south }
}

test "a new station takes a worktop's place, but not another station's" {
  var plan = sketch(["W#....", "......", "......"])
  expect add_piece(edit plan, Piece { kind: :pack, corner: square(0, 0) }) fails Refusal.in_the_way(
    :wash
  )
  _ = add_piece(edit plan, Piece { kind: :pack, corner: square(1, 0), facing: :east })
  expect plan == sketch(["WP....", "......", "......"])
}

test "a nudge jumps over what's in the way, and stops at the wall" {
  var plan = sketch(["C.#...", "......", "......"])
  expect nudge_piece(edit plan, 0, :east).corner == square(3, 0)
  expect nudge_piece(edit plan, 0, :north) fails Refusal.off_the_floor
}

test "a chair by the wall shuffles over to turn, and a boxed-in one makes a half turn" {
  var plan = sketch(["....C.", "......", "......"])
  expect turn_piece(edit plan, 0) == Piece { kind: :chair, corner: square(3, 0), facing: :west }
  plan = sketch(["...#C.", "...#..", "...#.."])
  expect turn_piece(edit plan, 1) == Piece { kind: :chair, corner: square(4, 0), facing: :north }
}

test "any piece can be turned" (seed: u32) {
  var plan = random_plan(seed)
  for index in 0..plan.pieces.size {
    before = copy plan.pieces[index]
    expect turn_piece(edit plan, index).facing != before.facing
  }
}

test "a station that's added or moved onto a worktop can be used, if any side is free" (
  seed: u32,
  x: u8,
  y: u8,
  facing: Direction,
  is_moved: Bool,
) {
  var plan = random_plan(seed)
  corner = square(Int(x) % plan.room.columns, Int(y) % plan.room.rows)
  plan.put(Piece { kind: :worktop, corner, facing }) catch _ { return }
  index = plan.pieces.find_where(piece => piece.kind == :pack) else return
  station = Piece { ..plan.pieces[index], corner }
  if not is_moved { plan.remove(index) }
  placed = if is_moved {
    move_piece(edit plan, index, station)
  } else {
    add_piece(edit plan, station)
  }

  free =
    Direction.all.filter(way => Piece { ..placed, facing: way }.tray_spot().is_free(plan.floor()))
  expect plan.find(:pack) == placed and placed.corner == corner
  if free.is_empty() or free.has(facing) {
    expect placed.facing == facing
  } else {
    expect free.has(placed.facing)
  }
}

test "a station in a worktop's place tries that one's side, its own, and then the rest from north" {
  corner = square(2, 1)
  worktop = Piece { kind: :worktop, corner, facing: :south }
  var plan = sketch(["......", "..#...", "......"])
  station = Piece { kind: :pack, corner: square(5, 2), facing: :west }
  for side in [Direction.south, Direction.west, Direction.north, Direction.east] {
    expect in_place_of_worktop(plan, station, worktop)
      == Piece { kind: :pack, corner, facing: side }
    plan.add_partition(edge(corner, corner.toward(side)))
  }

  expect in_place_of_worktop(plan, station, worktop).facing == :south
}
