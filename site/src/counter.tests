import ./examples { Example }
import ./grid { edge, square }
import ./sketch { sketch }

fn columns(plan: Plan) -> List<Int> { places_of(plan).map(place => place.corner.x).sorted() }

fn facing_at(plan: Plan, x: Int, y: Int) -> Direction? {
  places_of(plan).first_where(place => place.corner == square(x, y))?.facing
}

test "the examples' counters have eight and ten places" {
  expect columns(Example.narrow_floor.plan()) == [11, 12, 13, 14, 15, 16, 17, 18]
  expect places_of(Example.two_corridors.plan()).size == 10
}

test "a worktop is joined to any station, but not over a gap, a corner or a partition" {
  var plan = sketch(["#.##W#.P#.ZS.", "............#", "............."])
  expect columns(plan) == [2, 3, 4, 5, 7, 8, 10, 11]
  plan.add_partition(edge(square(3, 0), square(4, 0)))
  expect columns(plan) == [4, 5, 7, 8, 10, 11]
}

test "a worktop that can't be reached isn't a place, but still joins its neighbors" {
  var plan = sketch(["WPZS##", "......", "......"])
  plan.add_partition(edge(square(4, 0), square(4, 1)))
  expect columns(plan) == [0, 1, 2, 3, 5]

  // The floor in front of the last is free, but there's no way to it.
  plan.add_partition(edge(square(4, 1), square(5, 1)))
  plan.add_partition(edge(square(5, 1), square(5, 2)))
  expect columns(plan) == [0, 1, 2, 3]
}

test "a place faces as its piece does, or else the first of north, east, south and west" {
  var plan = sketch(["........", ".WPZS#..", "........"])
  corner = square(5, 1)
  plan.put(Piece { kind: :worktop, corner, facing: :west }, replacing: 4)
  expect facing_at(plan, 1, 1) == :south
  for way in [Direction.north, Direction.east, Direction.south] {
    expect facing_at(plan, 5, 1) == way
    plan.add_partition(edge(corner, corner.toward(way)))
  }

  expect facing_at(plan, 5, 1) is none
  expect facing_at(sketch(["......", ".WPZS.", "..##.."]), 2, 2) == :west
}

test "a place's front is where a tray stops" (facing: Direction) {
  place = Place { corner: square(5, 5), facing }
  expect place.front() == place.holding(:pack).tray_spot()
}
