import ./grid { square }

// Makes a floor from a picture, in which a dot is an open square.
fn floor_of(rows: [Str], partitions: [Edge] = []) -> Floor {
  var open = Set<Square>()
  for y, row in rows {
    for x, mark in row.bytes {
      if mark == '.' { open.add(square(x, y)) }
    }
  }

  Floor { open, partitions: Set.of(partitions) }
}

fn walk(floor: Floor, from: Square, to: Square) -> List<Square>? {
  floor.distances_to(to).walk_from(from, (_, _) => 0)
}

test "a walk goes round furniture" {
  floor = floor_of([".#.", "..."])
  expected: List<Square> = [square(0, 0), square(0, 1), square(1, 1), square(2, 1), square(2, 0)]
  expect walk(floor, square(0, 0), square(2, 0)) == expected
}

test "a partition stops a step in both directions" {
  floor = floor_of(["..", ".."], partitions: [edge(square(0, 0), square(1, 0))])
  expect walk(floor, square(0, 0), square(1, 0))?.size == 4
  expect walk(floor, square(1, 0), square(0, 0))?.size == 4
}

test "nobody squeezes between two corners" {
  expect walk(floor_of([".#", "#."]), square(0, 0), square(1, 1)) is none
}

test "a cost picks among the shortest walks, and never buys a longer one" {
  distances = floor_of(["...", "...", "..."]).distances_to(square(2, 1))
  low = distances.walk_from(square(0, 0), (_, next) => -next.y)
  expected: List<Square> = [square(0, 0), square(0, 1), square(1, 1), square(2, 1)]
  expect low == expected
}
