import ./grid { edge }
import ./sketch { sketch, with_pins }

const chair = Piece { kind: :chair, corner: square(1, 0) }

fn with_chair() -> Plan {
  var plan = Plan(Room { columns: 8, rows: 4 })
  plan.put(chair)
  plan
}

test "a piece is refused off the floor, on another piece and across a partition" {
  var plan = with_chair()
  plan.add_partition(edge(square(5, 0), square(6, 0)))
  expect plan.put(Piece { kind: :cabinet, corner: square(7, 3) }) fails Refusal.off_the_floor
  expect plan.put(Piece { kind: :cabinet, corner: square(2, 2) }) fails Refusal.in_the_way(:chair)
  expect plan.put(Piece { kind: :cabinet, corner: square(5, 0) }) fails Refusal.across_a_partition
  plan.put(Piece { kind: :cabinet, corner: square(6, 0) })
  expect plan.pieces.size == 2
}

test "a piece isn't in its own way, and there's only one of each station" {
  var plan = with_chair()
  plan.put(Piece { ..chair, corner: square(2, 1) }, replacing: 0)
  expect plan.chairs().map(piece => piece.corner) == [square(2, 1)]
  plan.put(Piece { kind: :wash, corner: square(6, 0) })
  expect plan.put(Piece { kind: :wash, corner: square(7, 0) }) fails Refusal.only_one(:wash)
}

test "a partition skips the outer wall and the inside of a chair" {
  var plan = with_chair()
  for x in -1..3 { plan.add_partition(edge(square(x, 1), square(x + 1, 1))) }
  expect plan.partitions
    == Set.of([edge(square(0, 1), square(1, 1)), edge(square(2, 1), square(3, 1))])
}

test "people walk over the entrance, but not over a chair" {
  var plan = with_chair()
  plan.put(Piece { kind: :entrance, corner: square(0, 3) })
  open = plan.floor().open
  expect open.size == 32 - 6 and open.has(square(0, 3)) and not open.has(square(2, 2))
}

test "a smaller room drops plumbing, but never a piece" {
  var plan = with_chair()
  plan.add_plumbing(square(7, 0))
  plan.put(Piece { kind: :bench, corner: square(4, 3) })
  expect plan.resize(Room { columns: 8, rows: 3 }) fails Refusal.in_the_way(:bench)
  plan.resize(Room { columns: 6, rows: 4 })
  expect plan.plumbing.is_empty() and plan.pieces.size == 2
}

test "a saved plan reads back, unless its pieces overlap" {
  saved = json.encode(with_chair())
  expect json.try_decode<Plan>(saved) == with_chair()
  doubled = saved.replace(json.encode(chair), "{json.encode(chair)},{json.encode(chair)}")
  expect json.try_decode<Plan>(doubled) is none
}

// A file for a room of 8 by 4 squares, with a chair at (1, 0) and a washing station at (7, 0).
fn file_with(
  piece: Piece? = none,
  partitions: List<Edge> = [],
  plumbing: List<Square> = [],
) -> Text {
  var pieces: List<Piece> = [chair, Piece { kind: :wash, corner: square(7, 0) }]
  if piece is some(extra) { pieces.push(extra) }
  [
    `{"room":{"columns":8,"rows":4}`,
    `"pieces":` + json.encode(pieces),
    `"partitions":` + json.encode(partitions),
    `"plumbing":` + json.encode(plumbing),
    `"is_sterilizer_plumbed":false}`,
  ].join(",")
}

test "a file is refused if it breaks any of a plan's rules" {
  (left, right) = (square(4, 1), square(5, 1))
  good = file_with(
    piece: Piece { kind: :bench, corner: square(6, 3) },
    partitions: [edge(left, right)],
    plumbing: [square(7, 3)],
  )
  expect json.try_decode<Plan>(good)?.pieces.size == 3

  bad = each(
    file_with(piece: Piece { kind: :bench, corner: square(7, 3) }),
    file_with(piece: Piece { kind: :bench, corner: square(0, 2) }),
    file_with(piece: Piece { kind: :wash, corner: square(6, 0) }),
    file_with(partitions: [edge(square(1, 1), square(2, 1))]),
    file_with(partitions: [edge(square(7, 1), square(8, 1))]),
    file_with(partitions: [edge(left, square(6, 1))]),
    file_with(partitions: [Edge { first: right, second: left }]),
    file_with(plumbing: [square(8, 3)]),
    good.replace(`"columns":8`, `"columns":31`),
    good.replace(`"room"`, `"pins":["pack"],"room"`),
    good.replace(`"room"`, `"pins":["chair"],"room"`),
  )
  expect json.try_decode<Plan>(bad) is none
}

test "a file from before there were pins opens with none, and a newer one keeps them" {
  older = try json.try_decode<Plan>(file_with())
  expect older.pins.is_empty()
  expect json.try_decode<Plan>(json.encode(with_pins(older, [:wash])))?.pins == Set.of([Kind.wash])
}

test "only a station takes a pin, which moves with it and goes when it's removed" {
  var plan = with_pins(sketch(["WP#C..", "......", "......"]), [:wash, :pack, :worktop, :chair])
  expect plan.pins == Set.of([Kind.wash, Kind.pack])
  plan.toggle_pin(1)
  plan.exchange(0, 1)
  expect plan.pins == Set.of([Kind.wash]) and plan.find(:wash)?.corner == square(1, 0)
  plan.remove(1)
  expect plan.pins.size == 1
  plan.remove(0)
  expect plan.pins.is_empty()
}

test "a pin makes another plan, but the order of pinning doesn't" {
  plan = sketch(["WP....", "......", "......"])
  expect not with_pins(plan, [:wash]).looks_like(plan)
  expect with_pins(plan, [:wash, :pack]).looks_like(with_pins(plan, [:pack, :wash]))
}
