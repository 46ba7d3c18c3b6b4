import ./grid { edge, square }
import ./plan { Room }
import ./sketch { sketch, small_floor, usual_counter, with_pins }
import ./survey { survey }

fn move_of(plan: Plan, kind: Kind) -> WaterMove? {
  move_to_water(survey(plan), try plan.find(kind))
}

// Columns count from 1, as they do on the page.
fn column_for(plan: Plan, kind: Kind) -> Int? {
  move_of(plan, kind).map(it => it.place.corner.x + 1)
}

test "Wash goes to the nearest plumbing, and what stood there takes its square" {
  move = try move_of(usual_counter([11, 14]), :wash)
  expect move.after == small_floor(9, "#PWZS#", wet: [11, 14]) and move.moved() == [:wash, :pack]
}

test "a tie goes to the place furthest left, and then to the highest" {
  expect column_for(usual_counter([9, 11]), :wash) == 9

  // Both worktops are used from the square between them, and the lower one is placed first.
  var plan = sketch([".........", "WPZ......", ".......C.", "...s#....", "........."])
  plan.put(Piece { kind: :worktop, corner: square(3, 1) })
  plan.put(Piece { kind: :worktop, corner: square(4, 1) })
  plan.put(Piece { kind: :worktop, corner: square(4, 3), facing: :north }, replacing: 5)
  plan.remove_plumbing(square(0, 1))
  for y in [3, 1] { plan.add_plumbing(square(4, y)) }
  expect move_of(plan, :wash)?.place.corner == square(4, 1)
}

test "the nearest is by the walk, round partitions" {
  var plan = usual_counter([9, 13])
  expect column_for(plan, :wash) == 9
  for y in [1, 2] { plan.add_partition(edge(square(8, y), square(9, y))) }
  expect column_for(plan, :wash) == 13
}

test "a pinned station isn't moved, whether it's the dry one or in the way" {
  expect column_for(with_pins(usual_counter([11, 14]), [:wash]), :wash) is none
  expect column_for(with_pins(usual_counter([11, 14]), [:pack]), :wash) == 14
  expect column_for(with_pins(usual_counter([11]), [:pack]), :wash) is none
}

test "neither station takes the water from the other" {
  var plan = usual_counter([12, 14])
  expect column_for(plan, :wash) == 12 and column_for(plan, :sterilize) is none
  plan.set_sterilizer_plumbed(true)
  expect column_for(plan, :wash) == 14 and column_for(plan, :sterilize) is none

  plan = usual_counter([10])
  plan.set_sterilizer_plumbed(true)
  expect column_for(plan, :sterilize) is none
  plan.add_plumbing(square(10, 0))
  expect move_of(plan, :sterilize).map(it => it.moved()) == [:pack, :sterilize]
}

test "no move is advised until a tray has a route" {
  expect column_for(small_floor(9, "#WPZ##", wet: [9]), :wash) is none
}

test "a counter that fills most of the largest floor is followed to its far end" {
  var plan = Plan(Room { columns: 30, rows: 14 })
  plan.put(Piece { kind: :chair, corner: square(3, 12), facing: :east })
  for y in 0..11 {
    for x in 0..30 {
      kind = if y == 10 and x < 4 { piece.stations[x] } else { :worktop }
      plan.put(Piece { kind, corner: square(x, y) })
    }
  }

  // The nearer plumbing is in the middle of the counter, where nobody can reach it.
  for wet in [square(1, 9), square(29, 10)] { plan.add_plumbing(wet) }
  expect column_for(plan, :wash) == 30
}
